// A typist who spaces changed words by the rules in README.md, with none of the package's code.

import unicode

// A stretch of a text, and whether there's a space in front of it. `new` is none if it stays as it
// is, and empty if it's struck.
pub data Piece { is_spaced: Bool, words: Text, new: Text? = none }

pub fn is_digit(char: Char) -> Bool { unicode.is_digit(char) or "½⅔²³⁴₂₃".char_list().has(char) }

pub fn is_letter_or_digit(char: Char) -> Bool { unicode.is_letter(char) or is_digit(char) }

fn first(words: Str) -> Char { words.char_list()[0] }

fn last(words: Str) -> Char { words.char_list().reversed()[0] }

fn is_closing(char: Char) -> Bool { ",.;:!?)]”".char_list().has(char) }

fn is_opening(char: Char) -> Bool { char is '(' | '[' | '“' }

pub fn begins_with_closing_mark(words: Str) -> Bool {
  chars = words.char_list()
  is_closing(chars[0]) and not (chars.size > 1 and is_letter_or_digit(chars[1]))
}

fn Piece.reading(self) -> Text { @new else @words }

// Whether a space goes between two pieces that end up side by side.
fn has_space(left: Piece, right: Piece) -> Bool {
  (before, after) = (last(left.reading()), first(right.reading()))
  if right.new is some(new) {
    if begins_with_closing_mark(right.words) {
      if is_letter_or_digit(after) or is_opening(after) { return true }
    } else if begins_with_closing_mark(new) {
      return false
    }
  }

  is_new_pause = before is ',' | ';' | ':' and last(left.words) is not ',' | ';' | ':'
  is_either_new = left.new is not none or right.new is not none
  right.is_spaced
    or (is_new_pause and unicode.is_letter(after))
    or (is_either_new and is_letter_or_digit(before) and is_letter_or_digit(after))
}

// Whether a space is left where the pieces between these two were struck. Curly single quotation
// marks count here, though they don't for new words.
fn keeps_space(left: Piece, struck: [Piece], right: Piece) -> Bool {
  (before, after) = (last(left.words), first(right.words))
  if struck[0].is_spaced {
    right.is_spaced
      or not (is_closing(after)
        or after == '’'
        or is_letter_or_digit(last(struck[struck.size - 1].words)))
  } else {
    right.is_spaced
      and not (is_opening(before) or before == '‘' or is_letter_or_digit(first(struck[0].words)))
  }
}

// Whether a straight double quotation mark is still open at the end of a text.
fn is_quoting(text: Str) -> Bool {
  var is_open = false, previous = ' '
  for char in text.chars {
    if char == '"' {
      is_open = not is_open and " ([“‘'—–:/".char_list().has(previous)
    }

    previous = char
  }

  is_open
}

// Whether a space ends up where some pieces were struck, now that it's known how the text reads on
// each side. `done` has been typed, and ends with `left`.
fn has_space_at_strike(done: Str, left: Piece, struck: [Piece], rest: [Piece]) -> Bool {
  right = rest[0]
  (before, after) = (last(done), first(right.reading()))
  is_number = after == '.' and typed(rest).char_list() is [_, next, ..] and is_digit(next)
  if is_letter_or_digit(before) and (is_letter_or_digit(after) or is_number) { return true }
  if is_number and struck[0].is_spaced { return true }

  is_kept = keeps_space(left, struck, right)
  if is_kept and struck[0].is_spaced != right.is_spaced {
    touched = if right.is_spaced { before } else { after }
    if touched == '—' or (touched == '"' and is_quoting(done)) { return false }
  }

  has_space(left, Piece { ..right, is_spaced: is_kept })
}

pub fn typed(pieces: [Piece]) -> Text {
  var text = "", previous: Size? = none
  for at, piece in pieces {
    if piece.reading().is_empty() { continue }

    if previous is some(left) {
      struck = pieces[left + 1..at]
      is_spaced = if struck.is_empty() {
        has_space(pieces[left], piece)
      } else {
        has_space_at_strike(text, pieces[left], struck, pieces[at..])
      }

      if is_spaced { text.add(" ") }
    }

    text.add(piece.reading())
    previous = at
  }

  text
}

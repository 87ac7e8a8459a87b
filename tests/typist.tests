// A typist who spaces changed words by the rules in README.md, with none of the package's code.

import unicode

// A stretch of a text, and whether there's a space in front of it. `new` is none if it stays as it
// is, and empty if it's struck.
pub data Piece { is_spaced: Bool, words: Text, new: Text? = none }

pub fn is_digit(char: Char) -> Bool { unicode.is_digit(char) or "½⅔²³⁴₂₃".char_list().has(char) }

pub fn is_letter_or_digit(char: Char) -> Bool { unicode.is_letter(char) or is_digit(char) }

fn first(words: Str) -> Char { words.char_list()[0] }

fn last(words: Str) -> Char { words.char_list().reversed()[0] }

fn is_closing(char: Char) -> Bool { ",.;:!?)]”".char_list().has(char) }

fn is_opening(char: Char) -> Bool { char is '(' | '[' | '“' }

pub fn begins_with_closing_mark(words: Str) -> Bool {
  chars = words.char_list()
  is_closing(chars[0]) and not (chars.size > 1 and is_letter_or_digit(chars[1]))
}

fn Piece.reading(self) -> Text { @new else @words }

// Whether a space goes between two pieces that end up side by side.
fn has_space(left: Piece, right: Piece) -> Bool {
  (before, after) = (last(left.reading()), first(right.reading()))
  if right.new is some(new) {
    if begins_with_closing_mark(right.words) {
      if is_letter_or_digit(after) or is_opening(after) { return true }
    } else if begins_with_closing_mark(new) {
      return false
    }
  }

  is_new_pause = before is ',' | ';' | ':' and last(left.words) is not ',' | ';' | ':'
  is_either_new = left.new is not none or right.new is not none
  right.is_spaced
    or (is_new_pause and unicode.is_letter(after))
    or (is_either_new and is_letter_or_digit(before) and is_letter_or_digit(after))
}

// Whether two texts would read as one word at a mark, if there were no space between them.
fn would_be_one_word(left: Str, right: Str) -> Bool {
  (back, ahead) = (left.char_list().reversed(), right.char_list())
  (back is [mark, before, ..] and holds_together(before, mark, ahead))
    or holds_together(back[0], ahead[0], ahead[1..])
}

fn holds_together(before: Char, mark: Char, rest: [Char]) -> Bool {
  after = rest.first() else return false
  is_letter_or_digit(before) and is_letter_or_digit(after) and match mark {
    '.' | '-' | '@' | '_' => true
    '\'' | '’' => after != 's' or (rest.get(1) is some(next) and is_letter_or_digit(next))
    ',' | ':' | '/' => is_digit(before) and is_digit(after)
    else => false
  }
}

fn as_they_were(pieces: [Piece]) -> Text {
  pieces.map(piece => if piece.is_spaced { " {piece.words}" } else { piece.words }).join("").trim()
}

// Whether a space is left where the pieces between these were struck. Curly single quotation marks
// count here, though they don't for new words.
fn keeps_space(earlier: [Piece], struck: [Piece], rest: [Piece]) -> Bool {
  right = rest[0]
  (before, after) = (last(earlier[earlier.size - 1].words), first(right.words))
  if struck[0].is_spaced {
    right.is_spaced
      or not (is_closing(after)
        or after == '’'
        or is_letter_or_digit(last(struck[struck.size - 1].words)))
  } else {
    goes_with_word = is_letter_or_digit(first(struck[0].words))
      and not would_be_one_word(as_they_were(earlier), as_they_were(rest))
    right.is_spaced and not (is_opening(before) or before == '‘' or goes_with_word)
  }
}

// Whether a straight double quotation mark is still open at the end of a text.
fn is_quoting(text: Str) -> Bool {
  var is_open = false, previous = ' '
  for char in text.chars {
    if char == '"' {
      is_open = not is_open and " ([“‘'—–:/".char_list().has(previous)
    }

    previous = char
  }

  is_open
}

fn is_tight(mark: Char, done: Str) -> Bool { mark == '—' or (mark == '"' and is_quoting(done)) }

// Whether a space ends up where some pieces were struck, now that it's known how the text reads on
// each side. `done` is what became of `earlier`, and `ahead` is what becomes of `rest`.
fn has_space_at_strike(
  done: Str,
  earlier: [Piece],
  struck: [Piece],
  rest: [Piece],
  ahead: Str,
) -> Bool {
  (left, right) = (earlier[earlier.size - 1], rest[0])
  (before, after) = (last(done), first(ahead))
  is_number = after == '.' and ahead.char_list() is [_, next, ..] and is_digit(next)
  if is_letter_or_digit(before) and (is_letter_or_digit(after) or is_number) { return true }

  // Where there's a space between struck pieces, those in front of it are struck first. If it's
  // left, it's still spare when another comes after them all.
  if struck[1..].find_where(piece => piece.is_spaced) is some(count) {
    var others = copy struck[count + 1..]
    others[0].is_spaced = keeps_space(earlier, struck[..count + 1], others + rest.list())
    if others[0].is_spaced and not struck[0].is_spaced {
      if right.is_spaced { return not is_tight(before, done) and has_space(left, right) }
      others[0].is_spaced = not is_tight(before, done)
    }

    return has_space_at_strike(done, earlier, others, rest, ahead)
  }

  is_kept = keeps_space(earlier, struck, rest)
  takes_space = struck[0].is_spaced or (right.is_spaced and not is_kept)
  if is_number and struck[0].is_spaced { return true }
  if takes_space and would_be_one_word(done, ahead) { return true }
  if is_kept and struck[0].is_spaced != right.is_spaced {
    if is_tight(if right.is_spaced { before } else { after }, done) { return false }
  }

  has_space(left, Piece { ..right, is_spaced: is_kept })
}

// Types the pieces from `start` on.
pub fn typed(pieces: [Piece], start: Size = 0) -> Text {
  var text = "", previous: Size? = none
  for at, piece in pieces {
    if at < start or piece.reading().is_empty() { continue }

    if previous is some(left) {
      struck = pieces[left + 1..at]
      is_spaced = if struck.is_empty() {
        has_space(pieces[left], piece)
      } else {
        has_space_at_strike(text, pieces[..=left], struck, pieces[at..], typed(pieces, at))
      }

      if is_spaced { text.add(" ") }
    }

    text.add(piece.reading())
    previous = at
  }

  text
}

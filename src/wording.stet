// Whether there's a word at either end of a text, and when two words would read as one.

import unicode
import ./characters { first_seen, is_digit, is_hyphen, is_slash, is_word_char, last_seen }

pub fn has_word(text: Str) -> Bool {
  for char in text.chars {
    if is_word_char(char) { return true }
  }

  false
}

pub fn starts_with_word(text: Str) -> Bool { first_seen(text) is some((c, _)) and is_word_char(c) }

pub fn starts_with_letter(text: Str) -> Bool {
  first_seen(text) is some((c, _)) and unicode.is_letter(c)
}

pub fn ends_with_word(text: Str) -> Bool { last_seen(text) is some((_, c)) and is_word_char(c) }

// Whether a text begins with a number such as ".50".
pub fn starts_with_decimal_point(text: Str) -> Bool {
  first_seen(text) is some(('.', rest)) and first_seen(rest) is some((c, _)) and is_digit(c)
}

// Whether a character holds one word together, as in "twenty-five", "can't", "10:30" and
// "club.org". The possessive in "member's" or "MEMBER'S" is a word of its own, so that a
// replacement reaches what comes before it.
pub fn is_joiner(before: Str, char: Char, after: Str) -> Bool {
  (_, left) = last_seen(before) else return false
  (right, rest) = first_seen(after) else return false
  if not (is_word_char(left) and is_word_char(right)) { return false }
  match char {
    '.' | '@' | '_' => true
    '\'' | '’' => not (right is 's' | 'S' and not starts_with_word(rest))
    _ if char is ',' | ':' or is_slash(char) => is_digit(left) and is_digit(right)
    else => is_hyphen(char)
  }
}

// Whether a word of each text would touch the other's, with nothing to see between them.
pub fn would_touch(left: Str, right: Str) -> Bool {
  ends_with_word(left) and starts_with_word(right)
}

// Whether a mark where two texts meet would hold a word of each together.
pub fn would_join(left: Str, right: Str) -> Bool {
  (last_seen(left) is some((head, char)) and is_joiner(head, char, right))
    or (first_seen(right) is some((char, tail)) and is_joiner(left, char, tail))
}

// The kinds of character, and which of them a person sees.

import unicode

// Whether a character leaves nothing on paper, like a soft hyphen or a zero-width space.
pub fn is_invisible(char: Char) -> Bool {
  char >= '\u{ad}' and unicode.is_default_ignorable(char) and not is_mark(char)
}

pub fn visible(text: Str) -> Text {
  if text.bytes.is_ascii() { text } else { unicode.split_where(text, is_invisible).join("") }
}

pub fn from_first_seen(text: Str) -> Str { unicode.split_prefix_where(text, is_invisible).1 }

pub fn to_last_seen(text: Str) -> Str { unicode.split_suffix_where(text, is_invisible).0 }

// The last character that a person sees, and the text ahead of it.
pub fn last_seen(text: Str) -> (Str, Char)? {
  var head = to_last_seen(text)
  char = try head.next_back()
  (head, char)
}

// The first character that a person sees, and the text after it.
pub fn first_seen(text: Str) -> (Char, Str)? {
  var tail = from_first_seen(text)
  char = try tail.next_char()
  (char, tail)
}

pub fn is_mark(char: Char) -> Bool {
  unicode.category(char) is :nonspacing_mark | :spacing_mark | :enclosing_mark
}

// Unicode's digits leave out fractions and raised or lowered digits, but a person reads “2½” or
// “CO₂” as one word. A clause's own number can't have those, as `outline.is_number` explains.
pub fn is_digit(char: Char) -> Bool {
  match char {
    // Fractions.
    '¼'..='¾' | '⅐'..='⅟' | '↉' => true
    // Raised digits, of which Unicode keeps 1 to 3 apart from the rest, and then lowered ones.
    '⁰' | '¹' | '²' | '³' | '⁴'..='⁹' | '₀'..='₉' => true
    else => unicode.is_digit(char)
  }
}

pub fn is_word_char(char: Char) -> Bool {
  unicode.is_letter(char) or is_digit(char) or is_mark(char)
}

const typeset_hyphen = '\u{2010}'
const non_breaking_hyphen = '\u{2011}'

pub fn is_hyphen(char: Char) -> Bool {
  char == '-' or char == typeset_hyphen or char == non_breaking_hyphen
}

const fraction_slash = '\u{2044}'

pub fn is_slash(char: Char) -> Bool { char == '/' or char == fraction_slash }

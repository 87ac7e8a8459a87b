// The kinds of punctuation that decide where a space belongs.

import ./characters
import ./wording

// Whether a text begins with punctuation that's written with no space in front of it.
pub fn starts_with_closer(text: Str) -> Bool {
  seen = characters.from_first_seen(text)
  [",", ".", ";", ":", "!", "?", ")", "]", "”", "’"].any(closer => seen.starts_with(closer))
}

// This leaves out the closers that may begin a word, as they do in ".5" and "’tis".
pub fn starts_with_closing_mark(text: Str) -> Bool {
  var rest = characters.from_first_seen(text)
  starts_with_closer(text) and rest.next_char() != '’' and not wording.starts_with_word(rest)
}

pub fn ends_with_opener(text: Str) -> Bool {
  ["(", "[", "“", "‘"].any(opener => characters.to_last_seen(text).ends_with(opener))
}

pub fn ends_with_pause(text: Str) -> Bool {
  [",", ";", ":"].any(mark => characters.to_last_seen(text).ends_with(mark))
}

// Straight quotation marks pair up, from the last one that can't open a quotation, as in 12".
pub fn has_open_quotation(text: Str) -> Bool {
  var is_open = false, rest = text
  while rest.find_last('"') is some(at) and can_open_quotation_after(rest[..at]) {
    is_open = not is_open
    rest = rest[..at]
  }

  is_open
}

fn can_open_quotation_after(text: Str) -> Bool {
  (_, last) = characters.last_seen(text) else return true
  last is ' ' | '—' | '–' | '\'' | ':' or characters.is_slash(last) or ends_with_opener(text)
}

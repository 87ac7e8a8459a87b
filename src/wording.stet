// What a person sees in a clause's text: its spacing, its words, and where a phrase appears.

import unicode

// Whether a text is one line, with single plain spaces between its words. Other spacing can't be
// told apart on paper, so no instruction could say exactly what to do with it.
pub fn is_tidy(text: Str) -> Bool {
  if text.starts_with(" ") or text.ends_with(" ") or text.contains("  ") { return false }
  for char in text.chars {
    if char != ' ' and (char.is_space() or unicode.category(char) is :control) { return false }
  }

  true
}

pub fn tidy(text: Str) -> Text { unicode.words(text).join(" ") }

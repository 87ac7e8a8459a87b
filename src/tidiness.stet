// The one way that a text may be spaced.

import unicode

// Whether a text is one line, with single plain spaces between its words. Other spacing can't be
// told apart on paper, so no instruction could say exactly what to do with it.
pub fn is_tidy(text: Str) -> Bool {
  if text.starts_with(" ") or text.ends_with(" ") or text.contains("  ") { return false }
  for char in text.chars {
    if char != ' ' and is_spacing(char) { return false }
  }

  true
}

fn is_spacing(char: Char) -> Bool { char.is_space() or unicode.category(char) is :control }

pub fn tidy(text: Str) -> Text {
  unicode.split_where(text, is_spacing).filter(word => not word.is_empty()).join(" ")
}

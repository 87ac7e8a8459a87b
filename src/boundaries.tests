import unicode

// These are the kinds of character that can be in a word, hold one together or end one.
const alphabet: List<Text> = ["s", "t", "é", "1", "'", "’", "-", ".", " "]

test "capitals never change where words begin and end" {
  text = List.filled_by(4, _ => each(alphabet)).join("")
  expect word_boundaries(unicode.upper(text)) == word_boundaries(text)
}

// The text, cut at each of its word boundaries.
fn cut_up(text: Str) -> List<Text> {
  cuts = word_boundaries(text)
  List.filled_by(cuts.size - 1, i => text[cuts[i]..cuts[i + 1]])
}

test "no way of typing a hyphen or a digit changes where words begin and end" {
  text = List.filled_by(4, _ => each(alphabet)).join("")
  for (plain, typeset) in [
    ("-", "\u{2010}"),
    ("-", "\u{2011}"),
    ("1", "１"),
    ("1", "١"),
    ("1", "½"),
    ("1", "₁"),
  ] {
    expect cut_up(text.replace(plain, typeset))
      == cut_up(text).map(piece => piece.replace(plain, typeset))
  }
}

test "invisible characters never change where words begin and end" {
  chars = List.filled_by(4, _ => each(alphabet))
  text = chars.join("")
  for hidden in ["\u{ad}", "\u{200b}", "\u{200c}", "\u{200e}", "\u{2060}", "\u{feff}"] {
    typeset = "{hidden}{chars.join(hidden)}{hidden}{hidden}"
    seen = cut_up(typeset).map(piece => piece.replace(hidden, ""))
    expect seen.filter(piece => not piece.is_empty()) == cut_up(text)
    expect wording.starts_with_word(typeset) == wording.starts_with_word(text)
    expect wording.starts_with_letter(typeset) == wording.starts_with_letter(text)
    expect wording.ends_with_word(typeset) == wording.ends_with_word(text)
  }
}

const address_pieces: List<Text> = ["https:", "/", "//", "www", ".", "é", " "]

test "a web address is cut in the same places however it's typed, and however they're sought" {
  text = List.filled_by(5, _ => each(address_pieces)).join("")
  typeset = unicode.upper(text).char_list().map(char => "{char}\u{ad}").join("")
  seen = cut_up(typeset).map(piece => unicode.lower(piece.replace("\u{ad}", "")))
  expect seen.filter(piece => not piece.is_empty()) == cut_up(text)
  for typed in [text, typeset] {
    expect word_boundaries(typed)
      == List<Size>.filled_by(typed.size + 1, at => at).filter(at => is_word_boundary(typed, at))
  }
}

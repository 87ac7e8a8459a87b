test is_tidy {
  ""              => true
  "Dues are €10." => true
  " Dues"         => false
  "Dues "         => false
  "Dues  are"     => false
  "Dues\nare"     => false
  "§\u{a0}3"      => false
  "Dues\u{7}"     => false
}

expect tidy("\x00Dues\x00are") == "Dues are"
expect tidy("  Dues\n are\u{a0}€10.\t") == "Dues are €10."

fn starts_of_words(text: Str, phrase: Str) -> List<Size> {
  find_words(text, phrase).map(span => span.start)
}

test starts_of_words {
  "the fee, the fees, the Fee", "fee"     => [4]
  "a written notice of ten days", "ten"   => [20]
  "five or twenty-five", "five"           => [0]
  "$10, $10.50 or $10,000.", "10"         => [1]
  "30, 10:30, 6/30 or $.30", "30"         => [0]
  "club.org, club@x or the club.", "club" => [24]
  "and/or, or:and", "or"                  => [4, 8]
  "$.50 or 1.50", ".50"                   => [1]
  "can or can't", "can"                   => [0]
  "a member's or member’s vote", "member" => [2, 14]
  "A MEMBER'S OR MEMBER’S", "MEMBER"      => [2, 14]
  "O'SHEA OR O’Shea", "O"                 => []
  "CAN OR CAN'T", "CAN"                   => [0]
  "a member's vote", "s"                  => []
  "a member's vote", "'s"                 => [8]
  "cafe\u{301} or cafe", "cafe"           => [10]
  "élan", "lan"                           => []
  "2, 2½, 2², ₂2, ½/2, 2\u{2044}3", "2"   => [0]
  "①2", "2"                               => [3]
  "a_b, _a_, a__b", "a"                   => [6, 10]
  "(www.x.org/a), a", "a"                 => [15]
  "(www.x.org/a/), a", "www.x.org/a"      => [1]
  "a:HTTP://a—a a", "a"                   => [0, 15]
  "awww.x/a, http:/a, ftp://a", "a"       => [7, 16, 25]
  "so so so", "so so"                     => [0, 3]
  "", "fee"                               => []
}

expect blur("The “Café’s” co\u{ad}op—") == "the \"cafe's\" coop-"

test "blurring keeps a match" (before: Text, phrase: Text, after: Text) {
  expect blur("{before}{phrase}{after}") == blur(before) + blur(phrase) + blur(after)
}

fn clear_count(text: Str, phrase: Str) -> Int? { (try clear_places(text, blur(text), phrase)).size }

test clear_count {
  "the fee and the levy", "fee"     => 1
  "the fee and the levy", "the"     => 2
  "the fee and the levy", "dues"    => 0
  "the fee and the fees", "fee"     => none
  "The fee and the levy", "the"     => none
  "a café or a cafe\u{301}", "café" => none
  "so so so", "so so"               => none
  "the fee", ""                     => none
}

// These are the kinds of character that can be in a word, hold one together or end one.
const characters: List<Text> = ["s", "t", "é", "1", "'", "’", "-", ".", " "]

test "capitals never change where words begin and end" {
  text = List.filled_by(4, _ => each(characters)).join("")
  expect word_boundaries(unicode.upper(text)) == word_boundaries(text)
}

// The text, cut at each of its word boundaries.
fn cut_up(text: Str) -> List<Text> {
  cuts = word_boundaries(text)
  List.filled_by(cuts.size - 1, i => text[cuts[i]..cuts[i + 1]])
}

test "no way of typing a hyphen or a digit changes where words begin and end" {
  text = List.filled_by(4, _ => each(characters)).join("")
  for (plain, typeset) in [
    ("-", "\u{2010}"),
    ("-", "\u{2011}"),
    ("1", "１"),
    ("1", "١"),
    ("1", "½"),
    ("1", "₁"),
  ] {
    expect cut_up(text.replace(plain, typeset))
      == cut_up(text).map(piece => piece.replace(plain, typeset))
  }
}

test "invisible characters never change where words begin and end" {
  chars = List.filled_by(4, _ => each(characters))
  text = chars.join("")
  for hidden in ["\u{ad}", "\u{200b}", "\u{200c}", "\u{200e}", "\u{2060}", "\u{feff}"] {
    typeset = "{hidden}{chars.join(hidden)}{hidden}{hidden}"
    seen = cut_up(typeset).map(piece => piece.replace(hidden, ""))
    expect seen.filter(piece => not piece.is_empty()) == cut_up(text)
    expect starts_with_word(typeset) == starts_with_word(text)
    expect starts_with_letter(typeset) == starts_with_letter(text)
    expect ends_with_word(typeset) == ends_with_word(text)
  }
}

const address_pieces: List<Text> = ["https:", "/", "//", "www", ".", "é", " "]

test "a web address is cut in the same places however it's typed, and however they're sought" {
  text = List.filled_by(5, _ => each(address_pieces)).join("")
  typeset = unicode.upper(text).char_list().map(char => "{char}\u{ad}").join("")
  seen = cut_up(typeset).map(piece => unicode.lower(piece.replace("\u{ad}", "")))
  expect seen.filter(piece => not piece.is_empty()) == cut_up(text)
  for typed in [text, typeset] {
    expect word_boundaries(typed)
      == List<Size>.filled_by(typed.size + 1, at => at).filter(at => is_word_boundary(typed, at))
  }
}

test "each character that Unicode spells out as a fraction is a digit" {
  for code in 0..0x20000 {
    char = Char.of(u32(code)) else continue
    if char != '\u{2044}' and unicode.nfkd("{char}").contains("\u{2044}") { expect is_digit(char) }
  }
}

test "no character can be told from its capital, or from what Unicode says it stands for" {
  for code in 0..0x20000 {
    char = Char.of(u32(code)) else continue
    text = "{char}"

    // This Greek accent has a letter for its capital, and is passed over like other accents.
    if unicode.nfkd(text).contains("\u{345}") { continue }
    for other in [unicode.upper(text), unicode.lower(text), unicode.nfkc(text)] {
      expect blur(other) == blur(text)
    }
  }
}

test "nor can one dash from another, or one quotation mark from another of its kind" {
  for marks in ["-‐‑‒–—―−", "'‘’‚‛ʼ′", "\"“”„\u{201f}"] {
    expect blur(marks) == marks[..1].repeat(marks.char_count())
  }
}

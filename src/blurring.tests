expect blur("The “Café’s” co\u{ad}op—") == "the \"cafe's\" coop-"

test "blurring keeps a match" (before: Text, phrase: Text, after: Text) {
  expect blur("{before}{phrase}{after}") == blur(before) + blur(phrase) + blur(after)
}

test "no character can be told from its capital, or from what Unicode says it stands for" {
  for code in 0..0x20000 {
    char = Char.of(u32(code)) else continue
    text = "{char}"

    // This Greek accent has a letter for its capital, and is passed over like other accents.
    if unicode.nfkd(text).contains("\u{345}") { continue }
    for other in [unicode.upper(text), unicode.lower(text), unicode.nfkc(text)] {
      expect blur(other) == blur(text)
    }
  }
}

test "all dashes blur alike, and so do all quotation marks of one kind" {
  for marks in ["-‐‑‒–—―−", "'‘’‚‛ʼ′", "\"“”„\u{201f}"] {
    expect blur(marks) == marks[..1].repeat(marks.char_count())
  }
}

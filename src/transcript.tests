import ./boundaries

// The stretches of a text that a phrase matches, as they were typed.
fn found(text: Str, phrase: Str) -> List<Text> {
  Transcript(text).find(sought(phrase)).map(span => "{span.of(text)}")
}

test found {
  "a \u{fb01}ne, a fine, \u{fb01}nes", "fine" => ["\u{fb01}ne", "fine"]
  "a fine", "\u{fb01}ne"                      => ["fine"]
  "cafe\u{301}, café or cafe", "café"         => ["cafe\u{301}", "café"]
  "cafe\u{301}, café or cafe", "cafe"         => ["cafe"]
  "\u{feff}du\u{ad}es\u{200e} dues", "dues"   => ["\u{feff}du\u{ad}es\u{200e}", "dues"]
  "the dues", "\u{200b} dues"                 => ["dues"]
  "a member's or member’s vote", "member's"   => ["member's", "member’s"]
  "the ‘fee’ or 'fee’", "’fee'"               => ["'fee’"]
  "x≠y", "y"                                  => ["y"]
}

const alphabet: List<Text> = [
  "s",
  "é",
  "\u{301}",
  "\u{fb06}",
  "한",
  "1",
  "'",
  "’",
  ".",
  "\u{2011}",
  "\u{ad}",
  "≠",
  " ",
]

test "a phrase is found just where whole words of the source have its transcript" {
  text = List.filled_by(4, _ => each(alphabet)).join("")
  cuts = List.filled_by(text.size + 1, at => at).filter(at => boundaries.is_word_boundary(text, at))
  stretches = cuts
    .flat_map(start => cuts.filter(end => end > start).map(end => Span { start, end }))
    .filter(span => span.of(text) == unicode.trim_where(span.of(text), c => c is ' ' | '\u{ad}'))

  for stretch in stretches {
    phrase = sought(stretch.of(text))
    expect Transcript(text).find(phrase).map(span => seen_part(text, span))
      == stretches.filter(span => sought(span.of(text)) == phrase)
  }
}

fn seen_part(text: Str, span: Span) -> Span {
  start = span.end - characters.from_first_seen(span.of(text)).size
  Span { start, end: span.start + characters.to_last_seen(span.of(text)).size }
}

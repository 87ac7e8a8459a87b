// Strikes the first appearance of each phrase.
fn struck(text: Str, phrases: [Str]) -> Text {
  splices = phrases.map(words => Splice { span: wording.find_words(text, words)[0], insert: "" })
  apply(text, close_up(text, splices))
}

test struck {
  "the annual fee", ["annual"]               => "the fee"
  "the annual fee", ["the"]                  => "annual fee"
  "the annual fee", ["fee"]                  => "the annual"
  "the annual fee", ["the", "annual"]        => "fee"
  "the annual fee", ["the", "annual", "fee"] => ""
  "paid annually.", ["annually"]             => "paid."
  "(annual fee)", ["annual"]                 => "(fee)"
  "the \"annual fee\"", ["annual"]           => "the \"fee\""
  "the \"annual fee\"", ["fee"]              => "the \"annual\""
  "dues, and fees", [", and"]                => "dues fees"
  "see (a), below", ["(a)"]                  => "see, below"
  "pay $5", ["$"]                            => "pay 5"
}

test "splices are placed by the original text" {
  splices = [
    Splice { span: Span { start: 0, end: 3 }, insert: "thirty" },
    Splice { span: Span { start: 4, end: 8 }, insert: "weeks" },
  ]

  expect apply("ten days.", splices) == "thirty weeks."
}

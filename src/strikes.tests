import ./searching

// Strikes the first appearance of each phrase.
fn struck(text: Str, phrases: [Str]) -> Text {
  asked = phrases.map(words => Splice { span: searching.find_words(text, words)[0], insert: "" })
  splices.apply(text, close_up(text, asked))
}

test struck {
  "the annual fee", ["annual"]               => "the fee"
  "the annual fee", ["the"]                  => "annual fee"
  "the annual fee", ["fee"]                  => "the annual"
  "the annual fee", ["the", "annual"]        => "fee"
  "the annual fee", ["the", "annual", "fee"] => ""
  "paid annually.", ["annually"]             => "paid."
  "(annual fee)", ["annual"]                 => "(fee)"
  "the \"annual fee\"", ["annual"]           => "the \"fee\""
  "the \"annual fee\"", ["fee"]              => "the \"annual\""
  "dues, and fees", [", and"]                => "dues fees"
  "see (a), below", ["(a)"]                  => "see, below"
  "pay $5", ["$"]                            => "pay 5"
}

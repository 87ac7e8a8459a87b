// Strikes the first appearance of each phrase.
fn struck(text: Str, phrases: [Str]) -> Text {
  splices = phrases.map(words => Splice { span: wording.find_words(text, words)[0], insert: "" })
  apply(text, close_up(text, splices))
}

test struck {
  "the annual fee", ["annual"]               => "the fee"
  "the annual fee", ["the"]                  => "annual fee"
  "the annual fee", ["fee"]                  => "the annual"
  "the annual fee", ["the", "annual"]        => "fee"
  "the annual fee", ["the", "annual", "fee"] => ""
  "paid annually.", ["annually"]             => "paid."
  "(annual fee)", ["annual"]                 => "(fee)"
  "the \"annual fee\"", ["annual"]           => "the \"fee\""
  "the \"annual fee\"", ["fee"]              => "the \"annual\""
  "dues, and fees", [", and"]                => "dues fees"
  "see (a), below", ["(a)"]                  => "see, below"
  "pay $5", ["$"]                            => "pay 5"
}

// Replaces the first appearance of each phrase.
fn replaced(text: Str, replacements: [(Str, Str)]) -> Text {
  splices = replacements.map(((words, insert)) => {
    Splice { span: wording.find_words(text, words)[0], insert }
  })

  apply(text, space_out(text, close_up(text, splices)))
}

test "new words are spaced by what stands beside them after all the splices" {
  expect replaced("by mail/email", [("mail", "post"), ("/", "")]) == "by post email"
  expect replaced("pay $5 now", [("$", ""), ("5", ", if asked,")]) == "pay, if asked, now"
  expect replaced("pay $5 now", [("$", "USD"), ("5", "six")]) == "pay USD six now"
  expect replaced("pay $5 now", [("$", "USD"), ("5", "(six)")]) == "pay USD(six) now"
  expect replaced("Then, vote", [("Then", ""), (",", "Now")]) == "Now vote"
  expect replaced("vote (now", [("(", "thus:"), ("now", "")]) == "vote thus:"
}

test "only the marks that the rules name change the spacing" {
  expect replaced("dues , fees", [(",", "and")]) == "dues and fees"
  expect replaced("dues , fees", [(",", ";")]) == "dues ; fees"
  expect replaced("dues, fees", [(",", "(or)")]) == "dues (or) fees"
  expect replaced("dues, fees", [(",", "—")]) == "dues— fees"
  expect replaced("in the year", [("the year", "’")]) == "in ’"
  expect replaced("dues/fees", [("/", ";")]) == "dues; fees"
  expect replaced("dues,fees", [(",", ";")]) == "dues;fees"
  expect replaced("at 10;30", [(";", ":")]) == "at 10:30"
  expect replaced("cafe\u{301}/été", [("/", "ou")]) == "cafe\u{301} ou été"
}

test "splices are placed by the original text" {
  splices = [
    Splice { span: Span { start: 0, end: 3 }, insert: "thirty" },
    Splice { span: Span { start: 4, end: 8 }, insert: "weeks" },
  ]

  expect apply("ten days.", splices) == "thirty weeks."
}

// Makes the replacements with no spacing mended.
fn stays_apart(text: Str, replacements: [(Str, Str)]) -> Bool {
  keeps_words_apart(text, replacements.map(((words, insert)) => {
    Splice { span: wording.find_words(text, words)[0], insert }
  }))
}

test stays_apart {
  "May, June", [(",", "and")]                    => false
  "pay $5", [("$", "USD")]                       => false
  "pay $5", [("$", "USD ")]                      => true
  "pay $5", [("pay", "give"), ("$", "é")]        => false
  "by mail/email", [("mail", "post"), ("/", "")] => false
  "(5)", [("(", "a"), ("5", ""), (")", "b")]     => false
  "and/or", [("/", "-")]                         => true
  "and/or", [("/", "")]                          => false
  "(or)", [("(", "")]                            => true
}

import ./searching

// Makes the replacements with no spacing mended.
fn stays_apart(text: Str, replacements: [(Str, Str)]) -> Bool {
  keeps_words_apart(text, replacements.map(((words, insert)) => {
    Splice { span: searching.find_words(text, words)[0], insert }
  }))
}

test stays_apart {
  "May, June", [(",", "and")]                    => false
  "pay $5", [("$", "USD")]                       => false
  "pay $5", [("$", "USD ")]                      => true
  "pay $5", [("pay", "give"), ("$", "é")]        => false
  "by mail/email", [("mail", "post"), ("/", "")] => false
  "(5)", [("(", "a"), ("5", ""), (")", "b")]     => false
  "and/or", [("/", "-")]                         => true
  "and/or", [("/", "")]                          => false
  "(or)", [("(", "")]                            => true
}

import ./searching
import ./strikes

// Replaces the first appearance of each phrase.
fn replaced(text: Str, replacements: [(Str, Str)]) -> Text {
  asked = replacements.map(((words, insert)) => {
    Splice { span: searching.find_words(text, words)[0], insert }
  })

  splices.apply(text, space_new_words(text, strikes.close_up(text, asked)))
}

test "new words are spaced by what stands beside them after all the splices" {
  expect replaced("by mail/email", [("mail", "post"), ("/", "")]) == "by post email"
  expect replaced("pay $5 now", [("$", ""), ("5", ", if asked,")]) == "pay, if asked, now"
  expect replaced("pay $5 now", [("$", "USD"), ("5", "six")]) == "pay USD six now"
  expect replaced("pay $5 now", [("$", "USD"), ("5", "(six)")]) == "pay USD(six) now"
  expect replaced("Then, vote", [("Then", ""), (",", "Now")]) == "Now vote"
  expect replaced("vote (now", [("(", "thus:"), ("now", "")]) == "vote thus:"
}

test "only the marks that the rules name change the spacing" {
  expect replaced("dues , fees", [(",", "and")]) == "dues and fees"
  expect replaced("dues , fees", [(",", ";")]) == "dues ; fees"
  expect replaced("dues, fees", [(",", "(or)")]) == "dues (or) fees"
  expect replaced("dues, fees", [(",", "—")]) == "dues— fees"
  expect replaced("in the year", [("the year", "’")]) == "in ’"
  expect replaced("dues/fees", [("/", ";")]) == "dues; fees"
  expect replaced("dues,fees", [(",", ";")]) == "dues;fees"
  expect replaced("at 10;30", [(";", ":")]) == "at 10:30"
  expect replaced("cafe\u{301}/été", [("/", "ou")]) == "cafe\u{301} ou été"
}

import ./searching
import ./strikes

// The changes that come of replacing the first appearance of each phrase.
fn changes_of(text: Str, replacements: [(Str, Str)]) -> List<Change> {
  asked = replacements.map(((words, insert)) => {
    Splice { span: searching.find_words(text, words)[0], insert }
  })

  of_splices(text, strikes.close_up(text, asked))
}

fn shown(text: Str, replacements: [(Str, Str)]) -> Text {
  bracketed(text, changes_of(text, replacements))
}

fn bracketed(text: Str, changes: [Change]) -> Text {
  changes.map(change => "[{change.span.of(text)}|{change.insert}]").join("")
}

test shown {
  "within ten days", [("within ten days", "within six days")] => "[ten|six]"
  "the fee", [("the fee", "the fees")]                        => "[fee|fees]"
  "pay 10 now", [("10", "10.50")]                             => "[10|10.50]"
  "the fee", [("fee", "annual fee")]                          => "[|annual ]"
  "the fee", [("fee", "fee, if any")]                         => "[|, if any]"
  "the annual fee", [("annual", "")]                          => "[ annual|]"
  "ten days", [("ten", "two"), ("days", "weeks")]             => "[ten days|two weeks]"
  "ten full days", [("ten", "two"), ("days", "weeks")]        => "[ten|two][days|weeks]"
  "café crème", [("café crème", "cafè crême")]                => "[café crème|cafè crême]"
  "the fee", [("fee", "fee")]                                 => ""
  "the fee", [("the", "the fee"), ("fee", "")]                => ""
}

fn differences(text: Str, new_text: Str) -> Text { bracketed(text, between(text, new_text)) }

test differences {
  "pay within ten days.", "pay within six days." => "[ten|six]"
  "pay the fee.", "pay the levy now."            => "[fee|levy now]"
  "pay the fee", "we pay the fee now"            => "[|we ][| now]"
  "pay the annual fee", "the fee"                => "[pay |][annual |]"
  "", "pay"                                      => "[|pay]"
  "pay", "pay"                                   => ""
}

import ./searching
import ./strikes

fn easiest(text: Str, words: Str, insert: Str) -> Text {
  asked = splices.Splice { span: searching.find_words(text, words)[0], insert }
  change = changes.of_splices(text, strikes.close_up(text, [asked]))[0]
  phrasing = within(text, change, Span { start: 0, end: text.size }).first() else return "none"
  quote = phrasing.span.of(text)
  match phrasing.effect {
    :strike => "strike [{quote}]"
    :replace(new) => "[{quote}] to [{new}]"
    :insert_after(new) => "[{new}] after [{quote}]"
    :insert_before(new) => "[{new}] before [{quote}]"
  }
}

test "just the changed words are quoted, where that's enough" {
  expect easiest("within ten days.", "ten days", "six days") == "[ten] to [six]"
  expect easiest("within ten days.", "days", "weeks") == "[days] to [weeks]"
  expect easiest("the annual fee", "annual fee", "fee") == "strike [annual]"
  expect easiest("dues, if any, are", ", if any,", "") == "strike [, if any,]"
  expect easiest("the fee.", "fee", "annual fee") == "[annual] before [fee]"
  expect easiest("the fee.", "fee", "fee due") == "[due] after [fee]"
  expect easiest("the fee.", "fee", "fee, if any") == "[, if any] after [fee]"
}

test "amounts and citations are quoted whole, and stray brackets are left out" {
  expect easiest("pay $10.", "10", "15") == "[$10] to [$15]"
  expect easiest("see 3(b), below", "b", "c") == "[3(b)] to [3(c)]"
  expect easiest("dues (annual fee)", "annual", "yearly") == "[annual] to [yearly]"
  expect easiest("the “Board” meets", "Board", "Council") == "[Board] to [Council]"
}

test "a change of punctuation or spacing is shown with the words around it" {
  expect easiest("to vote.", ".", "; and") == "[vote.] to [vote; and]"
  expect easiest("dues, fees", ",", "") == "[dues,] to [dues]"
  expect easiest("dues, and fees", ", and", "; or") == "[dues, and] to [dues; or]"
  expect easiest("any one", "any one", "anyone") == "[any one] to [anyone]"
  expect easiest("pay 5", "5", "$5") == "[5] to [$5]"
  expect easiest("pay 5", "5", "$ 5") == "[5] to [$ 5]"
  expect easiest("* * *", "*", "†") == "none"
}

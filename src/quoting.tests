import ./searching
import ./splices

// The quotations for replacing some appearances of a phrase, which are counted from 1.
fn quotes(text: Str, words: Str, nths: [Int]) -> Text {
  found = searching.find_words(text, words)
  asked = nths.map(nth => splices.Splice { span: found[nth - 1], insert: "X" })
  quotations = quote_each(text, changes.of_splices(text, asked)) else return "none"
  quotations
    .map(quotation => {
      "[{quotation.phrasing.span.of(text)}]{quotation.nth.map(nth => "#{nth}") else ""}"
    })
    .join("")
}

test "a quotation grows until it's found in only one place" {
  expect quotes("pay the fee now", "fee", [1]) == "[fee]"
  expect quotes("pay the fee and the late fee", "fee", [2]) == "[late fee]"
  expect quotes("pay the fee now or the fee later", "fee", [2]) == "[fee later]"
}

test "a quotation grows past near matches" {
  expect quotes("give written notice ten days before", "ten", [1]) == "[ten days]"
  expect quotes("Members elect members yearly", "members", [1]) == "[elect members]"
}

test "a quotation names its occurrence when the words around it repeat" {
  expect quotes("we agree to pay the fee in full on demand; ".repeat(3) + "end", "fee", [2])
    == "[fee]#2"
}

expect quotes("a fee or fee", "fee", [1, 2]) == "[a fee][or fee]"
expect quotes("fee or fee", "fee", [1, 2]) == "[fee or][fee]#2"
expect quotes("fee, fee, fee, fees", "fee", [1, 2, 3]) == "[fee,]#1[fee,]#2[fee, fees]"
expect quotes("so so so so so so so so so so so so so so so so so so so", "so", [10]) == "[so]#10"
expect quotes("so so so so so so so so so so so so so so so so so so soon", "so", [10]) == "none"

import ./outline { Clause }

// The ids run from 1 to 6.
fn original() -> Outline {
  Outline([
    Clause("1", "dues and dues:", [Clause("a", "dues or fee"), Clause("b", "fee, as in (a)")]),
    Clause("2", "dues:", [Clause("a", "Dues, as in (a)")]),
    Clause("3", "fee"),
  ])
}

fn cover_of(phrase: Str, places: [Id]) -> Cover { Searcher(original()).cover(phrase, places) }

test "the narrowest part that holds all the places is named" {
  expect cover_of("fee", [2, 3, 6]) == Cover { parts: [:whole_document], covered: [0, 1, 2] }
  expect cover_of("fee", [2, 3]) == Cover { parts: [:clause("1")], covered: [0, 1] }
}

test "a part isn't named if some appearance in it is left unchanged" {
  expect cover_of("fee", [2, 6]).parts == [:clause("1(a)"), :clause("3")]
  expect cover_of("dues", [1, 1]).parts == [:opening_words("1")]
  expect cover_of("dues", [1, 2]) == Cover { parts: [:clause("1(a)")], covered: [1] }
}

test "a part isn't named if it has a near match, or a subclause whose number is the phrase" {
  expect cover_of("dues", [1, 1, 2, 4]).parts == [:clause("1"), :opening_words("2")]
  expect cover_of("(a)", [3, 5]).parts == [:clause("1(b)"), :clause("2(a)")]
}

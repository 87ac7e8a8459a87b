fn original() -> Outline {
  Outline([
    Clause("1", "The fee is due:", [
      Clause("a", "a fee in May; and"),
      Clause("b", "fees in June."),
    ]),
    Clause("2", "A late fee is so so so small."),
  ])
}

fn amended(edits: [Edit]) -> Outline { resolve(original(), edits).amended }

fn texts(edits: [Edit]) -> Text {
  amended(edits).entries[1..].map(entry => entry.text).join(" | ")
}

test "a replacement reaches one place, the nth, a whole clause or the whole document" {
  expect texts([:replace("1", "May", "April"), :replace("2", "late", "")])
    == "The fee is due: | a fee in April; and | fees in June. | A fee is so so so small."

  expect texts([:replace_nth("1", 2, "fee", "levy")])
    == "The fee is due: | a levy in May; and | fees in June. | A late fee is so so so small."

  expect texts([:replace_all("1", "fee", "levy")])
    == "The levy is due: | a levy in May; and | fees in June. | A late fee is so so so small."

  expect texts([:replace_throughout("fee", "levy")])
    == "The levy is due: | a levy in May; and | fees in June. | A late levy is so so so small."
}

test "one edit's new words aren't replaced by another" {
  expect texts([:replace_throughout("May", "June"), :replace_throughout("June", "May")])
    == "The fee is due: | a fee in June; and | fees in May. | A late fee is so so so small."
}

test "clauses are added, removed and renumbered by their original numbers" {
  outline = amended([
    :renumber("1", "2"),
    :renumber("2", "3"),
    :add(:end_of_document, Clause("4", "Last.")),
    :add(:before("1"), Clause("1", "First.")),
    :remove("1(a)"),
    :add(:end_of("1"), Clause("d", "")),
    :add(:after("1(b)"), Clause("c", "")),
  ])

  expect outline.entries[1..].map(entry => entry.citation)
    == ["1", "2", "2(b)", "2(c)", "2(d)", "3", "4"]
}

test "replacing every occurrence passes over removed clauses, and agrees with the same edit" {
  expect texts([:replace_throughout("fee", "levy"), :remove("1"), :replace("2", "fee", "levy")])
    == "A late levy is so so so small."
}

test "matches that overlap don't matter in a clause that's passed over" {
  expect texts([:replace_throughout("so so", "very"), :rewrite("2", "None.")])
    == "The fee is due: | a fee in May; and | fees in June. | None."
}

test "a rewritten text is final" {
  expect texts([:replace_throughout("fee", "levy"), :rewrite("1", "Each fee is due:")])
    == "Each fee is due: | a levy in May; and | fees in June. | A late levy is so so so small."

  expect amended([:rewrite("2", "None."), :replace("2", "fee", "levy")]) fails EditError.clash(0, 1)
  expect amended([:rewrite("2", "None.\n")]) fails EditError.untidy_words(0)
}

test "an unclear edit is refused" {
  expect amended([:remove("2"), :remove("3")]) fails EditError.no_such_clause(1, "3")
  expect amended([:replace("1", "fee", "levy")]) fails EditError.ambiguous(0, 2)
  expect amended([:replace_all("2", "so so", "very")]) fails EditError.ambiguous(0, 2)
  expect amended([:replace("1(b)", "fee", "levy")]) fails EditError.not_found(0)
  expect amended([:replace("2", "", "levy")]) fails EditError.not_found(0)
  expect amended([:replace("2", "fee", "levy ")]) fails EditError.untidy_words(0)
  expect amended([
    :replace_nth("1", each(Int.min_value(), 0, 3), "fee", "levy"),
  ]) fails EditError.not_found(0)
}

test "edits that clash, or don't leave an outline, are refused" {
  expect amended([
    :replace_throughout("fee", "levy"),
    :replace("2", "late fee", "fine"),
  ]) fails EditError.clash(0, 1)

  expect amended([:replace("1(a)", "May", "April"), :remove("1")]) fails EditError.clash(0, 1)
  expect amended([:add(:after("1"), Clause("2", ""))]) fails EditError.bad_result(
    :duplicate_number("2")
  )

  expect amended([:renumber("1(a)", "(c)")]) fails EditError.bad_result(:bad_number("1((c))"))
}

expect "{EditError.bad_result(:duplicate_number("2"))}"
  == "after the edits, two clauses are numbered 2"

fn nested() -> List<Clause> {
  [
    Clause("1", "Name."),
    Clause("2", "A member may:", [Clause("1", "", [Clause("a", "vote.")]), Clause("2", "resign.")]),
  ]
}

test "an outline gives back its clauses, and prints them" {
  outline = Outline(nested())
  expect outline.clauses() == nested()
  expect "{outline}" == """
    1  Name.
    2  A member may:
      (1)
        (a)  vote.
      (2)  resign.
    """
}

test "a clause is found by its citation, in the outline's style" {
  expect Outline(nested()).find("2(1)(a)") == 4

  dotted = Outline(nested(), Style { dotted_levels: 2 })
  expect dotted.find("2.1(a)") == 4
  expect dotted.find("2(1)(a)") is none and dotted.find("") is none
  expect dotted.entries.map(entry => entry.label) == ["", "1", "2", "2.1", "(a)", "2.2"]
}

test "an entry knows where its subclauses end" {
  expect Outline(nested()).entries.map(entry => entry.end) == [6, 2, 6, 5, 5, 6]
}

test "two clauses can't share a citation" {
  expect Outline([
    Clause("1", "", [Clause("a", ""), Clause("a", "")]),
  ]) fails OutlineError.duplicate_number("1(a)")

  expect Outline([Clause("1", "", [Clause("2", "")]), Clause("1.2", "")], Style {
    dotted_levels: 2,
  }) fails OutlineError.duplicate_number("1.2")
}

test "bad numbers and untidy text are refused" {
  expect Outline([Clause("(a)", "")]) fails OutlineError.bad_number("(a)")
  expect Outline([Clause("1", "two  spaces")]) fails OutlineError.untidy_text("1")
}

test is_number {
  "12A"  => true
  "iv"   => true
  "4-1"  => true
  "3.5"  => true
  "β"    => true
  ""     => false
  "3."   => false
  "3, 4" => false
}

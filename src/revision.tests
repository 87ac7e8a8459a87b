import ./spans { Span }

// The ids are 1, 2 and 3.
fn original() -> Outline {
  Outline([Clause("1", "Give ten days' notice:", [Clause("a", "by post.")]), Clause("2", "Vote.")])
}

fn revised(operations: [(Id, Operation)]) -> Text {
  var steps = List<Step>()
  for source, (at, operation) in operations { steps.push(Step { source, at, operation }) }
  "{Revision(original(), steps).apply(original())}"
}

fn splice(start: Size, end: Size, insert: Str) -> Operation {
  :splice(Splice { span: Span { start, end }, insert })
}

test "every step refers to the original" {
  text = revised([
    (1, :renumber("2")),
    (3, :remove),
    (1, splice(9, 14, "weeks'")),
    (1, splice(5, 8, "two")),
    (2, :restate("by hand; or")),
    (1, :add(:inside, Clause("b", "by mail."))),
    (1, :add(:before, Clause("1", "Meet."))),
    (3, :add(:after, Clause("3", "Adjourn."))),
  ])

  expect text == """
    1  Meet.
    2  Give two weeks' notice:
      (a)  by hand; or
      (b)  by mail.
    3  Adjourn.
    """
}

test "steps that can't both be carried out clash" {
  pairs: List<List<(Id, Operation)>> = [
    [(1, splice(5, 13, "a week")), (1, splice(5, 8, "two"))],
    [(1, splice(5, 8, "two")), (1, :restate("Tell us:"))],
    [(1, :restate("Tell us:")), (1, :restate("Write:"))],
    [(1, :renumber("3")), (1, :renumber("4"))],
    [(1, :renumber("3")), (1, :remove)],
    [(1, :remove), (2, :restate("by hand."))],
    [(1, :remove), (2, :add(:after, Clause("b", "")))],
    [(1, :remove), (1, :add(:inside, Clause("b", "")))],
  ]

  for pair in pairs { expect revised(pair) fails Clash { first: 0, second: 1 } }
}

expect revised([(2, :remove), (1, :remove), (1, :remove)]) == "2  Vote."
expect revised([(1, :renumber("2"))]) fails outline.OutlineError.duplicate_number("2")

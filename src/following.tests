import ./outline { Clause }

fn original() -> Outline {
  Outline([
    Clause("1", "The fee is due:", [Clause("a", "a fee in May"), Clause("b", "as in (a) or May")]),
    Clause("2", "Late fees add to the fee"),
  ])
}

fn texts(actions: [Action]) -> Text {
  follow(original(), actions).entries[1..].map(entry => entry.text).join(" | ")
}

test "words are struck and inserted where they're quoted" {
  actions: List<Action> = [
    :reword(:only(:opening_words("1")), "fee", :insert_before("annual")),
    :reword(:nth(:clause("1"), 2), "fee", :replace("levy")),
    :reword(:each_place([:whole_document]), "May", :insert_after(", if asked")),
    :reword(:only(:clause("2")), "Late", :strike),
    :reword(:only(:clause("2")), "add", :insert_after("up")),
  ]

  expect texts(actions)
    == [
      "The annual fee is due:",
      "a levy in May, if asked",
      "as in (a) or May, if asked",
      "fees add up to the fee",
    ].join(" | ")
}

test "whole clauses are restated, inserted, struck and renumbered" {
  outline = follow(original(), [
    :restate("1", "Pay:"),
    :strike("1(a)"),
    :renumber("1(b)", "a"),
    :insert(:after("1"), [Clause("2", "New")]),
    :renumber("2", "3"),
  ])

  expect "{outline}" == "1  Pay:\n  (a)  as in (a) or May\n2  New\n3  Late fees add to the fee"
}

test "an instruction that leaves room for doubt is refused" {
  doubtful: List<Action> = [
    :reword(:only(:clause("1")), "fee", :strike),  // It's in a subclause too.
    :reword(:only(:clause("2")), "fee", :strike),  // It's in "fees" too.
    :reword(:each_place([:whole_document]), "fee", :strike),
    :reword(:each_place([:whole_document]), "The", :strike),  // There's also a "the".
    :reword(:each_place([:clause("1")]), "(a)", :strike),     // That's also a subclause's number.
    :reword(:each_place([:clause("1"), :clause("2")]), "May", :strike),
    :reword(:each_place([]), "May", :strike),
    :reword(:nth(:clause("1"), 0), "fee", :strike),
    :reword(:nth(:clause("1"), 3), "fee", :strike),
    :reword(:only(:clause("2")), "add ", :strike),
    :reword(:only(:clause("2")), "", :strike),
    :reword(:only(:clause("3")), "fee", :strike),
    :strike("1(c)"),
  ]

  for action in doubtful { expect texts([action]) fails FollowError.unclear(0) }
}

test "two instructions can't touch the same words" {
  expect texts([
    :reword(:only(:clause("2")), "Late", :insert_before("Any")),
    :reword(:only(:clause("2")), "Late fees", :replace("fines")),
  ]) fails FollowError.clash(0, 1)
}

// Each of these is further down the document than the one before.
fn in_order() -> List<Action> {
  [
    :insert(:before("1"), [Clause("0", "New")]),
    :renumber("1", "3"),
    :restate("1", "Pay:"),
    :insert(:before("1(a)"), [Clause("z", "New")]),
    :reword(:only(:clause("1(a)")), "fee", :replace("levy")),
    :reword(:each_place([:clause("1(b)"), :clause("1(a)")]), "May", :replace("June")),
    :reword(:only(:clause("1(b)")), "or", :replace("and")),
    :insert(:end_of("1(b)"), [Clause("i", "New")]),
    :insert(:after("1(b)"), [Clause("c", "New")]),
    :insert(:after("1"), [Clause("4", "New")]),
    :strike("2"),
    :insert(:end_of_document, [Clause("5", "New")]),
  ]
}

test "actions are only confirmed in the document's order" {
  var actions = in_order()
  intended = follow(original(), actions)
  expect confirms(original(), actions, intended)

  at = each(1..actions.size)
  actions.swap(at - 1, at)
  expect follow(original(), actions) == intended
  expect not confirms(original(), actions, intended)
}

test "actions aren't confirmed if they're unclear, clash or give another outline" {
  intended = follow(original(), [:strike("2")])
  expect not confirms(original(), [:strike("1")], intended)
  expect not confirms(original(), [:strike("2"), :strike("3")], intended)
  expect not confirms(original(), [:strike("2"), :restate("2", "")], intended)
  expect not confirms(original(), [:strike("2"), :strike("2")], intended)
}

test "two insertions in one gap aren't confirmed, since either could come first" {
  actions: List<Action> = [
    :insert(:after("1"), [Clause("3", "New")]),
    :insert(:before("2"), [Clause("4", "New")]),
  ]

  expect not confirms(original(), actions, follow(original(), actions))
}

fn after_run(first: Str, last: Str, new_first: Str, new_last: Str) -> Text {
  clauses = ["1", "2", "3", "3A", "4"].map(number => Clause(number, "", [Clause("a", "")]))
  outline = follow(Outline(clauses), [:renumber_run(Run { first, last, new_first, new_last })])
  outline.clauses().map(clause => clause.number).join(" ")
}

test "a run is only followed if it's of neighbors, and both its old and new numbers count up" {
  expect after_run("1", "3", "i", "iii") == "i ii iii 3A 4"
  expect after_run("1", "3", "i", "k") == "i j k 3A 4"
  expect after_run("1", "3", "5", each("6", "8", "c")) fails FollowError.unclear(0)
  expect after_run("2", "4", "5", each("7", "8")) fails FollowError.unclear(0)
  expect after_run("3", "1", "5", "7") fails FollowError.unclear(0)
  expect after_run("1(a)", "2(a)", "b", "c") fails FollowError.unclear(0)
}

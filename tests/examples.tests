import amendments { Clause, Edit, EditError, Outline }

fn bylaws() -> Outline {
  Outline([
    Clause("1", "The Chairman calls each meeting of the club on ten days' written notice."),
    Clause("2", "A member in good standing, and no other person, may:", [
      Clause("a", "vote at any meeting that the Chairman has called; and"),
      Clause("b", "ask the Chairman to call a special meeting of the club."),
    ]),
    Clause("3", "The annual fee is $10, and the fee for a guest is $2 for each visit."),
  ])
}

fn said(original: Outline, edits: [Edit]) -> List<Text> {
  amendments.amend(original, edits).instructions.map(instruction => instruction.text)
}

test "instructions are numbered in the document's order, and refer to the original" {
  amendment = amendments.amend(bylaws(), [
    :replace_nth("3", 2, "fee", "charge"),
    :renumber("3", "4"),
    :add(:before("3"), Clause("3", "Guests may:", [Clause("a", "attend.")])),
    :remove("2(a)"),
    :renumber("2(b)", "a"),
    :replace("2", "in good standing", ""),
    :replace("1", "on ten days' written notice", "on thirty days' written notice"),
  ])

  expect "{amendment}" == """
    The numbers of existing sections, and the words quoted from them, are as they stood before any of these changes.

    1. In section 1, strike “on ten” and insert “on thirty”.
    2. In the opening words of section 2, strike “in good standing”.
    3. Strike section 2(a).
    4. Renumber section 2(b) as (a).
    5. After section 2, insert:
         3  Guests may:
           (a)  attend.
    6. Renumber section 3 as 4.
    7. In section 3, strike “fee for” and insert “charge for”.
    """

  expect "{amendment.amended}" == """
    1  The Chairman calls each meeting of the club on thirty days' written notice.
    2  A member, and no other person, may:
      (a)  ask the Chairman to call a special meeting of the club.
    3  Guests may:
      (a)  attend.
    4  The annual fee is $10, and the charge for a guest is $2 for each visit.
    """

  expect amendments.follow(bylaws(), amendment.actions()) == amendment.amended
}

test "clauses for one gap are inserted together" {
  edits: List<Edit> = [
    :add(:end_of("2"), Clause("d", "resign.")),
    :add(:after("2(b)"), Clause("c", "speak.")),
  ]

  expect said(bylaws(), edits)
    == ["In section 2, after subsection (b), insert:\n  (c)  speak.\n  (d)  resign."]
}

test "an empty document can be added to" {
  expect said(Outline([]), [:add(:end_of_document, Clause("1", "Name."))])
    == ["At the end of the document, insert:\n  1  Name."]
}

test "a clause is restated if a change can't be quoted" {
  expect said(Outline([Clause("1", "* * *")]), [:replace_nth("1", 2, "*", "†")])
    == ["Restate section 1 to read:\n  * † *"]
}

test "edits that change nothing need no instructions" {
  amendment = amendments.amend(bylaws(), [:renumber("1", "1"), :replace("3", "guest", "guest")])
  expect "{amendment}" == "No changes."
  expect amendment.amended == bylaws()
}

expect said(bylaws(), [:replace("3", "fee", "charge")]) fails EditError.ambiguous(0, 2)

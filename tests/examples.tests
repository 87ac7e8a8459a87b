import amendments { Clause, Edit, EditError, Outline, Style }
import ./answers { instructions_of }
import ./followed { instructions_for }
import ./samples { sections }

fn bylaws() -> Outline {
  Outline([
    Clause("1", "The Chairman calls each meeting of the club on ten days' written notice."),
    Clause("2", "A member in good standing, and no other person, may:", [
      Clause("a", "vote at any meeting that the Chairman has called; and"),
      Clause("b", "ask the Chairman to call a special meeting of the club."),
    ]),
    Clause("3", "The annual fee is $10, and the fee for a guest is $2 for each visit."),
  ])
}

test "instructions are numbered in the document's order, and refer to the original" {
  amendment = amendments.amend(bylaws(), [
    :replace_nth("3", 2, "fee", "charge"),
    :renumber("3", "4"),
    :add(:before("3"), Clause("3", "Guests may:", [Clause("a", "attend.")])),
    :remove("2(a)"),
    :renumber("2(b)", "a"),
    :replace("2", "in good standing", ""),
    :replace("1", "on ten days' written notice", "on thirty days' written notice"),
  ])

  expect "{amendment}" == """
    The numbers of existing sections, and the words quoted from them, are as they stood before any of these changes.

    1. In section 1, strike “on ten” and insert “on thirty”.
    2. In the opening words of section 2, strike “in good standing”.
    3. Strike section 2(a).
    4. Renumber section 2(b) as (a).
    5. After section 2, insert:
         3  Guests may:
           (a)  attend.
    6. Renumber section 3 as 4.
    7. In section 3, strike “fee for” and insert “charge for”.
    """

  expect "{amendment.amended}" == """
    1  The Chairman calls each meeting of the club on thirty days' written notice.
    2  A member, and no other person, may:
      (a)  ask the Chairman to call a special meeting of the club.
    3  Guests may:
      (a)  attend.
    4  The annual fee is $10, and the charge for a guest is $2 for each visit.
    """

  expect amendments.follow(bylaws(), amendment.actions()) == amendment.amended
}

test "from ten instructions on, their numbers line up, and so do the clauses under them" {
  original = Outline(sections(10))
  removals = List.filled_by(9, n => Edit.remove("{n + 1}"))
  addition = Edit.add(:after("10"), Clause("11", "Guests may:", [Clause("a", "attend.")]))
  expect "{amendments.amend(original, removals + [addition])}".lines().last_items(4) == [
    " 9. Strike section 9.",
    "10. After section 10, insert:",
    "      11  Guests may:",
    "        (a)  attend.",
  ]
}

test "two edits may remove one clause, but may not both renumber it" {
  original = Outline(sections(2))
  expect instructions_for(original, [:remove("2"), :remove("2")]) == ["Strike section 2."]
  expect instructions_for(original, [
    :renumber("2", "3"),
    :renumber("2", "3"),
  ]) fails EditError.clash(0, 1)
}

test "an occurrence is named where the wording around it repeats" {
  notice = "Members who are present at the meeting in person may vote on the motion as it stands. "
  expect instructions_for(Outline([Clause("1", notice.repeat(2).trim())]), [
    :replace_nth("1", 2, "person", "body"),
  ]) == ["In section 1, strike “person” the second place it appears and insert “body”."]
}

test "clauses for one gap are inserted together" {
  edits: List<Edit> = [
    :add(:end_of("2"), Clause("d", "resign.")),
    :add(:after("2(b)"), Clause("c", "speak.")),
  ]

  expect instructions_for(bylaws(), edits)
    == ["In section 2, after subsection (b), insert:\n  (c)  speak.\n  (d)  resign."]
}

test "clauses added at one position keep the order of their edits" {
  position: amendments.Position =
    each(:before("1"), :before("3"), :after("2(a)"), :end_of("2"), :end_of("3"), :end_of_document)

  edits = ["y", "z", "x"].map(number => Edit.add(position, Clause(number, "New {number}.")))
  amendment = amendments.amend(bylaws(), edits)
  printed = each("{amendment}", "{amendment.amended}")
  expect printed.lines().filter_map(line => line.cut_text("New ").1) == ["y.", "z.", "x."]
}

test "clauses added after one come ahead of those added before the next" {
  edits: List<Edit> = [:add(:before("2"), Clause("1B", "")), :add(:after("1"), Clause("1A", ""))]
  expect instructions_for(bylaws(), edits) == ["After section 1, insert:\n  1A\n  1B"]
}

test "an empty document can be added to" {
  expect instructions_for(Outline([]), [:add(:end_of_document, Clause("1", "Name."))])
    == ["At the end of the document, insert:\n  1  Name."]
}

test "a clause is restated if a change can't be quoted" {
  expect instructions_for(Outline([Clause("1", "* * *")]), [:replace_nth("1", 2, "*", "†")])
    == ["Restate section 1 to read:\n  * † *"]
}

test "a clause is restated once its changes are more to read than the clause" {
  edits: List<Edit> = [
    :replace("3", "$10", "$15"),
    :replace("3", "$2", "$3"),
    :replace("3", "annual", "yearly"),
  ]

  expect instructions_for(bylaws(), edits[..2]) == [
    "In section 3, strike “$10” and insert “$15”.",
    "In section 3, strike “$2” and insert “$3”.",
  ]

  expect instructions_for(bylaws(), edits) == [
    "Restate section 3 to read:\n  The yearly fee is $15, and the fee for a guest is $3 for each visit.",
  ]
}

test "restating a clause's opening words leaves its subclauses" {
  expect instructions_for(bylaws(), [:replace("2", "in good standing, and no other person,", "")])
    == ["Restate the opening words of section 2 to read:\n  A member may:"]
}

test "a rewritten clause is amended piecemeal if little has changed" {
  text = "The Chairman calls each general meeting of the club on ten days' notice."
  expect instructions_for(bylaws(), [:rewrite("1", text)])
    == ["In section 1, insert “general” before “meeting”.", "In section 1, strike “written”."]
}

test "edits that change nothing need no instructions" {
  amendment = amendments.amend(bylaws(), [:renumber("1", "1"), :replace("3", "guest", "guest")])
  expect "{amendment}" == "No changes."
  expect amendment.amended == bylaws()
}

expect instructions_for(bylaws(), [:replace("3", "fee", "charge")]) fails EditError.ambiguous(0, 2)

test "a repeated replacement is one instruction, however the caller put it" {
  throughout =
    "Throughout the document, strike “Chairman” each place it appears and insert “Chair”."
  expect instructions_for(bylaws(), [:replace_throughout("Chairman", "Chair")]) == [throughout]
  expect instructions_for(bylaws(), [
    :replace("2(b)", "ask the Chairman", "ask the Chair"),
    :replace("1", "Chairman calls", "Chair calls"),
    :rewrite("2(a)", "vote at any meeting that the Chair has called; and"),
  ]) == [throughout]
}

test "“each place it appears” leaves out the parts where some appearance stays" {
  expect instructions_for(bylaws(), [:replace_all("2", "Chairman", "Chair")])
    == ["In section 2, strike “Chairman” each place it appears and insert “Chair”."]

  expect instructions_for(bylaws(), [:replace_throughout("Chairman", "Chair"), :remove("2(a)")])
    == [
      "In sections 1 and 2(b), strike “Chairman” each place it appears and insert “Chair”.",
      "Strike section 2(a).",
    ]
}

test "the same words with different replacements aren't combined" {
  expect instructions_for(bylaws(), [
    :replace("1", "club", "society"),
    :replace("2", "club", "board"),
  ])
    == [
      "In section 1, strike “club” and insert “society”.",
      "In section 2(b), strike “club” and insert “board”.",
    ]
}

test "a combined quotation grows past near matches" {
  original = Outline([
    Clause("1", "Give written word within ten days."),
    Clause("2", "Fines are often paid after ten days."),
  ])

  expected =
    "Throughout the document, strike “ten days” each place it appears and insert “six days”."
  expect instructions_for(original, [:replace_throughout("ten days", "six days")]) == [expected]
  expect instructions_for(original, [:replace_throughout("ten", "six")]) == [expected]
}

test "a restated clause is left out of a combined instruction" {
  edits: List<Edit> = [
    :replace_throughout("Chairman", "Chair"),
    :replace("2(b)", "call a special meeting of the club", "resign"),
  ]

  expect instructions_for(bylaws(), edits) == [
    "In sections 1 and 2(a), strike “Chairman” each place it appears and insert “Chair”.",
    "Restate section 2(b) to read:\n  ask the Chair to resign.",
  ]
}

test "a replacement reaches a possessive in capitals" {
  original = Outline([
    Clause("1", "THE SELLER'S DUTY, AND THAT OF THE SELLER’S AGENT O'SHEA, BINDS THE SELLER."),
  ])

  amendment = amendments.amend(original, [:replace_throughout("SELLER", "VENDOR")])
  expect "{amendment.amended}"
    == "1  THE VENDOR'S DUTY, AND THAT OF THE VENDOR’S AGENT O'SHEA, BINDS THE VENDOR."

  expect instructions_of(amendment)
    == ["In section 1, strike “SELLER” each place it appears and insert “VENDOR”."]

  expect amendments.follow(original, amendment.actions()) == amendment.amended
  expect instructions_for(original, [:replace("1", "O", "MC")]) fails EditError.not_found(0)
}

fn contract() -> Outline {
  delivery = Clause("2", "Delivery:", [Clause("1", "The Seller ships:", [Clause("a", "by sea.")])])
  Outline(
    [Clause("3", "Terms:", [Clause("1", "The Seller sells."), delivery]), Clause("4", "Seller:")],
    Style { noun: :clause, dotted_levels: 3 },
  )
}

test "a renumbering speaks of subclauses wherever they repeat the number" {
  expect instructions_for(contract(), [
    :renumber("3", "5"),
    :renumber("3.2", "4"),
    :renumber("3.2.1", "2"),
  ])
    == [
      "Renumber clause 3 as 5, and its subclauses to match.",
      "Renumber clause 3.2 as 5.4, and its subclauses to match.",
      "Renumber clause 3.2.1 as 5.4.2.",
    ]
}

test "a list of parts uses the document's own noun" {
  expect instructions_for(contract(), [
    :replace("3.1", "Seller", "Vendor"),
    :replace("4", "Seller", "Vendor"),
  ]) == ["In clauses 3.1 and 4, strike “Seller” each place it appears and insert “Vendor”."]
}

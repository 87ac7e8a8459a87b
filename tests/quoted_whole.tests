// How the instructions quote a cross-reference that updating changes.

import amendments { Amendment, Clause, Edit, Style }
import ./answers { doubts_of }
import ./followed { amendment_of }
import ./samples { sections, sequence, shift, update }

// Leaves out the instructions that add, strike or renumber clauses.
fn rewordings(amendment: Amendment) -> List<Text> {
  amendment.instructions
    .filter(each => each.action is :reword(_, _, _) | :restate(_, _))
    .map(each => each.text)
}

test "a citation is quoted with its noun" {
  text = "A member who is behind in dues under section 6 may not vote for 60 days."
  expect rewordings(amendment_of(sections(6, [text]), shift))
    == ["In section 1, strike “section 6” and insert “section 7”."]
}

test "a list gets one instruction, which stops at its last citation" {
  text = "The Association indemnifies each director for all acts done in good faith "
    + "under Sections 4 and 5 of these bylaws."

  expect rewordings(amendment_of(sections(6, [text]), shift))
    == ["In section 1, strike “Sections 4 and 5” and insert “Sections 5 and 6”."]
}

test "citations that stay are given again, and a cross-reference that stays isn't told" {
  text = "Nothing lets the Board waive any duty that a member has under §§ 1, 3 through 5, and 9, "
    + "or under section 2 of the Act."

  amendment = amendment_of(sections(6, [text]), shift)
  expect rewordings(amendment)
    == ["In section 1, strike “§§ 1, 3 through 5, and 9” and insert “§§ 1, 4 through 6, and 9”."]

  expect doubts_of(amendment) == ["1: 9, no_such_clause", "1: 2, another_document"]
}

test "a short citation is quoted with its noun" {
  text = "The Board may waive a late fee under subsection (a) for hardship."
  clauses = [Clause("1", "Text.", [Clause("a", "Text."), Clause("b", text)])]
  edits: List<Edit> = [
    :add(:before("1(a)"), Clause("a", "Text.")),
    :number_subclauses("1", "a"),
    update,
  ]

  expect rewordings(amendment_of(clauses, edits))
    == ["In section 1(b), strike “subsection (a)” and insert “subsection (b)”."]
}

test "repeated cross-references are combined" {
  clauses = sections(6, [
    "Dues are paid yearly under section 6.",
    "Text.",
    "The Treasurer keeps the accounts under section 6.",
  ])

  expect rewordings(amendment_of(clauses, shift))
    == ["Throughout the document, strike “section 6” each place it appears and insert “section 7”."]
}

test "a short clause is restated when its cross-reference changes" {
  expect rewordings(amendment_of(sections(6, ["See sections 4 and 5."]), shift))
    == ["Restate section 1 to read:\n  See sections 5 and 6."]
}

fn contract_after(edits: [Edit]) -> Amendment {
  text = "The duties in clauses 3 to 5 survive the end of this agreement, "
    + "and the Board may raise the fee in clause 2 to 4 dollars."

  amendment_of(sections(6, [text]), edits, Style { noun: :clause })
}

test "a range with “to” is quoted whole, and an amount after “to” isn't quoted" {
  amendment = contract_after(shift)
  expect doubts_of(amendment) == []
  expect rewordings(amendment) == [
    "In clause 1, strike “clauses 3 to 5” and insert “clauses 4 to 6”.",
    "In clause 1, strike “clause 2” and insert “clause 3”.",
  ]
}

test "a range that loses a clause is quoted whole, and listed" {
  amendment = contract_after([:remove("4"), sequence, update])
  expect doubts_of(amendment) == ["1: 3 to 5, range_changed"]
  expect rewordings(amendment)
    == ["In clause 1, strike “clauses 3 to 5” and insert “clauses 3 to 4”."]
}

// What's said of some words in a clause that's too long to restate, after a shift and other edits.
fn told(words: Str, others: [Edit] = []) -> Text {
  text = "Pay {words} {"and so on, ".repeat(9)}to the end."
  rewordings(amendment_of(sections(6, [text]), shift + others.list()))
    .map(sentence => sentence.trim_prefix("In section 1, strike ").replace(" and insert ", " > "))
    .join(" ")
}

test "the quotation is just the cross-reference, however it's typed and whatever it touches" {
  expect told("(§ 4)") == "“§ 4” > “§ 5”."
  expect told("dues—§§4–5—yearly") == "“§§4–5” > “§§5–6”."
  expect told("Sub-section 4's fee") == "“Sub-section 4” > “Sub-section 5”."
  expect told("section(s) 4 or 1.") == "“section(s) 4 or 1” > “section(s) 5 or 1”."
  expect told("sub\u{ad}section 4\u{200b}")
    == "“sub\u{ad}section 4\u{200b}” > “sub\u{ad}section 5”."
}

test "a cross-reference that isn't clear by itself is quoted with the words around it" {
  expect told("section 4, not section 40") == "“section 4,” > “section 5,”."
  expect told("§ 4 or else §§ 4 and 5") == "“§ 4 or” > “§ 5 or”. “§§ 4 and 5” > “§§ 5 and 6”."
}

test "one instruction updates a cross-reference and makes another edit's change to it" {
  words = "under sections 3, 4 and 5 hereof"
  expect told(words, [:replace("1", "sections", "articles")])
    == "“sections 3, 4 and 5” > “articles 4, 5 and 6”."

  expect told(words, [:replace("1", "4 and 5", "4 or 9")])
    == "“sections 3, 4 and 5” > “sections 4, 4 or 9”."

  expect told(words, [:replace("1", "4", "4")]) == "“sections 3, 4 and 5” > “sections 4, 4 and 6”."
}

test "one instruction updates a cross-reference and makes a change right beside it" {
  words = "dues under section 4 hereof"
  expect told(words, [:replace("1", "dues under", "dues per")])
    == "“under section 4” > “per section 5”."
  expect told(words, [:replace("1", "under", "")]) == "“under section 4” > “section 5”."
  expect told(words, [:replace("1", "hereof", "")]) == "“section 4 hereof” > “section 5”."
  expect told(words, [:replace("1", "under", "under new")]) == "“section 4” > “new section 5”."
  expect told(words, [:replace("1", "dues", "fees")])
    == "“dues” > “fees”. “section 4” > “section 5”."
}

test "the whole new cross-reference is inserted, even if struck words began the same way" {
  other: Edit =
    each(:replace("1", "section 2 and", ""), :replace("1", "section 2 and section", "section"))
  expect told("section 2 and section 4", [other]) == "“section 2 and section 4” > “section 5”."
}

test "a cross-reference is struck and inserted even if the edits just add or strike words" {
  expect told("section 4", [:replace("1", "section", "section 4 and")])
    == "“section 4” > “section 4 and 5”."

  expect told("sections 4 or 5", [:replace("1", "or 5", "")]) == "“sections 4 or 5” > “sections 5”."
}

test "nothing is said if other edits undo the update" {
  expect told("sections 4 or 5 now", [
    :replace("1", "sections", "sections 4 or"),
    :replace("1", "or 5", ""),
    :replace("1", "end", "last"),
  ]) == "“end” > “last”."
}

test "a cross-reference that only another edit changes is told like any replacement" {
  expect told("sections 1 and 9", [:replace("1", "9", "8")]) == "“9” > “8”."
}

import ./revision { Step }

// Section 2 is being renumbered as 3.
fn said(action: Action, style: Style = Style {}) -> Text {
  original =
    Outline([Clause("1", "", [Clause("a", "")]), Clause("2", "Dues:", [Clause("1", "")])], style)
  revision = Revision(original, [Step { source: 0, at: 3, operation: :renumber("3") }])
  Writer(original, revision).sentence(action)
}

test "a change of wording says where to look, and what to strike or insert" {
  expect said(:reword(:only(:clause("1(a)")), "ten", :replace("six")))
    == "In section 1(a), strike “ten” and insert “six”."

  expect said(:reword(:nth(:opening_words("2"), 2), "ten", :strike))
    == "In the opening words of section 2, strike “ten” the second place it appears."

  expect said(:reword(:each_place([:whole_document]), "fee", :insert_before("annual")))
    == "Throughout the document, insert “annual” before “fee” each place it appears."

  parts: List<Part> = [:clause("1"), :opening_words("2"), :clause("2(1)")]
  expect said(:reword(:each_place(parts), "fee", :insert_after("due")))
    == "In sections 1 and 2(1), and in the opening words of section 2, "
      + "insert “due” after “fee” each place it appears."
}

test "a restatement says whether it's of a whole clause or just its opening words" {
  expect said(:restate("1(a)", "New.")) == "Restate section 1(a) to read:\n  New."
  expect said(:restate("1(a)", "")) == "Strike all the words of section 1(a), and keep its number."
  expect said(:restate("2", "Fees:")) == "Restate the opening words of section 2 to read:\n  Fees:"
  expect said(:restate("2", "")) == "Strike the opening words of section 2."
  expect said(:restate("1", "Fees:")) == "Give section 1 these opening words:\n  Fees:"
}

test "an instruction inserts, strikes or renumbers a whole clause by its citation" {
  new = [Clause("b", "New:", [Clause("i", "one.")])]
  expect said(:insert(:after("1(a)"), new))
    == "In section 1, after subsection (a), insert:\n  (b)  New:\n    (i)  one."

  expect said(:insert(:end_of("1(a)"), [Clause("i", "one.")]))
    == "At the end of section 1(a), insert as a subsection:\n  (i)  one."

  expect said(:insert(:before("1"), [Clause("0", "")])) == "Before section 1, insert:\n  0"
  expect said(:insert(:end_of_document, [Clause("4", "")]))
    == "At the end of the document, insert:\n  4"

  expect said(:strike("1(a)")) == "Strike section 1(a)."
  expect said(:renumber("2", "3")) == "Renumber section 2 as 3."
  expect said(:renumber("1(a)", "b")) == "Renumber section 1(a) as (b)."
}

test "a dotted number is shown as it will be printed" {
  style = Style { noun: :clause, dotted_levels: 2 }
  expect said(:renumber("2", "3"), style) == "Renumber clause 2 as 3, and its subclauses to match."
  expect said(:renumber("2.1", "2"), style) == "Renumber clause 2.1 as 3.2."
  expect said(:insert(:before("2.1"), [Clause("1", "New.")]), style)
    == "In clause 2, before subclause 2.1, insert:\n  3.1  New."
}

test quoted {
  "the \"Board\""       => "“the \"Board\"”"
  "the “Board”"         => "« the “Board” »"
  "“Board” («Conseil»)" => "«« “Board” («Conseil») »»"
}

expect [1, 10, 11, 12, 21, 22, 23, 24, 113].map(ordinal).join(" ")
  == "first tenth 11th 12th 21st 22nd 23rd 24th 113th"

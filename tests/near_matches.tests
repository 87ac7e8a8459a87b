// The list of near matches that a replacement of every appearance leaves behind.

import amendments { Clause, Edit }
import ./answers { near_matches_of }
import ./followed { amendment_of }

fn listed(clauses: [Clause], edits: [Edit]) -> List<Text> {
  near_matches_of(amendment_of(clauses, edits))
}

fn bylaws() -> List<Clause> {
  [
    Clause("1", "The Chairman or the Vice-Chairman presides."),
    Clause("2", "THE CHAIRMAN SIGNS.", [Clause("a", "The chairmanship lasts a year.")]),
    Clause("3", "The Vice-Chairman keeps order."),
  ]
}

test "the near matches that no edit reached are listed" {
  edits: List<Edit> = [:replace_throughout("Chairman", "Chair"), :remove("3")]
  expect listed(bylaws(), edits) == ["0 1 Vice-Chairman", "0 2 CHAIRMAN", "0 2(a) chairmanship"]
  expect listed(bylaws(), edits + [:replace("1", "Vice-Chairman", "Vice-Chair")])
    == ["0 2 CHAIRMAN", "0 2(a) chairmanship"]
}

test "the list of near matches isn't printed" {
  amendment = amendment_of(bylaws(), [:replace_throughout("Chairman", "Chair")])
  expect "{amendment}".lines()[1..]
    == ["", "1. In section 1, strike “Chairman or” and insert “Chair or”."]
}

test "a near match cites its clause as it was, and may be in a rewritten clause's subclauses" {
  edits: List<Edit> = [
    :renumber("3", "4"),
    :rewrite("2", "THE CHAIRMAN ACTS."),
    :replace_throughout("Chairman", ""),
  ]

  expect listed(bylaws(), edits)
    == ["2 1 Vice-Chairman", "2 2(a) chairmanship", "2 3 Vice-Chairman"]
}

test "only an edit that replaces every appearance has near matches, and only in its part" {
  expect listed(bylaws(), [:replace_all("1", "Chairman", "Chair")]) == ["0 1 Vice-Chairman"]
  expect listed(bylaws(), [:replace("1", "Chairman", "Chair")]) == []
  expect listed(bylaws(), [:replace_nth("1", 1, "Chairman", "Chair")]) == []
}

test "a near match is listed once for each edit, and ties are in the edits' order" {
  edits: List<Edit> = [:replace_throughout("30", "45"), :replace_throughout("6", "7")]
  expect listed([Clause("1", "Pay 6 or 30 by 16:00 on 6/30/2030, or 6/30/2030.")], edits)
    == ["1 1 16:00", "0 1 6/30/2030", "1 1 6/30/2030", "0 1 6/30/2030", "1 1 6/30/2030"]
}

test "a near match isn't listed if an edit reaches any of its words" {
  clauses = [Clause("1", "Pay a late fee, a LATE FEE or a Late Fees bill.")]
  sweep = Edit.replace_throughout("late fee", "fine")
  expect listed(clauses, [sweep]) == ["0 1 LATE FEE", "0 1 Late Fees"]
  expect listed(clauses, [sweep, :replace("1", "FEE", "")]) == ["0 1 Late Fees"]
  expect listed(clauses, [sweep, :replace("1", "or a", "")]) == ["0 1 LATE FEE", "0 1 Late Fees"]
}

test "a near match is listed as it was typed" {
  text = "A ﬁne café, ½ the “FINE CAFÉ’S” or a re\u{ad}ﬁne cafe\u{301}s."
  expect listed([Clause("1", text)], [:replace_throughout("fine café", "bar")])
    == ["0 1 FINE CAFÉ", "0 1 re\u{ad}ﬁne cafe\u{301}s"]
}

test "a phrase with straight quotation marks for curly ones is left and listed" {
  clauses = [Clause("1", "Riverside (the “Club”) meets in May, and the \"Club\" pays.")]
  sweep = Edit.replace_throughout("the “Club”", "the “Society”")
  expect "{amendment_of(clauses, [sweep]).amended}"
    == "1  Riverside (the “Society”) meets in May, and the \"Club\" pays."

  expect listed(clauses, [sweep]) == ["0 1 the \"Club\""]
}

test "a subclause's number isn't listed as a near match" {
  expect listed([Clause("1", "See (b).", [Clause("b", "Pay.")])], [:replace_throughout("b", "c")])
    == []
}

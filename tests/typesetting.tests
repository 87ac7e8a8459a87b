// Text from a word processor or a PDF, which has characters that can't be told apart on paper.

import amendments { Clause, Edit, Outline }

fn amended(text: Str, edits: [Edit]) -> Text {
  amendments.amend(Outline([Clause("1", text)]), edits).amended.clauses()[0].text
}

test "a typeset hyphen holds a word together" {
  hyphen = each("\u{2010}", "\u{2011}")
  expect amended("Give five days, or twenty{hyphen}five.", [:replace_throughout("five", "ten")])
    == "Give ten days, or twenty{hyphen}five."
}

test "an invisible character doesn't split a word" {
  expect amended("The member pays for member\u{ad}ship.", [:replace_throughout("member", "owner")])
    == "The owner pays for member\u{ad}ship."
}

test "new words don't run into a neighbor across an invisible character" {
  expect amended("Interest is 5\u{2060}% a year.", [:replace("1", "%", "percent")])
    == "Interest is 5\u{2060} percent a year."
}

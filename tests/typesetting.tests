// Text from a word processor or a PDF, which has characters that can't be told apart on paper.

import amendments { Clause, Edit, EditError, Outline }

fn amended(text: Str, edits: [Edit]) -> Text {
  amendments.amend(Outline([Clause("1", text)]), edits).amended.clauses()[0].text
}

test "a typeset hyphen holds a word together" {
  hyphen = each("\u{2010}", "\u{2011}")
  expect amended("Give five days, or twenty{hyphen}five.", [:replace_throughout("five", "ten")])
    == "Give ten days, or twenty{hyphen}five."
}

test "an invisible character doesn't split a word" {
  expect amended("The member pays for member\u{ad}ship.", [:replace_throughout("member", "owner")])
    == "The owner pays for member\u{ad}ship."
}

test "new words don't run into a neighbor across an invisible character" {
  expect amended("Interest is 5\u{2060}% a year.", [:replace("1", "%", "percent")])
    == "Interest is 5\u{2060} percent a year."
}

// Returns the instruction for one edit, in a clause that's too long to be restated.
fn said(text: Str, asked: Edit) -> Text {
  original = Outline([Clause("1", "{text} So it was agreed by us all on the day shown below.")])
  amendments.amend(original, [asked]).instructions[0].text
}

test "a quotation isn't one that a person also finds with a ligature in it" {
  expect said("A fine is due, and the \u{fb01}ne is $5.", :replace_nth("1", 1, "fine", "fee"))
    == "In section 1, strike “A fine” and insert “A fee”."
}

test "nor with other capitals or another dash" {
  expect said("Die Straße und eine STRASSE.", :replace("1", "Straße", "Gasse"))
    == "In section 1, strike “Straße und” and insert “Gasse und”."

  expect said("Set -5 in May or −5 in June.", :replace("1", "-5", "5"))
    == "In section 1, strike “Set -5” and insert “Set 5”."
}

test "a replacement reaches words that look just the same on paper" {
  text = "The Chair\u{ad}man, an o\u{fb03}cer, has twenty\u{2011}five days to open the cafe\u{301}."
  expect amended("{text} The Chairman, an officer, has twenty-five at the café.", [
    :replace_throughout("Chairman", "Chair"),
    :replace_throughout("officer", "agent"),
    :replace_throughout("twenty-five", "ten"),
    :replace_throughout("café", "bar"),
  ])
    == "The Chair, an agent, has ten days to open the bar. The Chair, an agent, has ten at the bar."
}

test "words that look the same are counted alike" {
  text = "The \u{fb01}ne is a fine."
  expect amended(text, [:replace("1", "fine", "fee")]) fails EditError.ambiguous(0, 2)
  expect amended(text, [:replace_nth("1", 1, "fine", "fee")]) == "The fee is a fine."
}

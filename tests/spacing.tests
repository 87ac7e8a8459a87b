// How the new words of a replacement are spaced.

import amendments { Clause, Edit, Outline }
import ./clerk

// Returns what the edits make of section 1, once the clerk has got the same from the instructions.
fn amended(text: Str, edits: [Edit]) -> Text {
  original = Outline([Clause("1", text)])
  amendment = amendments.amend(original, edits)
  instructions = amendment.instructions.map(instruction => instruction.text)
  expect clerk.follow("{original}", instructions) == "{amendment.amended}"
  expect amendments.follow(original, amendment.actions()) == amendment.amended
  amendment.amended.clauses()[0].text
}

fn replaced(text: Str, replacements: [(Str, Str)]) -> Text {
  amended(text, replacements.map(((words, insert)) => Edit.replace("1", words, insert)))
}

test "a replacement at punctuation is spaced as in ordinary writing" {
  expect replaced("Dues are payable in May, except that students pay in June.", [
    (", except that", "unless"),
  ]) == "Dues are payable in May unless students pay in June."

  expect replaced("Checks are signed by the Chair and the Secretary.", [
    ("and", ", the Treasurer and"),
  ]) == "Checks are signed by the Chair, the Treasurer and the Secretary."

  expect replaced("Interest is 5% a year on each $100.", [("%", "percent"), ("$", "USD")])
    == "Interest is 5 percent a year on each USD 100."

  expect replaced("The Chair (or a deputy) signs.", [("(", ","), (")", ",")])
    == "The Chair, or a deputy, signs."

  expect replaced("Give notice (if any), and vote.", [(", and", "or")])
    == "Give notice (if any) or vote."

  expect replaced("The rate is 2 percent from 10:30.", [("2", ".5"), (":", ".")])
    == "The rate is .5 percent from 10.30."

  expect replaced("The Chair, the Secretary sign.", [("Chair", "President"), (",", "and")])
    == "The President and the Secretary sign."
}

test "every kind of replacement is spaced, but a rewritten text is as it was supplied" {
  text = "Dues are payable in May, except that students pay in June."
  replacements: List<Edit> = [
    :replace_nth("1", 1, ", except that", "unless"),
    :replace_all("1", ", except that", "unless"),
    :replace_throughout(", except that", "unless"),
  ]

  expect amended(text, [each(replacements)])
    == "Dues are payable in May unless students pay in June."

  supplied = each(
    "Dues are payable in Mayunless students pay in June.",
    "Dues are payable in May , except that students pay in June.",
    "Dues are payable in May,except that students pay in June.",
  )

  expect amended(text, [:rewrite("1", supplied)]) == supplied
}

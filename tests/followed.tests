// Amends a document, and checks that following the instructions gives the same result.

import amendments { Amendment, Clause, Edit, Outline, Style }
import ./answers { instructions_of }
import ./clerk

// Returns the amendment, once the clerk has got its outline from the English, and `follow` from the
// actions.
pub fn amendment_of(clauses: [Clause], edits: [Edit], style: Style = Style {}) -> Amendment {
  original = Outline(clauses, style)
  amendment = amendments.amend(original, edits)
  instructions = instructions_of(amendment)
  expect clerk.follow("{original}", instructions, style.noun.name) == "{amendment.amended}"
  expect amendments.follow(original, amendment.actions()) == amendment.amended
  amendment
}

// Returns what the edits make of section 1.
pub fn amended(text: Str, edits: [Edit]) -> Text {
  amendment_of([Clause("1", text)], edits).amended.clauses()[0].text
}

pub fn instructions_for(original: Outline, edits: [Edit]) -> List<Text> {
  instructions_of(amendment_of(original.clauses(), edits, original.style))
}

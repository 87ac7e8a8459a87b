// How one instruction names several parts, when it means just the opening words of some.

import amendments { Clause }
import ./followed { amendment_of }

// A section of kind A has “fee” throughout. One of kind B has a near match in its subsection.
fn section(number: Int, kind: Char) -> Clause {
  if kind == 'B' {
    return Clause("{number}", "Each fee is set.", [Clause("a", "All fees are paid.")])
  }

  Clause("{number}", "A fee is due.", [
    Clause("a", "The fee is low."),
    Clause("b", "No fee is high."),
  ])
}

// Returns where the one instruction says to look.
fn where_to_look(kinds: Str) -> Text {
  clauses = List.filled_by(kinds.size, n => section(n + 1, Char(kinds[n])))
  said = amendment_of(clauses, [:replace_throughout("fee", "charge")]).instructions
  expect said.size == 1
  said[0].text.trim_suffix(", strike “fee” each place it appears and insert “charge”.")
}

test where_to_look {
  "AB"   => "In section 1, and in the opening words of section 2"
  "BABA" => "In sections 2 and 4, and in the opening words of sections 1 and 3"
  "BB"   => "In the opening words of sections 1 and 2"
  "BBAB" => "In section 3, and in the opening words of sections 1, 2 and 4"
}

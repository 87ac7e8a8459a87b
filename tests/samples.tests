// The documents and edits that several tests start from.

import amendments { Clause, Edit, Outline }

// Sections from 1 up to `count`, the first few of which have these texts.
pub fn sections(count: Size, texts: [Text] = []) -> List<Clause> {
  List.filled_by(count, n => Clause("{n + 1}", texts.get(n) else "Text."))
}

pub const sequence = Edit.number_top_level("1")
pub const update = Edit.update_cross_references

// Adds a section after 1, and has the numbers and the citations follow.
pub const shift: List<Edit> = [:add(:after("1"), Clause("2", "Text.")), sequence, update]

// Adds enough words to a text that one change to it won't have its clause restated.
pub fn too_long_to_restate(text: Str) -> Text {
  "{text} So it was agreed by us all on the day shown below."
}

// Returns the first instruction for one edit to such a clause. No clerk follows it.
pub fn instruction_in_long_clause(text: Str, asked: Edit) -> Text {
  amendments.amend(Outline([Clause("1", too_long_to_restate(text))]), [asked]).instructions[0].text
}

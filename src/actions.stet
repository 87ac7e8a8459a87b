// What an instruction tells a person to do. Every citation and quotation is of the original.

import ./outline { Clause, Entry, Position }

// A clause includes its subclauses, and its opening words are its own text without them.
pub type Part = whole_document | clause(Text) | opening_words(Text)

// The part that has a clause's own text and nothing more.
internal fn own_text_of(entry: Entry) -> Part {
  if entry.children.is_empty() { :clause(entry.citation) } else { :opening_words(entry.citation) }
}

// Which appearances of a quotation are meant. The first is 1.
pub type Places = only(Part) | nth(Part, Int) | each_place(List<Part>)

// Striking mends the space that's left, and inserting adds the space that's needed.
pub type Effect = strike | replace(Text) | insert_after(Text) | insert_before(Text)

// Neighbors from `first` to `last`. Their new numbers are their own, with no punctuation around
// them, and count up by one from `new_first` to `new_last`.
pub data Run { first: Text, last: Text, new_first: Text, new_last: Text }

pub type Action =
  | reword(places: Places, quote: Text, effect: Effect)
  | restate(at: Text, text: Text)  // This leaves the clause's subclauses as they are.
  | insert(Position, List<Clause>)
  | strike(at: Text)
  | renumber(at: Text, number: Text)
  | renumber_run(Run)

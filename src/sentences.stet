// Puts actions into English.

import ./actions { Action, Effect, Part, Places, Run }
import ./outline { Clause, Id, Outline, Position, Style, root }
import ./revision { Revision }

// A new number is shown as it will be printed, and one like 4.2 depends on its parent's new number.
pub type Writer { original: read Outline, new_citations: List<Text> }

pub fn Writer.new(original: Outline, revision: Revision) -> Writer {
  Writer { original, new_citations: revision.new_citations(original) }
}

// Says how to read the instructions.
pub fn preamble(style: Style) -> Text {
  "The numbers of existing {style.noun.name}s, and the words quoted from them, "
    + "are as they stood before any of these changes."
}

// Whole clauses and restated texts follow the sentence, on indented lines of their own.
pub fn Writer.sentence(self, action: Action) -> Text {
  match action {
    :reword(places, quote, effect) => {
      "{@where_to_look(places)}, {what_to_do(effect, quoted(quote) + which_place(places))}."
    }
    :restate(at, text) => @restatement(at, text)
    :insert(position, clauses) => @insertion(position, clauses)
    :strike(at) => "Strike {@noun()} {at}."
    :renumber(at, number) => {
      id = @id(at)
      rest = if @is_number_repeated(id) { ", and its sub{@noun()}s to match" } else { "" }
      "Renumber {@noun()} {at} as {@new_label(id, number)}{rest}."
    }
    :renumber_run(run) => @renumbering(run)
  }
}

fn Writer.renumbering(self, run: Run) -> Text {
  (first, last) = (@id(run.first), @id(run.last))
  neighbors = @original.neighbors(first, last) else panic("a drafted run is of neighbors")
  is_repeated = neighbors.any(id => @is_number_repeated(id))
  rest = if is_repeated { ", and their sub{@noun()}s to match" } else { "" }
  new = "{@new_label(first, run.new_first)} through {@new_label(last, run.new_last)}"
  "Renumber {@noun()}s {run.first} through {run.last} as {new}{rest}."
}

fn Writer.new_label(self, id: Id, number: Str) -> Text {
  entry = @original.entries[id]
  @original.style.label(@new_citations[entry.parent], entry.depth, number)
}

// A subclause that's printed as 3.2 has its parent's number in its own.
fn Writer.is_number_repeated(self, id: Id) -> Bool {
  entry = @original.entries[id]
  not entry.children.is_empty() and entry.depth < @original.style.dotted_levels
}

fn Writer.noun(self) -> Str { @original.style.noun.name }

fn Writer.id(self, citation: Str) -> Id {
  @original.find(citation) else panic("a drafted action cites a clause of the original")
}

fn Writer.where_to_look(self, places: Places) -> Text {
  match places {
    :only(part) | :nth(part, _) => @in_parts([part])
    :each_place(parts) => @in_parts(parts)
  }
}

// The whole clauses come first, so that no reader takes “the opening words of” to cover them too.
fn Writer.in_parts(self, parts: [Part]) -> Text {
  if parts is [:whole_document] { return "Throughout the document" }

  var whole = List<Text>(), opening = List<Text>()
  for part in parts {
    match part {
      :whole_document => panic("the whole document isn't listed beside its own parts")
      :clause(at) => whole.push(at)
      :opening_words(at) => opening.push(at)
    }
  }

  if opening.is_empty() { return "In {@named(whole)}" }
  if whole.is_empty() { return "In the opening words of {@named(opening)}" }
  "In {@named(whole)}, and in the opening words of {@named(opening)}"
}

fn Writer.named(self, citations: [Text]) -> Text {
  last = citations.last() else panic("a drafted action names a part")
  if citations.size == 1 { return "{@noun()} {last}" }
  "{@noun()}s {citations[..citations.size - 1].join(", ")} and {last}"
}

fn which_place(places: Places) -> Text {
  match places {
    :only(_) => ""
    :nth(_, nth) => " the {ordinal(nth)} place it appears"
    :each_place(_) => " each place it appears"
  }
}

fn what_to_do(effect: Effect, target: Str) -> Text {
  match effect {
    :strike => "strike {target}"
    :replace(words) => "strike {target} and insert {quoted(words)}"
    :insert_after(words) => "insert {quoted(words)} after {target}"
    :insert_before(words) => "insert {quoted(words)} before {target}"
  }
}

// The marks around a quotation never appear inside it, so it's always plain where it ends.
fn quoted(words: Str) -> Text {
  if not words.contains("“") and not words.contains("”") { return "“{words}”" }

  var count = 1
  while words.contains("«".repeat(count)) or words.contains("»".repeat(count)) { count += 1 }
  "{"«".repeat(count)} {words} {"»".repeat(count)}"
}

const ordinal_words: List<Text> = [
  "first", "second", "third", "fourth", "fifth", "sixth", "seventh", "eighth", "ninth", "tenth",
]

fn ordinal(nth: Int) -> Text {
  if 1 <= nth <= ordinal_words.size { return ordinal_words[nth - 1] }
  "{nth}{ordinal_suffix(nth / 10 % 10, nth % 10)}"
}

table ordinal_suffix(tens: Int, units: Int) -> Str {
  1 | _ => "th"
  _ | 1 => "st"
  _ | 2 => "nd"
  _ | 3 => "rd"
  _ | _ => "th"
}

fn Writer.restatement(self, at: Str, text: Str) -> Text {
  entry = @original.entries[@id(at)]
  name = "{@noun()} {at}"
  if entry.children.is_empty() {
    if text.is_empty() {
      return "Strike all the words of {name}, and keep its number."
    }

    return "Restate {name} to read:\n  {text}"
  }

  if text.is_empty() { return "Strike the opening words of {name}." }
  if entry.text.is_empty() { return "Give {name} these opening words:\n  {text}" }
  "Restate the opening words of {name} to read:\n  {text}"
}

fn Writer.insertion(self, position: Position, clauses: [Clause]) -> Text {
  (lead, parent) = match position {
    :before(at) => @beside("Before", @id(at))
    :after(at) => @beside("After", @id(at))
    :end_of(at) => {
      what = if clauses.size == 1 { "a sub{@noun()}" } else { "sub{@noun()}s" }
      ("At the end of {@noun()} {at}, insert as {what}:", @id(at))
    }
    :end_of_document => ("At the end of the document, insert:", root)
  }

  var text = lead
  @add_lines(edit text, clauses, @new_citations[parent], @original.entries[parent].depth + 1, 1)
  text
}

// Naming the parent shows the level at which the new clauses go. Returns the parent too.
fn Writer.beside(self, side: Str, at: Id) -> (Text, Id) {
  entry = @original.entries[at]
  if entry.parent == root { return ("{side} {@noun()} {entry.label}, insert:", root) }

  parent = "{@noun()} {@original.entries[entry.parent].citation}"
  ("In {parent}, {side.lower_ascii()} sub{@noun()} {entry.label}, insert:", entry.parent)
}

fn Writer.add_lines(
  self,
  edit text: Text,
  clauses: [Clause],
  parent: Str,
  depth: Size,
  indent: Size,
) {
  style = @original.style
  for clause in clauses {
    label = style.label(parent, depth, clause.number)
    text.add("\n{outline.clause_line(indent, label, clause.text)}")
    citation = style.citation(parent, depth, clause.number)
    @add_lines(edit text, clause.children, citation, depth + 1, indent + 1)
  }
}

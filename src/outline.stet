// A numbered document, and how its clauses are cited and printed.

import unicode
import ./tidiness
import ./transcript { Transcript }

// The number is the clause's own, with no punctuation around it: "b" for section 3(b). If a clause
// has children, its text is the opening words that come before them.
pub data Clause { number: Text, text: Text, children: List<Clause> = [] }

pub fn Clause.new(number: Str, text: Str, take children: List<Clause> = []) -> Clause {
  Clause { number, text, children }
}

// A place for new clauses. `end_of` is after a clause's last subclause, and one level down.
pub type Position = before(Text) | after(Text) | end_of(Text) | end_of_document

// What the document calls its clauses.
pub type Noun = section | clause | article | rule | paragraph

// How many of the top levels are joined by dots: 1 gives 3(2)(a), and 2 gives 3.2(a).
pub type DottedLevels = Int where it >= 1

pub data Style { noun: Noun = :section, dotted_levels: DottedLevels = 1 }

// The depth of a top-level clause is 1.
internal fn Style.citation(self, parent: Str, depth: Size, number: Str) -> Text {
  if depth <= 1 { return number }
  if depth <= @dotted_levels { "{parent}.{number}" } else { "{parent}({number})" }
}

// What's printed in front of a clause's text.
internal fn Style.label(self, parent: Str, depth: Size, number: Str) -> Text {
  if depth <= @dotted_levels { @citation(parent, depth, number) } else { "({number})" }
}

// Each case holds the citation of the clause that's at fault.
pub type OutlineError = bad_number(Text) | untidy_text(Text) | duplicate_number(Text)

pub OutlineError is Shown {
  fn text(self) -> Text {
    match self {
      :bad_number(at) => "the number of “{at}” isn't letters and digits, joined by dots or hyphens"
      :untidy_text(at) => "the text of {at} isn't one line with single spaces between its words"
      :duplicate_number(at) => "two clauses are numbered {at}"
    }
  }
}

// A position in an outline's entries.
internal type Id = Size

// The first entry stands for the whole document, and has no number or text.
internal const root: Id = 0

// A clause and everything under it are the entries from its own id up to `end`.
internal data Entry {
  number: Text = "",
  citation: Text = "",
  label: Text = "",
  text: Text = "",
  transcript: Transcript = Transcript(""),
  depth: Size = 0,
  parent: Id = root,
  children: List<Id> = [],
  end: Id = 0,
}

// A document in which every clause has a citation of its own, and tidy text.
pub type Outline {
  pub readonly style: Style,
  internal readonly entries: List<Entry>,  // These are in reading order.
  ids: Map<Text, Id>,
}
  claim every citation, id in @ids { id < @entries.size and @entries[id].citation == citation }
  claim every entry in @entries { entry.transcript == Transcript(entry.text) }
  claim @entries.size >= 1 and @entries[root].depth == 0
  claim every id, entry in @entries {
    every child in entry.children {
      id < child < @entries.size and @entries[child].depth == entry.depth + 1
    }
  }
  // Each clause is listed once, by its parent, in reading order.
  claim every id in 1..@entries.size {
    @entries[id].parent < id and @entries[@entries[id].parent].children.has(id)
  }
  claim every id, entry in @entries {
    every i, child in entry.children {
      child < @entries.size
        and @entries[child].parent == id
        and (i == 0 or entry.children[i - 1] < child)
    }
  }

pub Outline is Equal

pub fn Outline.new(clauses: [Clause], style: Style = Style {}) -> Outline fails OutlineError {
  claim if succeeds {
    result.lines() == lines_of(clauses, 1) and result.style == style
  }

  claim if succeeds {
    every id in 0..result.entries.size { ends_after_subclauses(result.entries, id) }
  }

  var outline = Outline { style, entries: [Entry {}], ids: Map() }
  outline.add_children(root, clauses)
  outline
}

fn Outline.add_children(edit self, parent: Id, clauses: [Clause]) {
  proved require parent < @entries.size
  claim if succeeds {
    @lines() == (old self).lines() + lines_of(clauses, (old @entries)[parent].depth + 1)
  }

  claim @style == old @style and @entries.size >= (old @entries).size
  claim every id, entry in old @entries { @entries[id].depth == entry.depth }

  claim every id, entry in old @entries { id == parent or @entries[id].end == entry.end }
  claim if succeeds {
    @entries[parent].end == @entries.size and every id in (old @entries).size..@entries.size {
      @entries[id].depth > @entries[parent].depth and ends_after_subclauses(@entries, id)
    }
  }

  depth = @entries[parent].depth + 1
  for i, clause in clauses {
    invariant @lines() == (old self).lines() + lines_of(clauses[..i], depth)
    invariant every id, entry in old @entries { @entries[id].depth == entry.depth }
    invariant every id, entry in old @entries { @entries[id].end == entry.end }
    invariant every id in (old @entries).size..@entries.size {
      @entries[id].depth >= depth and ends_after_subclauses(@entries, id)
    }

    citation = @style.citation(@entries[parent].citation, depth, clause.number)
    if not is_number(clause.number) { fail OutlineError.bad_number(citation) }
    if not tidiness.is_tidy(clause.text) { fail OutlineError.untidy_text(citation) }
    if @ids.has(citation) { fail OutlineError.duplicate_number(citation) }

    id = @entries.size
    label = @style.label(@entries[parent].citation, depth, clause.number)
    @ids[citation] = id
    @entries[parent].children.push(id)
    @entries.push(Entry {
      number: clause.number,
      citation,
      label,
      text: clause.text,
      transcript: Transcript(clause.text),
      depth,
      parent,
    })

    @add_children(id, clause.children)
  }

  @entries[parent].end = @entries.size
}

// A space, a comma or a parenthesis in a number would make a citation read as some other one. So
// could a raised digit, since “4²” may be section 4 and a footnote. That's why this only takes
// Unicode's own digits, and not all those of `characters.is_digit`.
internal fn is_number(number: Str) -> Bool {
  number.split_in(ascii_set(".-")).all(run => {
    not run.is_empty() and run.char_list().all(c => unicode.is_letter(c) or unicode.is_digit(c))
  })
}

internal fn Outline.find(self, citation: Str) -> Id? { try @ids.get(citation) }

// The clauses from one to another, or none unless the second is further down the same list.
internal fn Outline.neighbors(self, first: Id, last: Id) -> List<Id>? {
  parent = @entries[first].parent
  if first >= last or @entries[last].parent != parent { return none }

  list = @entries[parent].children
  copy list[list.partition_point(id => id < first)..list.partition_point(id => id <= last)]
}

pub fn Outline.clauses(self) -> List<Clause> { @clauses_under(root) }

// allow(may-not-terminate): each call goes one level down the outline.
fn Outline.clauses_under(self, parent: Id) -> List<Clause> {
  @entries[parent].children.map(id => {
    Clause(@entries[id].number, @entries[id].text, @clauses_under(id))
  })
}

// An outline prints with a line for each clause, indented by its depth.
pub Outline is Shown {
  fn text(self) -> Text {
    @entries[1..].map(entry => clause_line(entry.depth - 1, entry.label, entry.text)).join("\n")
  }
}

internal fn clause_line(indent: Size, label: Str, text: Str) -> Text {
  margin = "  ".repeat(indent)
  if text.is_empty() { "{margin}{label}" } else { "{margin}{label}  {text}" }
}

// Claims speak of a document as its lines, in reading order.
internal spec data Line { depth: Int, number: List<u8>, text: List<u8> }

internal spec fn Outline.lines(self) -> [Line] {
  @entries[1..].map(entry => Line { depth: entry.depth, number: entry.number, text: entry.text })
}

internal spec fn lines_of(clauses: [Clause], depth: Int) -> [Line] {
  clauses.flat_map(clause => {
    [Line { depth, number: clause.number, text: clause.text }]
      + lines_of(clause.children, depth + 1)
  })
}

// Whether an entry is the other one, or a subclause of it at any depth.
internal spec fn Outline.is_under(self, id: Int, outer: Int) -> Bool {
  decreases max(id, 0)

  entry = @entries.get(id) else return false
  id == outer or (entry.parent < id and @is_under(entry.parent, outer))
}

// An entry takes in the deeper ones that follow it, up to the first that isn't deeper.
spec fn ends_after_subclauses(entries: [Entry], id: Int) -> Bool {
  entry = entries.get(id) else return false
  id < entry.end <= entries.size
    and (every inner in id + 1..entry.end { entries[inner].depth > entry.depth })
    and (entry.end == entries.size or entries[entry.end].depth <= entry.depth)
}

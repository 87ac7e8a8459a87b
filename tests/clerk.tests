// A clerk who has only the printed outline and the English of the instructions, and who uses none
// of the package's code. The clerk finds a phrase wherever its letters appear, whatever the
// capitals, and objects to anything doubtful.

import scan
import ./numerals
import ./typist { Piece }

pub data Objection { reason: Text }

fn insist(holds: Bool, reason: Str) {
  if not holds { fail Objection { reason } }
}

data Mark { start: Size, end: Size, insert: Text }

// A line of the original, and what has been penciled in. `above` holds new clauses that go in front
// of it, along with their depth.
data Row {
  citation: Text,
  depth: Size,
  label: Text,
  text: Text,
  marks: List<Mark> = [],
  is_struck: Bool = false,
  is_renumbered: Bool = false,
  restated: Text? = none,
  above: List<(Size, List<Text>)> = [],
}

// The last row is a blank one, below the document. `reached` is how far down the clerk has worked,
// as a row and an offset. New clauses come at offset -2, and a clause's own number at -1.
type Paper { noun: Text, rows: List<Row>, reached: (Int, Int) = (0, -2) }

// A label such as "3.2" is a whole citation, and one such as "(a)" goes after its parent's.
fn is_whole_citation(label: Str) -> Bool { not label.starts_with("(") }

fn cite(parent: Str, label: Str) -> Text {
  if is_whole_citation(label) { label } else { "{parent}{label}" }
}

// Returns the amended outline, as it would be printed. `noun` is what it calls its clauses.
pub fn follow(printed: Str, instructions: [Text], noun: Str = "section") -> Text {
  var paper = Paper { noun, rows: [] }, path = List<Text>()
  for line in printed.lines() {
    depth = (line.size - line.trim_start().size) / 2
    (label, text) = line.trim_start().cut_text("  ")
    path.truncate(depth)
    path.push(cite(path.last() else "", label))
    paper.rows.push(Row { citation: path[depth], depth, label, text: text else "" })
  }

  paper.rows.push(Row { citation: "", depth: 0, label: "", text: "", is_struck: true })
  for instruction in instructions { paper.obey(instruction) }
  paper.rows.flat_map(row => fair_copy(row)).join("\n")
}

fn Paper.row(self, citation: Str) -> Size {
  @rows.find_where(row => row.citation == citation) else fail Objection { reason: "no {citation}" }
}

fn Paper.end_of(self, at: Size) -> Size {
  var end = at + 1
  while @rows[end].depth > @rows[at].depth { end += 1 }
  end
}

fn Paper.reach(edit self, at: Int, offset: Int) {
  insist((at, offset) >= @reached, "out of order")
  @reached = (at, offset)
}

fn Paper.obey(edit self, instruction: Str) {
  lines = instruction.lines()
  block = lines[1..].map(line => "{line[2..]}")

  // The document's own noun is read as §, and no other is understood.
  words = lines[0].words().map(word => word.trim_chars(ascii_set(".,:")).replace(@noun, "§"))
  match words.map(word => word[..]) {
    ["Strike", "§", citation] => {
      at = @row(citation)
      @reach(at, -1)
      for edit row in @rows[at..@end_of(at)] {
        insist(row.marks.is_empty(), "struck after being marked")
        row.is_struck = true
      }
    }
    ["Renumber", "§", citation, "as", label] => @renumber(citation, label, false)
    ["Renumber", "§", citation, "as", label, "and", "its", "sub§s", "to", "match"] => {
      @renumber(citation, label, true)
    }
    ["Renumber", "§s", first, "through", last, "as", from, "through", to] => {
      @renumber_run(first, last, labels_through(from, to), false)
    }
    [
      "Renumber",
      "§s",
      first,
      "through",
      last,
      "as",
      from,
      "through",
      to,
      "and",
      "their",
      "sub§s",
      "to",
      "match",
    ] => {
      @renumber_run(first, last, labels_through(from, to), true)
    }
    ["Restate", "§", citation, "to", "read"] => @restate(citation, false, block[0])
    ["Strike", "all", "the", "words", "of", "§", citation, ..] => @restate(citation, false, "")
    ["Strike", "the", "opening", "words", "of", "§", citation] => @restate(citation, true, "")
    ["Restate", "the", "opening", "words", "of", "§", citation, "to", "read"]
      | ["Give", "§", citation, "these", "opening", "words"] => @restate(citation, true, block[0])
    ["Before" | "After", "§", citation, "insert"] => @insert_beside(words[0], citation, block)
    ["In", "§", parent, side, "sub§", label, "insert"] => {
      (outer, inner) = (@row(parent), @row(cite(parent, label)))
      is_child = outer < inner < @end_of(outer) and @rows[inner].depth == @rows[outer].depth + 1
      insist(is_child, "{label} isn't directly under {parent}")
      @insert_beside(side, cite(parent, label), block)
    }
    ["At", "the", "end", "of", "§", citation, "insert", "as", "a", "sub§"]
        | ["At", "the", "end", "of", "§", citation, "insert", "as", "sub§s"] => {
      at = @row(citation)
      @insert(@end_of(at), @rows[at].depth + 1, block)
    }
    ["At", "the", "end", "of", "the", "document", "insert"] => @insert(@rows.size - 1, 0, block)
    else => @reword(instruction)
  }
}

fn Paper.renumber(edit self, citation: Str, label: Str, with_subclauses: Bool) {
  @relabel([@row(citation)], [label], with_subclauses)
}

// The clerk only changes the 3 in a subclause's "3.2" when told to.
fn Paper.relabel(edit self, rows: [Size], labels: [Text], with_subclauses: Bool) {
  @reach(rows[0], -1)
  var is_repeated = false
  for n, at in rows {
    insist(not @rows[at].is_renumbered and not @rows[at].is_struck, "renumbered and also changed")
    @rows[at].is_renumbered = true
    @rows[at].label = labels[n]
    old_size = @rows[at].citation.size
    for edit row in @rows[at + 1..@end_of(at)] {
      if with_subclauses and is_whole_citation(row.label) {
        row.label = "{labels[n]}{row.citation[old_size..]}"
        is_repeated = true
      }
    }
  }

  insist(is_repeated == with_subclauses, "no subclause repeats that number")
}

// `readings` has each way to count out the new labels, and just one has to fit the clauses.
fn Paper.renumber_run(
  edit self,
  first: Str,
  last: Str,
  readings: [List<Text>],
  with_subclauses: Bool,
) {
  (top, bottom) = (@row(first), @row(last))
  rows = List<Size>
    .filled_by(bottom + 1, at => at)
    .filter(at => { at >= top and @rows[at].depth <= @rows[top].depth })

  insist(labels_through(first, last).has(rows.map(at => @rows[at].citation)), "not a run")
  fitting = readings.filter(labels => labels.size == rows.size)
  insist(fitting.size == 1, "unclear how to count")
  @relabel(rows, fitting[0], with_subclauses)
}

// Each way to count from one label or citation to another, such as from "3.2" to "3.5".
fn labels_through(first: Str, last: Str) -> List<List<Text>> {
  stem = first[..(first.bytes.find_last_where(c => c is '(' | '.') else -1) + 1]
  close = if first.ends_with(")") { ")" } else { "" }
  numerals.ways_to_count(first[stem.size..first.size - close.size]).filter_map(numbers => {
    labels = numbers.map(number => "{stem}{number}{close}")
    labels[..(try labels.find(last)) + 1].list()
  })
}

fn Paper.restate(edit self, citation: Str, has_subsections: Bool, text: Str) {
  at = @row(citation)
  @reach(at, 0)
  insist(has_subsections == (@end_of(at) > at + 1), "unclear whether the subsections stay")
  insist(@rows[at].marks.is_empty() and not @rows[at].is_struck, "restated and also changed")
  @rows[at].restated = text
}

fn Paper.insert_beside(edit self, side: Str, citation: Str, block: [Text]) {
  at = @row(citation)
  @insert(if side.lower_ascii() == "before" { at } else { @end_of(at) }, @rows[at].depth, block)
}

fn Paper.insert(edit self, above: Size, depth: Size, block: [Text]) {
  @reach(above, -2)
  insist(@rows[above].above.all(((other, _)) => other > depth), "two insertions in one gap")
  @rows[above].above.push((depth, copy block))
}

// Reads the parts that an instruction names, and returns their rows in order. “The opening words
// of” covers every citation after it, so whole clauses have to come first.
fn Paper.read_parts(self, edit input: scan.Scanner) -> List<Size> {
  if input.eat("Throughout the document, ") { return List.filled_by(@rows.size - 1, at => at) }
  if input.eat("In the opening words of ") { return @read_citations(edit input) }

  insist(input.eat("In "), "unknown opening")
  var rows = List<Size>()
  for at in @read_citations(edit input) {
    for row in at..@end_of(at) { rows.push(row) }
  }

  if input.eat("and in the opening words of ") { rows.append(@read_citations(edit input)) }
  rows.sorted()
}

// Reads a noun, its citations and the comma after them. Nothing else may stand in the list, since
// it would be unclear how many of them it covers.
fn Paper.read_citations(self, edit input: scan.Scanner) -> List<Size> {
  is_plural = input.eat("{@noun}s ")
  insist(is_plural or input.eat("{@noun} "), "unknown noun")
  var rows = List<Size>(), is_last = not is_plural
  loop {
    rows.push(@row(input.eat_until_one_of(ascii_set(", "))))
    if is_last { break }

    is_last = input.eat(" and ")
    insist(is_last or input.eat(", "), "unclear list")
  }

  insist(input.eat(", ") and rows.is_sorted(), "unclear list")
  rows
}

fn read_quote(edit input: scan.Scanner) -> Text {
  close = if input.eat("“") { "”" } else if input.eat("« ") { " »" } else { "no quotation" }
  quote = input.eat_until_text(close)
  insist(input.eat(close) and quote == quote.trim() and not quote.is_empty(), "bad quotation")
  quote
}

// Returns the row and offset of each appearance that's meant.
fn Paper.read_places(
  self,
  edit input: scan.Scanner,
  rows: [Size],
  quote: Str,
) -> List<(Size, Size)> {
  var places = List<(Size, Size)>()
  for at in rows {
    row = @rows[at]
    is_gone = row.is_struck or row.restated is not none
    for start in 0..row.text.size {
      here = row.text.bytes[start..].first_items(quote.size)
      if here.equals_no_case_ascii(quote) {
        insist(here == quote.bytes and not is_gone, "an appearance that isn't changed")
        places.push((at, start))
      }
    }
  }

  insist(not places.is_empty(), "“{quote}” isn't there")
  if input.eat(" each place it appears") { return places }
  if not input.eat(" the ") {
    insist(places.size == 1, "“{quote}” is there more than once")
    return places
  }

  word = input.eat_until(' ')
  names = "first second third fourth fifth sixth seventh eighth ninth tenth".words().list()
  index = names.find(word) else (word[..word.size - 2].to_int() else 0) - 1
  insist(input.eat(" place it appears") and 0 <= index < places.size, "no {word} place")
  [places[index]]
}

fn Paper.reword(edit self, instruction: Str) {
  var input = scan.new(instruction)
  rows = @read_parts(edit input)
  var quote = "", insert = "", places = List<(Size, Size)>()
  if input.eat("strike ") {
    quote = read_quote(edit input)
    places = @read_places(edit input, rows, quote)
    if input.eat(" and insert ") { insert = read_quote(edit input) }
  } else {
    insist(input.eat("insert "), "unknown verb")
    added = read_quote(edit input)
    is_before = input.eat(" before ")
    insist(is_before or input.eat(" after "), "unknown side")
    quote = read_quote(edit input)
    places = @read_places(edit input, rows, quote)
    insert = if is_before { joined(added, quote) } else { joined(quote, added) }
  }

  insist(input.eat(".") and input.is_at_end(), "unknown ending")
  @reach(places[0].0, places[0].1)
  for (at, start) in places {
    (text, end) = (@rows[at].text[..], start + quote.size)
    new = if insert.is_empty() {
      strike_mark(text, start, end)
    } else {
      replacement_mark(text, start, end, insert)
    }

    insist(
      @rows[at].marks.all(mark => mark.end <= new.start or new.end <= mark.start),
      "marked twice",
    )
    @rows[at].marks.push(new)
  }
}

// A straight quotation mark opens or closes according to what's on its far side.
fn ends_with_opener(text: Str) -> Bool {
  match text.char_list().reversed() {
    ['(' | '[' | '“' | '‘', ..] | ['"' | '\''] => true
    ['"' | '\'', far, ..] => far is ' ' | '(' | '[' | '“' | '‘' | '—' | '–'
    else => false
  }
}

fn begins_with_closer(text: Str) -> Bool {
  match text.char_list() {
    ['’', ..] | ['"' | '\''] | ['\'', 's'] => true
    ['\'', 's', next, ..] => not typist.is_letter_or_digit(next)
    ['"' | '\'', far, ..] => far is ' ' | '—' | '–' or typist.begins_with_closing_mark(text[1..])
    else => typist.begins_with_closing_mark(text)
  }
}

fn is_dash(char: Char?) -> Bool { char is some('—' | '–') }

// Whether ordinary writing has no space between two pieces. A dash that's tight on one side is
// tight on both.
fn is_tight(left: Str, right: Str) -> Bool {
  (back, ahead) = (left.char_list().reversed(), right.char_list())
  ends_with_opener(left)
    or begins_with_closer(right)
    or (is_dash(back.get(0)) and back.get(1) != ' ')
    or (is_dash(ahead.get(0)) and ahead.get(1) != ' ')
}

fn joined(left: Str, right: Str) -> Text {
  if is_tight(left, right) { "{left}{right}" } else { "{left} {right}" }
}

// A strike takes a space with it only if that space would be out of place. It would be beside a
// dash that touched the struck words.
fn strike_mark(text: Str, start: Size, end: Size) -> Mark {
  (left, right) = (text[..start], text[end..])
  if left.ends_with(" ")
      and (right.is_empty() or begins_with_closer(right) or is_dash(right.char_list().first())) {
    return Mark { start: start - 1, end, insert: "" }
  }

  is_spare = right.starts_with(" ")
    and (left.is_empty()
      or left.ends_with(" ")
      or ends_with_opener(left)
      or is_dash(left.char_list().last()))
  Mark { start, end: if is_spare { end + 1 } else { end }, insert: "" }
}

// One reader copies new words in just as they are, and another mends the spacing around them.
fn replacement_mark(text: Str, start: Size, end: Size, insert: Str) -> Mark {
  (left, right) = (text[..start], text[end..])
  mended = typist.typed([
    Piece { is_spaced: false, words: left.trim_end() },
    Piece { is_spaced: left.ends_with(" "), words: text[start..end], new: insert },
    Piece { is_spaced: right.starts_with(" "), words: right.trim_start() },
  ])

  // The second might also take out a space beside a mark that has come to stand at either end.
  (was, now) = (text[start..end].char_list(), insert.char_list())
  has_stray_space = (left.ends_with(" ")
      and now.first() != was.first()
      and is_tight("word", insert))
    or (right.starts_with(" ") and now.last() != was.last() and is_tight(insert, "word"))

  insist(
    mended == "{left}{insert}{right}" and not has_stray_space,
    "unclear how to space “{insert}”",
  )
  Mark { start, end, insert }
}

fn fair_copy(row: Row) -> List<Text> {
  var lines = row.above.flat_map(((depth, block)) => block.map(line => "  ".repeat(depth) + line))
  if row.is_struck { return lines }

  var text = row.restated else row.text
  for mark in reverse row.marks.sorted_by(mark => mark.start) {
    text = "{text[..mark.start]}{mark.insert}{text[mark.end..]}"
  }

  lines.push("{"  ".repeat(row.depth)}{row.label}  {text}".trim_end())
  lines
}

const sample = "1  Pay the fee:\n  (a)  a late fee, or\n  (b)  fees."

expect follow(sample, [
  "In the opening words of section 1, insert “annual” before “fee”.",
  "In section 1(a), strike “late”.",
  "In section 1, after subsection (b), insert:\n  (c)  dues.",
]) == "1  Pay the annual fee:\n  (a)  a fee, or\n  (b)  fees.\n  (c)  dues."

test "the clerk renumbers dotted subclauses only when told to" {
  contract = "3\n  3.2\n    3.2.1\n      (a)"
  expect follow(contract, ["Renumber clause 3.2 as 3.4."], "clause")
    == "3\n  3.4\n    3.2.1\n      (a)"

  expect follow(contract, ["Renumber clause 3.2 as 3.4, and its subclauses to match."], "clause")
    == "3\n  3.4\n    3.4.1\n      (a)"
}

test "the clerk objects to doubtful instructions" {
  doubtful: List<List<Text>> = [
    ["In section 1, strike “fee”."],
    ["In section 1(a), strike “late”.", "In section 1(a), strike “a late”."],
    ["Strike section 1(b).", "Strike section 1(a)."],
    ["Throughout the document, strike “fee” each place it appears.", "Strike section 1(a)."],
    ["Restate section 1 to read:\n  Pay."],
    ["In section 1(a), strike “, or” and insert “and”."],
    ["Strike clause 1(a)."],
    ["In sections 1(a) and 1(b) (opening words only), strike “fee” each place it appears."],
    ["In sections 1(a), strike “late”."],
    ["In clauses 1(a) and 1(b), strike “fee” each place it appears."],
    ["Renumber section 1 as 2, and its subsections to match."],
    ["Renumber sections 1(a) through 1(b) as (i) through (iii)."],
    ["Renumber sections 1 through 1(b) as 2 through 4."],
    ["Renumber sections 1(a) through 1(b) as (b) through (c).", "Renumber section 1(b) as (d)."],
  ]

  for instructions in doubtful { expect follow(sample, instructions) fails Objection { .. } }
}

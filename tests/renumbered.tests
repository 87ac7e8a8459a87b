// Makes up documents full of cross-references, and edits that move their clauses. Citations are
// made as lists of numbers and never read from text, so this shares nothing with the package's
// reader.

import amendments { Clause, Doubt, DoubtfulReference, Edit, Noun, Outline, Style }
import random { Rng }
import ./chance { one_in, pick }
import ./followed
import ./numerals

// A clause's number, after those of the clauses above it.
type Path = List<Text>

// A clause in reading order. One that's added has no `was`, and one that's removed has no `now`.
data Row { depth: Size, was: Path?, now: Path?, text: Text = "", new_text: Text = "" }

type Author {
  rng: Rng,
  style: Style,
  rows: List<Row> = [],
  edits: List<Edit> = [],
  listed: List<DoubtfulReference> = [],
}

fn in_parentheses(parts: [Text]) -> Text { parts.map(part => "({part})").join("") }

fn Author.written(self, path: [Text]) -> Text {
  dotted = path.first_items(@style.dotted_levels)
  dotted.join(".") + in_parentheses(path[dotted.size..])
}

fn counted_from(first: Str) -> List<Text> { numerals.ways_to_count(first).last() else [] }

// Makes up a list of clauses and the edits to it. `now` is none if its parent is removed.
fn Author.add_list(edit self, was: Path, now: Path?) {
  (depth, parent) = (was.size, @written(was))
  count = if depth == 0 {
    2 + @rng.below(6)
  } else if depth < 3 and one_in(edit @rng, 2) {
    @rng.below(5)
  } else {
    0
  }

  old_numbers = counted_from(pick(edit @rng, ["1", "1", "a", "i", "I"]))[..count].list()

  // A list is numbered in sequence, or by hand from further on, or it's left alone.
  (in_sequence, by_hand) = (now is not none and not one_in(edit @rng, 3), one_in(edit @rng, 2))
  first = if in_sequence { pick(edit @rng, ["1", "1", "08", "a", "A", "i", "I"]) } else { "20" }
  if in_sequence {
    @edits.push(
      if depth == 0 { :number_top_level(first) } else { :number_subclauses(parent, first) }
    )
  }

  var unused = counted_from(first)
  for old_number in old_numbers {
    path = was + [old_number]
    at = @written(path)
    if now is some(above) and one_in(edit @rng, 8) {
      @add_clause(:before(at), above, unused.remove(0), in_sequence)
    }

    var new_path: Path? = none
    if now is some(above) {
      if one_in(edit @rng, 8) {
        @edits.push(:remove(at))
      } else {
        number = if in_sequence or by_hand { unused.remove(0) } else { old_number }
        if by_hand and not in_sequence { @edits.push(:renumber(at, number)) }
        new_path = above + [number]
      }
    }

    @rows.push(Row { depth, was: path, now: new_path })
    @add_list(path, new_path)
    if now is some(above) and one_in(edit @rng, 8) {
      @add_clause(:after(at), above, unused.remove(0), in_sequence)
    }
  }

  if now is some(above) and one_in(edit @rng, 8) {
    @add_clause(
      if depth == 0 { :end_of_document } else { :end_of(parent) },
      above,
      unused.remove(0),
      in_sequence,
    )
  }
}

fn Author.add_clause(
  edit self,
  position: amendments.Position,
  above: Path,
  number: Str,
  in_sequence: Bool,
) {
  text = "See § 2."
  children: List<Clause> = if one_in(edit @rng, 3) { [Clause("a", text)] } else { [] }
  @edits.push(:add(position, Clause(if in_sequence { "1" } else { number }, text, children)))
  path = above + [number]
  @rows.push(Row { depth: above.size, was: none, now: path, new_text: text })
  if not children.is_empty() {
    @rows.push(Row { depth: path.size, was: none, now: path + ["a"], new_text: text })
  }
}

// A whole path, or just the last parts of one.
data Cited { parts: Path, is_short: Bool }

fn Author.typed(self, cited: Cited) -> Text {
  if cited.is_short { in_parentheses(cited.parts) } else { @written(cited.parts) }
}

// Most citations are of a clause that's close to the given row.
fn Author.cited_near(edit self, row: Size) -> Cited {
  at = if one_in(edit @rng, 3) { @rng.below(@rows.size) } else { row + @rng.below(7) - 3 }
  parts = @rows.get(at)?.was else ["77"]
  short_size = 1 + @rng.below(3)
  if parts.size - short_size < @style.dotted_levels { return Cited { parts, is_short: false } }
  Cited { parts: parts.last_items(short_size).list(), is_short: true }
}

// The row that each of a cross-reference's citations names. `paths` has those of all the rows.
fn Author.named(self, paths: [Path?], here: Path, citations: [Cited]) -> List<Size?> {
  var named = List<Size?>(), previous: Cited? = none
  for cited in citations {
    var whole = cited
    if cited.is_short and previous is some(earlier) {
      is_part = earlier.is_short or earlier.parts.size > @style.dotted_levels
      stem: Path = if is_part {
        earlier.parts[..earlier.parts.size - 1].list()
      } else {
        ["?", "?", "?"]
      }

      whole = Cited { parts: stem + cited.parts, is_short: earlier.is_short }
    }

    if whole.is_short {
      for size in reverse @style.dotted_levels..here.size + 1 {
        path = here[..size].list() + whole.parts
        if not paths.has(path) { continue }
        whole = Cited { parts: path, is_short: false }
        break
      }
    }

    named.push(if whole.is_short { none } else { paths.find(whole.parts) })
    previous = whole
  }

  named
}

fn Author.is_range_changed(self, one: Size, other: Size) -> Bool {
  one != other and @rows[min(one, other) + 1..max(one, other)].any(row => {
    (row.was is none or row.now is none)
      and (row.depth == @rows[one].depth or row.depth == @rows[other].depth)
  })
}

// What comes between the citations of a cross-reference.
const shapes: List<List<Text>> = [
  [],
  [],
  [],
  [" through "],
  [" and "],
  [" or "],
  [", ", " and "],
  [", ", ", ", ", or "],
  [" through ", " and "],
  [", ", " through ", ", and ", " through "],
]

// Ways for a list to go on that a person reads, and the package doesn't.
const unread: List<Text> = [", 2, 3", " & 2", " – 3", " and/or 2", " (Dues) and 2", "; 3"]

// A cross-reference. Each citation is followed by its joint, and the last by the `tail`.
data Reference {
  lead: Text,
  is_plural: Bool,
  citations: List<Cited>,
  joints: List<Text>,
  tail: Text,
}

fn Reference.is_elsewhere(self) -> Bool { @tail == " of the Act" }

fn Author.made_up_reference(edit self, row: Size) -> Reference {
  noun = @style.noun.name

  // One cross-reference comes up again and again, so that there are changes to combine.
  is_usual = one_in(edit @rng, 6)
  leads: List<Text> = ["{noun} ", "§", "§ ", "§§ ", "Sub{noun} ", "{noun.upper_ascii()}S "]
  lead = if is_usual { leads[0] } else { pick(edit @rng, leads) }
  is_plural = lead == "§§ " or lead.ends_with("S ")
  joints = shapes[if is_usual { 0 } else { @rng.below(shapes.size) }].map(joint => {
    if joint == " through " and is_plural { pick(edit @rng, [joint, " to "]) } else { joint }
  })

  amount = if is_plural { " to us" } else { " to 2 dollars" }
  tail = if is_plural and one_in(edit @rng, 4) {
    pick(edit @rng, unread)
  } else {
    pick(edit @rng, [
      "",
      "",
      "",
      ", 2 times",
      amount,
      " of the Act",
      " of this {noun}",
      " of these",
    ])
  }

  usual = Cited { parts: @rows.filter_map(each => each.was).last() else [], is_short: false }
  citations = List.filled_by(joints.size + 1, _ => if is_usual { usual } else { @cited_near(row) })
  Reference { lead, is_plural, citations, joints, tail }
}

fn Author.text_of(self, reference: Reference) -> Text {
  var text = reference.lead
  for i, cited in reference.citations {
    text.add(@typed(cited) + (reference.joints.get(i) else reference.tail))
  }

  text
}

// The rows that a row's cross-reference names in the original.
fn Author.targets_of(self, row: Size, reference: Reference) -> List<Size?> {
  @named(@rows.map(each => each.was), @rows[row].was else [], reference.citations)
}

fn Author.reason_to_stay(self, reference: Reference, target: Size?) -> Doubt? {
  if reference.is_elsewhere() { return :another_document }
  if reference.is_plural and reference.citations.size == 1 { return :partly_read }
  at = target else return :no_such_clause
  if @rows[at].now is none { :removed } else { none }
}

// What a row's cross-reference should become.
fn Author.updated(self, row: Size, reference: Reference) -> Reference {
  var citations = copy reference.citations
  for i, target in @targets_of(row, reference) {
    if @reason_to_stay(reference, target) is none
        and target is some(at)
        and @rows[at].now is some(path) {
      citations[i].parts = path.last_items(citations[i].parts.size).list()
    }
  }

  Reference { ..reference, citations }
}

// What should be listed for a row's cross-reference.
fn Author.entries_for(self, row: Size, reference: Reference) -> List<DoubtfulReference> {
  citation = @written(@rows[row].was else [])
  targets = @targets_of(row, reference)
  new_targets =
    @named(@rows.map(each => each.now), @rows[row].now else [], @updated(row, reference).citations)

  var entries = List<DoubtfulReference>()
  for i, cited in reference.citations {
    words = @typed(cited)

    // Whatever the other rules say, a citation that has come to name another clause is listed.
    doubt: Doubt? = @reason_to_stay(reference, targets[i])
      else if new_targets[i] != targets[i] { :loses_its_clause } else { none }
    if doubt is some(reason) { entries.push(DoubtfulReference { citation, words, reason }) }

    if reference.joints.get(i) is some(joint)
        and joint is " through " | " to "
        and not reference.is_elsewhere()
        and targets[i] is some(one)
        and targets[i + 1] is some(other)
        and @is_range_changed(one, other) {
      range = "{words}{joint}{@typed(reference.citations[i + 1])}"
      entries.push(DoubtfulReference { citation, words: range, reason: :range_changed })
    }
  }

  entries
}

// Each sentence begins with a word that's nowhere else, so that an edit can point to it.
fn Author.write_text(edit self, row: Size) {
  at = @written(@rows[row].was else return)
  is_rewritten = one_in(edit @rng, 12)
  is_passed_over = is_rewritten or @rows[row].now is none
  var sentences = List<Text>(), new_sentences = List<Text>()
  for n in 0..@rng.below(3) {
    reference = @made_up_reference(row)
    text = @text_of(reference)
    (word, rest) = (
      "Note{row}n{n}x",
      pick(edit @rng, [".", "; all 3 of us have to sign our names to it each year."]),
    )
    sentences.push("{word} {text}{rest}")
    if is_passed_over { continue }

    if one_in(edit @rng, 10) {
      @edits.push(:replace(at, "{word} {text}", "See § 1"))
      new_sentences.push("See § 1{rest}")
      continue
    }

    new_word = if one_in(edit @rng, 5) { pick(edit @rng, ["", "Take good note of"]) } else { word }
    if new_word != word { @edits.push(:replace(at, word, new_word)) }
    new_sentences.push("{new_word} {@text_of(@updated(row, reference))}{rest}".trim())
    @listed.append(@entries_for(row, reference))
  }

  text = sentences.join(" ")
  if is_rewritten and @rows[row].now is not none { @edits.push(:rewrite(at, text)) }
  @rows[row].text = text
  @rows[row].new_text = if is_rewritten { text } else { new_sentences.join(" ") }
}

// Nests paths and their texts, which are in reading order.
fn clauses_of(lines: [(Path, Text)], parent: Path) -> List<Clause> {
  lines
    .filter(((path, _)) => path[..path.size - 1] == parent[..])
    .map(((path, text)) => { Clause(path[parent.size], text, clauses_of(lines, path)) })
}

// Returns the instructions and the reasons on the list, once all is as the author intended.
fn checked_outcome(seed: i128) -> Text {
  var rng = random.new(seed)
  style = Style {
    noun: Noun.all[rng.below(Noun.all.size)],
    dotted_levels: [1, 1, 1, 2, 3][rng.below(5)],
  }

  var author = Author { rng, style, edits: [:update_cross_references] }
  author.add_list([], Path())
  for row in 0..author.rows.size { author.write_text(row) }
  author.rng.shuffle(edit author.edits)

  original = clauses_of(author.rows.filter_map(row => (try row.was, row.text)), [])
  intended = clauses_of(author.rows.filter_map(row => (try row.now, row.new_text)), [])
  amendment = followed.amendment_of(original, author.edits, style)
  expect "{amendment.amended}" == "{Outline(intended, style)}"
  expect amendment.doubtful_references == author.listed
  "{amendment} {author.listed.map(entry => entry.reason.name)}"
}

test "lists are in sequence, and each citation follows its clause or is listed" (seed: u64) {
  _ = checked_outcome(seed)
}

test "the made-up jobs call for each kind of run, and each reason for listing" {
  outcomes = List.filled_by(600, seed => checked_outcome(seed))
  kinds = Doubt.all.map(reason => "{reason.name}")
    + ["Renumber rules ", ") through (", "and their sub", "each place it appears"]

  expect kinds.filter(kind => outcomes.count(outcome => outcome.contains(kind)) < 3) == []
}

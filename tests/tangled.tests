// Makes up clauses in which other edits run into cross-references, or stand beside them. The author
// knows where it put each one, so this shares nothing with the package's reader.

import amendments { Action, Clause, Edit, Part }
import random { Rng }
import ./chance { pick }
import ./followed
import ./samples { sections, shift }

// A word or a mark. `cites` is its number, if it's a citation.
data Token { start: Size, end: Size, cites: Int?, is_edited: Bool = false }

// The tokens of a cross-reference, and how it reads after an update and no other edit. One with a
// lone citation after a plural isn't kept, since it's never updated.
data Reference { first: Size, last: Size, updated: Text }

type Draft { text: Text = "", tokens: List<Token> = [], references: List<Reference> = [] }

// What the shift makes of a number, in a document of four sections.
fn shifted(number: Int) -> Int {
  if 2 <= number <= 4 { number + 1 } else { number }
}

fn Draft.add(edit self, words: Str, cites: Int? = none) {
  start = @text.size + (words.size - words.trim_start().size)
  @text.add(words)
  if not words.is_blank() {
    @tokens.push(Token { start, end: @text.trim_end().size, cites })
  }
}

const shapes: List<List<Text>> = [[], [], [], [" and "], [" through "], ["–"], [", ", " or "]]

fn Draft.add_reference(edit self, edit rng: Rng) {
  first = @tokens.size
  lead = pick(edit rng, ["section ", "section ", "Sections ", "subsection ", "§", "§§ "])
  var updated = lead
  @add(lead)
  joints = shapes[rng.below(shapes.size)]
  for n in 0..=joints.size {
    (number, joint) = (1 + rng.below(5), joints.get(n) else "")
    @add("{number}", number)
    @add(joint)
    updated.add("{shifted(number)}{joint}")
  }

  if joints.is_empty() and lead is "Sections " | "§§ " { return }
  @references.push(Reference { first, last: @tokens.size - 1, updated })
}

fn drafted(edit rng: Rng) -> Draft {
  var draft = Draft {}
  draft.add("Pay")
  for _ in 0..1 + rng.below(3) {
    draft.add(pick(edit rng, [" ", " under ", " under ", " (", "—", "; ", " per "]))
    draft.add_reference(edit rng)
    draft.add(pick(edit rng, ["", " hereof", " hereof", ")", "'s", "."]))
  }

  draft.text.add(" or lose the right to vote at any meeting".repeat(rng.below(5)))
  draft
}

// Replaces a few runs of tokens.
fn Draft.edits(edit self, edit rng: Rng, at: Str) -> List<Edit> {
  var edits = List<Edit>(), first = rng.below(12)
  while first < @tokens.size {
    last = min(first + rng.below(3), @tokens.size - 1)
    (start, end) = (@tokens[first].start, @tokens[last].end)
    words = @text[start..end]
    insert = pick(edit rng, ["", "", "article", "section", "3", ",", "{words} new", "the {words}"])
    edits.push(:replace_nth(at, @nth(start, end), words, insert))
    for edit token in @tokens[first..=last] { token.is_edited = true }
    first = last + 1 + rng.below(12)
  }

  edits
}

// Which appearance some tokens are, among those that aren't part of a longer word.
fn Draft.nth(self, start: Size, end: Size) -> Int {
  words = @text[start..end]
  starts_of(@text, words).count(at => {
    is_inside = at > 0 and @text[at - 1].is_letter() and words[0].is_letter()
    at <= start and not is_inside
  })
}

fn starts_of(text: Str, words: Str) -> List<Size> {
  List<Size>.filled_by(text.size, at => at).filter(at => text.bytes[at..].starts_with(words))
}

fn has_section(part: Part, at: Str) -> Bool { part == :whole_document or part == :clause(at) }

// Where an action quotes a section's text, and what it inserts there.
fn quotations(action: Action, at: Str, text: Str) -> List<(Size, Size, Text)> {
  :reword(places, quote, effect) = action else return []
  insert: Text = if effect is :replace(words) { words } else { "" }
  all = starts_of(text, quote).map(start => (Size(start), Size(start + quote.size), insert))
  match places {
    :only(part) if has_section(part, at) => all
    :nth(part, nth) if has_section(part, at) => [all[nth - 1]]
    :each_place(parts) if parts.any(part => has_section(part, at)) => all
    else => []
  }
}

// Returns how each changed cross-reference was told, once it's clear that none was cut up.
fn checked_tellings(seed: i128) -> List<Text> {
  var rng = random.new(seed)
  var drafts = List.filled_by(4, _ => drafted(edit rng))
  var edits = copy shift
  for n, edit draft in drafts { edits.append(draft.edits(edit rng, "{n + 1}")) }
  amendment = followed.amendment_of(sections(4, drafts.map(draft => draft.text)), edits)

  var tellings = List<Text>()
  for n, draft in drafts {
    at = "{n + 1}"
    quoted = amendment.actions().flat_map(action => quotations(action, at, draft.text))
    is_restated = amendment.actions().any(action => action is :restate(there, _) and there == at)
    for reference in draft.references {
      tokens = draft.tokens[reference.first..=reference.last]
      is_changed = tokens.any(token => {
        token.cites is some(number) and shifted(number) != number and not token.is_edited
      })

      if not is_changed { continue }
      if is_restated {
        tellings.push("restated")
        continue
      }

      (start, end) = (tokens[0].start, tokens[tokens.size - 1].end)
      touching = quoted.filter(((from, to, _)) => from < end and start < to)
      expect touching.size == 1
      (from, to, insert) = touching[0]
      expect from <= start and end <= to and not insert.is_empty()

      is_edited = tokens.any(token => token.is_edited)
      expect is_edited or insert.contains(reference.updated)
      tellings.push(
        if is_edited { "edited" } else if (from, to) == (start, end) { "exact" } else { "wider" }
      )
    }
  }

  tellings
}

test "a cross-reference that updating changes is quoted whole, or its clause is restated" (
  seed: u64,
) {
  _ = checked_tellings(seed)
}

test "the made-up jobs have each way of telling a changed cross-reference" {
  tellings = List.filled_by(300, seed => seed).flat_map(seed => checked_tellings(seed))
  expect ["restated", "edited", "exact", "wider"].filter(
    way => tellings.count(each => each == way) < 50
  ) == []
}

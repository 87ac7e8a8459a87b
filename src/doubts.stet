// Lists the cross-references that a person should look at once they've been updated.

import ./outline { Clause, Id, Outline }
import ./references
import ./revision { Fate, Revision }
import ./splices
import ./updating { Mention }
import ./wording { Span }

pub type Doubt =
  | another_document  // These four are of a citation that's left as it was.
  | partly_read       // It's the only one that was read after a plural noun or “§§”.
  | no_such_clause
  | removed
  | range_changed     // A clause was added or removed between a range's ends, at their level.
  | loses_its_clause  // It has the right number, but now leads to another clause or document.

// `citation` is the original one of the clause that the words stand in. They're as they were typed.
pub data DoubtfulReference { citation: Text, words: Text, reason: Doubt }

pub fn among(
  mentions: [Mention],
  original: Outline,
  changes: Revision,
  amended: Outline,
) -> List<DoubtfulReference> {
  if mentions.is_empty() { return [] }

  turnover = Turnover(original, changes.fates)
  new_citations = changes.new_citations(original)
  var listed = List<DoubtfulReference>()
  for in_clause in mentions.chunks_by(mention => mention.at) {
    at = in_clause[0].at
    entry = original.entries[at]
    new_at = amended.find(new_citations[at]) else panic("a clause that stays has its new citation")
    named = read_afresh(amended, new_at, in_clause, changes.fates[at])
    for i, mention in in_clause {
      doubt = doubt_about(mention, named[i], changes.fates, new_citations)
      if doubt is some(reason) {
        words = mention.citation.span.of(entry.text)
        listed.push(DoubtfulReference { citation: entry.citation, words, reason })
      }

      if turnover.changed_range(mention) is some(range) {
        words = range.of(entry.text)
        listed.push(DoubtfulReference { citation: entry.citation, words, reason: :range_changed })
      }
    }
  }

  listed
}

// `named` is the citation of the clause that the mention leads to in the amended document.
fn doubt_about(mention: Mention, named: Text?, fates: [Fate], new_citations: [Text]) -> Doubt? {
  if mention.is_to_another_document { return :another_document }
  if mention.is_partly_read { return :partly_read }
  target = mention.citation.target else return :no_such_clause
  if fates[target].is_removed { return :removed }
  if named == new_citations[target] { none } else { :loses_its_clause }
}

// Where each of a clause's mentions leads in the amended document, in which the clause is the entry
// `at`. A short one depends on the clauses around it and on the citation before it, so the right
// new number may not be enough. One that has come to cite another document leads nowhere.
fn read_afresh(amended: Outline, at: Id, mentions: [Mention], fate: Fate) -> List<Text?> {
  found = references.in_clause(amended, at).flat_map(reference => {
    reference.citations.map(citation => {
      (citation.span, if reference.is_to_another_document { none } else { citation.target })
    })
  })

  spans = splices.moved(fate.splices, mentions.map(mention => mention.citation.span))
  reader = references.Reader(amended, at)
  var named = List<Text?>()
  for together in mentions.chunks_by(mention => mention.reference) {
    // A cross-reference may no longer be found, as when its noun is replaced, but people read it.
    var targets = references.targets_of(amended, at, together.map(mention => mention.new_words))
    var is_elsewhere = false
    for i, span in spans[named.size..named.size + together.size] {
      next = found.get(found.partition_point(((there, _)) => there.end <= span.start))
      if next is some((there, target)) and there.start < span.end {
        targets[i] = target
      } else if reader.runs_on_to_another_document(span.start) {
        is_elsewhere = true
      }
    }

    for target in targets {
      named.push(if is_elsewhere { none } else { target.map(id => amended.entries[id].citation) })
    }
  }

  named
}

// The depth and the position of every clause that's added or removed, in order.
type Turnover { original: read Outline, marks: List<(Int, Int)> }

// Positions leave room between the entries, for the clauses that are added just ahead of each.
fn position_of(id: Id) -> Int { 2 * id }

fn Turnover.new(original: Outline, fates: [Fate]) -> Turnover {
  var marks = List<(Int, Int)>()
  for id, entry in original.entries {
    fate = fates[id]
    if fate.is_removed { marks.push((entry.depth, position_of(id))) }
    mark_added(edit marks, fate.before, entry.depth, position_of(id) - 1)
    mark_added(edit marks, fate.inside, entry.depth + 1, position_of(entry.end) - 1)
    mark_added(edit marks, fate.after, entry.depth, position_of(entry.end) - 1)
  }

  Turnover { original, marks: marks.sorted() }
}

fn mark_added(edit marks: List<(Int, Int)>, clauses: [Clause], depth: Int, position: Int) {
  for clause in clauses {
    marks.push((depth, position))
    mark_added(edit marks, clause.children, depth + 1, position)
  }
}

// The words of the range that a mention begins, if a clause at its level comes or goes within it.
fn Turnover.changed_range(self, mention: Mention) -> Span? {
  if mention.is_to_another_document { return none }

  through = try mention.through
  (one, other) = (try mention.citation.target, try through.target)
  (from, to) = (position_of(min(one, other)), position_of(max(one, other)))
  has_changed = [one, other].any(end => {
    depth = @original.entries[end].depth
    next = @marks.get(@marks.partition_point(mark => mark <= (depth, from))) else return false
    next < (depth, to)
  })

  if has_changed {
    Span { start: mention.citation.span.start, end: through.span.end }
  } else {
    none
  }
}

// Lists the cross-references that a person should look at once they've been updated.

import ./outline { Clause, Id, Outline }
import ./references { Citation }
import ./revision { Fate, Revision }
import ./spans { Span }
import ./splices
import ./updating { Doubt, Mention }

// `citation` is the original one of the clause that the words stand in. They're as they were typed.
pub data DoubtfulReference { citation: Text, words: Text, reason: Doubt }

pub fn among(
  mentions: [Mention],
  original: Outline,
  revision: Revision,
  amended: Outline,
) -> List<DoubtfulReference> {
  if mentions.is_empty() { return [] }

  turnover = Turnover(original, revision.fates)
  new_citations = revision.new_citations(original)
  var listed = List<DoubtfulReference>()
  for in_clause in mentions.chunks_by(mention => mention.at) {
    at = in_clause[0].at
    entry = original.entries[at]
    new_at = amended.find(new_citations[at]) else panic("a clause that stays has its new citation")
    targets = read_afresh(amended, new_at, in_clause, revision.fates[at])
    for i, mention in in_clause {
      named = targets[i].map(id => amended.entries[id].citation[..])
      if doubt_about(mention, named, new_citations) is some(reason) {
        words = mention.citation.span.of(entry.text)
        listed.push(DoubtfulReference { citation: entry.citation, words, reason })
      }

      if turnover.changed_range(mention) is some(range) {
        words = range.of(entry.text)
        listed.push(DoubtfulReference { citation: entry.citation, words, reason: :range_changed })
      }
    }
  }

  listed
}

// `named` is the citation of the clause that the mention leads to in the amended document.
fn doubt_about(mention: Mention, named: Str?, new_citations: [Text]) -> Doubt? {
  match mention.ruling {
    :stays(reason) => reason
    :follows(target) => if named == new_citations[target][..] { none } else { :loses_its_clause }
  }
}

// A mention in the amended text. `reference` is where its cross-reference was in the original.
data Updated { reference: Span, span: Span, words: Str }

// Where each of a clause's mentions leads in the amended document, in which the clause is the entry
// `at`. A short one depends on the clauses around it and on the citation before it, so the right
// new number may not be enough. One that has come to cite another document leads nowhere.
fn read_afresh(amended: Outline, at: Id, mentions: [Mention], fate: Fate) -> List<Id?> {
  spans = splices.moved(fate.splices, mentions.map(mention => mention.citation.span))
  updated = List.filled_by(mentions.size, i => {
    Updated { reference: mentions[i].reference, span: spans[i], words: mentions[i].new_words }
  })

  reader = references.Reader(amended, at)
  found = references.in_clause(amended, at).flat_map(reference => reference.citations)
  updated.chunks_by(each => each.reference).flat_map(together => {
    // The other edits may have left some outside any cross-reference, as by replacing its noun.
    // People still read those as a list, and take “of the Act” after any of them to cover it all.
    strays = together.filter(each => citation_at(found, each.span) is none)
    if strays.any(stray => reader.runs_on_to_another_document(stray.span.start)) {
      return List<Id?>.filled(together.size, none)
    }

    as_list = references.targets_of(amended, at, together.map(each => "{each.words}"))
    List.filled_by(together.size, i => {
      if citation_at(found, together[i].span) is some(citation) {
        citation.target
      } else {
        as_list[i]
      }
    })
  })
}

// The first of the citations, which are in order, that has some of a stretch.
fn citation_at(citations: [Citation], span: Span) -> read Citation? {
  next = try citations.get(citations.partition_point(each => each.span.end <= span.start))
  if next.span.start < span.end { next } else { none }
}

// The depth and the position of every clause that's added or removed, in order.
type Turnover { original: read Outline, marks: List<(Int, Int)> }

// Positions leave room between the entries, for the clauses that are added just ahead of each.
fn position_of(id: Id) -> Int { 2 * id }

fn Turnover.new(original: Outline, fates: [Fate]) -> Turnover {
  var marks = List<(Int, Int)>()
  for id, entry in original.entries {
    fate = fates[id]
    if fate.is_removed { marks.push((entry.depth, position_of(id))) }
    mark_added(edit marks, fate.before, entry.depth, position_of(id) - 1)
    mark_added(edit marks, fate.inside, entry.depth + 1, position_of(entry.end) - 1)
    mark_added(edit marks, fate.after, entry.depth, position_of(entry.end) - 1)
  }

  Turnover { original, marks: marks.sorted() }
}

fn mark_added(edit marks: List<(Int, Int)>, clauses: [Clause], depth: Int, position: Int) {
  for clause in clauses {
    marks.push((depth, position))
    mark_added(edit marks, clause.children, depth + 1, position)
  }
}

// The words of the range that a mention begins, if a clause at its level comes or goes within it.
fn Turnover.changed_range(self, mention: Mention) -> Span? {
  through = try mention.through
  (one, other) = (try mention.citation.target, try through.target)
  (from, to) = (position_of(min(one, other)), position_of(max(one, other)))
  has_changed = [one, other].any(end => {
    depth = @original.entries[end].depth
    next = @marks.get(@marks.partition_point(mark => mark <= (depth, from))) else return false
    next < (depth, to)
  })

  if has_changed {
    Span { start: mention.citation.span.start, end: through.span.end }
  } else {
    none
  }
}

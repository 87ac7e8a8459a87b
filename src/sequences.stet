// The lists that edits ask to have numbered in sequence, and the edits that clash with that.

import ./counting { Counter }
import ./edits { Edit, EditError }
import ./outline { Id, Outline, root }
import ./revision { Fate, Revision, Step }

// The list is the clauses directly under `parent`. The source is the position of the edit.
pub data Sequence { source: Size, parent: Id, first: Text, counter: Counter }

pub fn asked_by(original: Outline, wanted: [Edit]) -> List<Sequence> fails EditError {
  var asked = List<Sequence>()
  for source, each_edit in wanted {
    (parent, first) = match each_edit {
      :number_top_level(first) => (root, first)
      :number_subclauses(at, first) => (edits.cited(original, source, at), first)
      else => continue
    }

    counter = Counter.starting_at(first) else fail :bad_first_number(source)
    asked.push(Sequence { source, parent, first, counter })
  }

  asked
}

// Returns one sequence for each list. The steps and the fates are those of the other edits.
pub fn without_clashes(
  original: Outline,
  asked: [Sequence],
  steps: [Step],
  fates: [Fate],
) -> List<Sequence> fails EditError {
  var by_parent = Map<Id, Sequence>()
  for sequence in asked {
    earliest = by_parent.get_or_insert(sequence.parent, sequence)
    if earliest.first != sequence.first { fail clash(sequence, earliest.source) }
    if fates[sequence.parent].is_removed {
      fail clash(sequence, remover_of(original, steps, sequence.parent))
    }
  }

  for step in steps {
    if step.operation is :renumber(_)
        and by_parent.get(original.entries[step.at].parent) is some(sequence) {
      fail clash(sequence, step.source)
    }
  }

  by_parent.values()
}

fn clash(sequence: Sequence, other: Size) -> EditError {
  :clash(min(sequence.source, other), max(sequence.source, other))
}

fn remover_of(original: Outline, steps: [Step], removed: Id) -> Size {
  removal = steps.first_where(step => {
    step.operation is :remove and step.at <= removed < original.entries[step.at].end
  })

  removal?.source else panic("a step removes each clause that's removed")
}

// Reads each list where it ends up, in the outline that the revision makes.
pub fn are_unbroken(
  asked: [Sequence],
  original: Outline,
  revision: Revision,
  amended: Outline,
) -> Bool {
  if asked.is_empty() { return true }

  new_citations = revision.new_citations(original)
  asked.all(sequence => {
    parent = if sequence.parent == root {
      root
    } else {
      amended.find(new_citations[sequence.parent]) else return false
    }

    numbers = amended.entries[parent].children.map(id => amended.entries[id].number)
    counting.is_sequence(numbers, sequence.first)
  })
}

// A set of changes to an outline that don't clash, and the outline that they make.

import ./outline { Clause, Id, Outline, root }
import ./splices { Splice }

// Where a new clause goes, relative to an old one. `inside` is after its last subclause.
pub type Side = before | after | inside

pub type Operation = splice(Splice) | restate(Text) | renumber(Text) | remove | add(Side, Clause)

// The source is the position of the edit or the instruction that asked for this.
pub data Step { source: Size, at: Id, operation: Operation }

// The sources of two steps that can't both be carried out.
pub data Clash { first: Size, second: Size }

// What becomes of one entry. It never has both splices and a restated text.
pub data Fate {
  is_removed: Bool = false,
  number: Text? = none,
  restated: Text? = none,
  splices: List<Splice> = [],  // These are in order and apart, with their spacing closed up.
  before: List<Clause> = [],
  after: List<Clause> = [],
  inside: List<Clause> = [],
}

// There's a fate for each of the outline's entries.
pub type Revision { pub readonly fates: List<Fate> }

pub fn Revision.new(original: Outline, steps: [Step]) -> Revision {
  var steps_at = List.filled(original.entries.size, List<Step>())
  for step in steps { steps_at[step.at].push(step) }

  var fates = List<Fate>(), removers = List<Size?>()
  for id, entry in original.entries {
    parent_remover = if id == root { none } else { removers[entry.parent] }
    remover =
      parent_remover else steps_at[id].first_where(step => step.operation is :remove)?.source
    for step in steps_at[id] {
      if step.operation is :remove { continue }

      // A new clause can go beside a removed one, as long as their parent stays.
      is_beside = step.operation is :add(:before | :after, _)
      if (if is_beside { parent_remover } else { remover }) is some(source) {
        fail clash(source, step.source)
      }
    }

    removers.push(remover)
    fates.push(Fate { ..fate_of(entry.text, steps_at[id]), is_removed: remover is not none })
  }

  Revision { fates }
}

fn clash(a: Size, b: Size) -> Clash { Clash { first: min(a, b), second: max(a, b) } }

fn fate_of(text: Str, steps: [Step]) -> Fate {
  var fate = Fate {}, spliced = List<(Size, Splice)>()
  var restater: Size? = none, renumberer: Size? = none
  for step in steps {
    match step.operation {
      :splice(splice) => spliced.push((step.source, splice))
      :restate(restated) => {
        if restater is some(other) { fail clash(other, step.source) }
        restater = step.source
        fate.restated = restated
      }
      :renumber(number) => {
        if renumberer is some(other) { fail clash(other, step.source) }
        renumberer = step.source
        fate.number = number
      }
      :add(:before, clause) => fate.before.push(clause)
      :add(:after, clause) => fate.after.push(clause)
      :add(:inside, clause) => fate.inside.push(clause)
      :remove => {}
    }
  }

  spliced.sort_by(((_, splice)) => splice.span.start)
  for i, (source, splice) in spliced {
    if restater is some(other) { fail clash(other, source) }
    if i > 0 and spliced[i - 1].1.span.end > splice.span.start {
      fail clash(spliced[i - 1].0, source)
    }
  }

  fate.splices = splices.close_up(text, spliced.map(((_, splice)) => splice))
  fate
}

// Mends the spacing around each splice's new words.
pub fn Revision.space_out(edit self, original: Outline) {
  for id, edit fate in @fates {
    if not fate.splices.is_empty() {
      fate.splices = splices.space_out(original.entries[id].text, fate.splices)
    }
  }
}

pub fn Fate.new_text(self, old_text: Str) -> Text {
  @restated else splices.apply(old_text, @splices)
}

// Fails if the new numbers or texts don't make an outline.
pub fn Revision.apply(self, original: Outline) -> Outline {
  Outline(@clauses_under(original, root), original.style)
}

// allow(may-not-terminate): each call goes one level down the outline.
fn Revision.clauses_under(self, original: Outline, parent: Id) -> List<Clause> {
  var clauses = List<Clause>()
  for id in original.entries[parent].children {
    entry = original.entries[id]
    fate = @fates[id]
    clauses.extend(fate.before)
    if not fate.is_removed {
      number = fate.number else entry.number
      clauses.push(Clause(number, fate.new_text(entry.text), @clauses_under(original, id)))
    }

    clauses.extend(fate.after)
  }

  clauses.extend(@fates[parent].inside)
  clauses
}

// How each of the original's entries is cited once the numbers have changed.
pub fn Revision.new_citations(self, original: Outline) -> List<Text> {
  var citations: List<Text> = [""]
  for id in 1..original.entries.size {
    entry = original.entries[id]
    number = @fates[id].number else entry.number
    citations.push(original.style.citation(citations[entry.parent], entry.depth, number))
  }

  citations
}

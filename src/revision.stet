// A set of changes to an outline that don't clash, and the outline that they make.

import ./counting { Counter }
import ./outline { Clause, Id, Line, Outline, lines_of, root }
import ./seams
import ./spacing
import ./splices { Splice }
import ./strikes

// Where a new clause goes, relative to an old one. `inside` is after its last subclause.
pub type Side = before | after | inside

pub type Operation = splice(Splice) | restate(Text) | renumber(Text) | remove | add(Side, Clause)

// The source is the position of the edit or the instruction that asked for this.
pub data Step { source: Size, at: Id, operation: Operation }

// The sources of two steps that can't both be carried out.
pub data Clash { first: Size, second: Size }

// What becomes of one entry. It never has both splices and a restated text.
pub data Fate {
  is_removed: Bool = false,
  number: Text? = none,
  restated: Text? = none,
  splices: List<Splice> = [],  // These are in order and apart, with their spacing closed up.
  before: List<Clause> = [],
  after: List<Clause> = [],
  inside: List<Clause> = [],
}

// There's a fate for each of the outline's entries.
pub type Revision { pub readonly fates: List<Fate> }

pub fn Revision.new(original: Outline, steps: [Step]) -> Revision {
  claim if succeeds { are_fates_of(original, steps, result.fates) }
  claim if succeeds {
    are_compatible(steps) and stay_out_of_removed(original, steps)
  }

  var steps_at = List.filled(original.entries.size, List<Step>())
  for i, step in steps {
    invariant every id, here in steps_at { here == steps_for(steps[..i], id) }
    invariant every done in steps[..i] { done.at < steps_at.size }

    steps_at[step.at].push(step)
  }

  var fates = List<Fate>(), removers = List<Size?>()
  for id, entry in original.entries {
    invariant fates.size == id and removers.size == id
    invariant every done in 0..id {
      (removers[done] is not none) == is_removed(original, steps, done)
    }

    invariant every done in 0..id { fates[done].is_removed == is_removed(original, steps, done) }
    invariant every done in 0..id {
      is_fate_of(original.entries[done].text, steps_for(steps, done), fates[done])
    }

    invariant every step in steps {
      if step.at < id { not is_in_removed(original, steps, step) }
    }

    parent_remover = if id == root { none } else { removers[entry.parent] }
    remover =
      parent_remover else steps_at[id].first_where(step => step.operation is :remove)?.source
    for step in steps_at[id] {
      if step.operation is :remove { continue }

      // A new clause can go beside a removed one, as long as their parent stays.
      is_beside = step.operation is :add(:before | :after, _)
      if (if is_beside { parent_remover } else { remover }) is some(source) {
        fail clash(source, step.source)
      }
    }

    removers.push(remover)
    fates.push(Fate { ..fate_of(entry.text, steps_at[id]), is_removed: remover is not none })
  }

  Revision { fates }
}

fn clash(a: Size, b: Size) -> Clash { Clash { first: min(a, b), second: max(a, b) } }

fn fate_of(text: Str, steps: [Step]) -> Fate {
  claim if succeeds { is_fate_of(text, steps, result) }
  claim if succeeds { are_compatible(steps) }

  var fate = Fate {}, spliced = List<(Size, Splice)>()
  var restater: Size? = none, renumberer: Size? = none
  for i, step in steps {
    // On each side, the clauses so far are in the order of their steps.
    invariant fate.before == added(steps[..i], :before)
      and fate.after == added(steps[..i], :after)
      and fate.inside == added(steps[..i], :inside)

    invariant (renumberer is none) == (fate.number is none)
    invariant (restater is none) == (fate.restated is none)
    invariant has_number_and_text(steps[..i], fate)
    invariant every a in steps[..i] {
      every b in steps[..i] {
        a == b or a.operation is :splice(_) or b.operation is :splice(_) or not collide(a, b)
      }
    }

    invariant spliced.map(((_, splice)) => splice) == splices_of(steps[..i])
    invariant every done in steps[..i] {
      if done.operation is :splice(splice) { spliced.has((done.source, splice)) }
    }

    match step.operation {
      :splice(splice) => spliced.push((step.source, splice))
      :restate(restated) => {
        if restater is some(other) { fail clash(other, step.source) }
        restater = step.source
        fate.restated = restated
      }
      :renumber(number) => {
        if renumberer is some(other) { fail clash(other, step.source) }
        renumberer = step.source
        fate.number = number
      }
      :add(:before, clause) => fate.before.push(clause)
      :add(:after, clause) => fate.after.push(clause)
      :add(:inside, clause) => fate.inside.push(clause)
      :remove => {}
    }
  }

  spliced.sort_by(((_, splice)) => splice.span.start)
  for i, (source, splice) in spliced {
    invariant i == 0 or restater is none
    invariant every a in 0..i {
      every b in a + 1..i { spliced[a].1.span.end <= spliced[b].1.span.start }
    }

    if restater is some(other) { fail clash(other, source) }
    if i > 0 and spliced[i - 1].1.span.end > splice.span.start {
      fail clash(spliced[i - 1].0, source)
    }
  }

  in_order = spliced.map(((_, splice)) => splice)
  fate.splices = strikes.close_up(text, in_order)
  prove is_permutation(in_order, splices_of(steps))

  fate
}

// Numbers the clauses that will stand directly under an entry, whether they're old or new.
pub fn Revision.number_in_sequence(
  edit self,
  original: Outline,
  parent: Id,
  take counter: Counter,
) {
  for id in original.entries[parent].children {
    edit fate = @fates[id]
    number_each(edit fate.before, edit counter)
    if not fate.is_removed { fate.number = counter.take_number() }
    number_each(edit fate.after, edit counter)
  }

  number_each(edit @fates[parent].inside, edit counter)
}

fn number_each(edit clauses: List<Clause>, edit counter: Counter) {
  for edit clause in clauses { clause.number = counter.take_number() }
}

// Takes splices that put new words in the place of some that nothing else changes.
pub fn Revision.add_splices(edit self, more: [(Id, Splice)]) {
  claim have_splices_added(old @fates, more, @fates)

  for i, (at, splice) in more {
    invariant have_splices_added(old @fates, more[..i], @fates)

    @fates[at].splices.push(splice)
  }

  for edit fate in @fates { fate.splices.sort_by(splice => splice.span.start) }
}

// Mends the spacing around each splice's new words, and then where words are struck.
pub fn Revision.mend_spacing(edit self, original: Outline) {
  claim @keeps_words_apart(original)

  for id, edit fate in @fates {
    if fate.splices.is_empty() { continue }

    text = original.entries[id].text
    fate.splices = strikes.mend(text, spacing.space_new_words(text, fate.splices))

    // Wording that has run together could be adopted unnoticed, so a bug above has to stop here.
    if not seams.keeps_words_apart(text, fate.splices) { panic("two words run together") }
  }
}

// Mends the spacing just where words are struck.
pub fn Revision.mend_strikes(edit self, original: Outline) {
  claim are_strikes_mended(original, old @fates, @fates)

  for id, edit fate in @fates {
    if not fate.splices.is_empty() {
      fate.splices = strikes.mend(original.entries[id].text, fate.splices)
    }
  }
}

pub fn Fate.new_text(self, old_text: Str) -> Text {
  @restated else splices.apply(old_text, @splices)
}

// Fails if the new numbers or texts don't make an outline.
pub fn Revision.apply(self, original: Outline) -> Outline {
  claim if succeeds { result.lines() == revised_lines(original, @fates, root) }

  Outline(@clauses_under(original, root), original.style)
}

// allow(may-not-terminate): each call goes one level down the outline.
fn Revision.clauses_under(self, original: Outline, parent: Id) -> List<Clause> {
  spec depth = original.entries[parent].depth + 1
  claim lines_of(result, depth) == revised_lines(original, @fates, parent)

  var clauses = List<Clause>()
  children = original.entries[parent].children
  for i, id in children {
    invariant lines_of(clauses, depth) == lines_of_children(original, @fates, parent, i)

    entry = original.entries[id]
    fate = @fates[id]
    clauses.extend(fate.before)
    if not fate.is_removed {
      number = fate.number else entry.number
      clauses.push(Clause(number, fate.new_text(entry.text), @clauses_under(original, id)))
    }

    clauses.extend(fate.after)
  }

  clauses.extend(@fates[parent].inside)
  clauses
}

// How each of the original's entries is cited once the numbers have changed.
pub fn Revision.new_citations(self, original: Outline) -> List<Text> {
  var citations: List<Text> = [""]
  for id in 1..original.entries.size {
    entry = original.entries[id]
    number = @fates[id].number else entry.number
    citations.push(original.style.citation(citations[entry.parent], entry.depth, number))
  }

  citations
}

// The claims above are written in these terms.

pub spec fn Revision.keeps_words_apart(self, original: Outline) -> Bool {
  every id, fate in @fates {
    fate.splices.is_empty()
      or (original.entries.get(id) is some(entry)
        and seams.keeps_words_apart(entry.text, fate.splices))
  }
}

pub spec fn have_splices_added(before: [Fate], more: [(Id, Splice)], after: [Fate]) -> Bool {
  after.size == before.size and every id, was in before {
    after[id] == Fate { ..was, splices: after[id].splices } and every splice: Splice {
      after[id].splices.has(splice) == (was.splices.has(splice) or more.has((id, splice)))
    }
  }
}

// The fates are the same, but for the spaces where words are struck.
pub spec fn are_strikes_mended(original: Outline, closed: [Fate], spaced: [Fate]) -> Bool {
  spaced.size == closed.size and every id, fate in closed {
    spaced[id] == fate
      or (spaced[id] == Fate { ..fate, splices: spaced[id].splices }
        and original.entries.get(id) is some(entry)
        and strikes.are_mended(entry.text, fate.splices, spaced[id].splices))
  }
}

// Each entry's fate has all that the steps ask of it, and nothing else.
pub spec fn are_fates_of(original: Outline, steps: [Step], fates: [Fate]) -> Bool {
  fates.size == original.entries.size and every id, fate in fates {
    is_fate_of(original.entries[id].text, steps_for(steps, id), fate)
      and fate.is_removed == is_removed(original, steps, id)
  }
}

spec fn steps_for(steps: [Step], id: Int) -> [Step] { steps.filter(step => step.at == id) }

spec fn is_fate_of(text: Str, steps: [Step], fate: Fate) -> Bool {
  fate.before == added(steps, :before)
    and fate.after == added(steps, :after)
    and fate.inside == added(steps, :inside)
    and has_number_and_text(steps, fate)
    and any sorted: List<Splice> {
      is_permutation(sorted, splices_of(steps)) and strikes.is_closed_up(text, sorted, fate.splices)
    }
}

spec fn has_number_and_text(steps: [Step], fate: Fate) -> Bool {
  (every step in steps {
    match step.operation {
      :renumber(number) => fate.number == number
      :restate(restated) => fate.restated == restated
      else => true
    }
  })
    and (fate.number is none or any step in steps { step.operation is :renumber(_) })
    and (fate.restated is none or any step in steps { step.operation is :restate(_) })
}

// The clauses that go on one side of an entry, in the order of their steps.
spec fn added(steps: [Step], side: Side) -> [Clause] {
  steps.filter_map(step => if step.operation is :add(there, clause) and there == side {
    clause
  } else {
    none
  })
}

spec fn splices_of(steps: [Step]) -> [Splice] {
  steps.filter_map(step => if step.operation is :splice(splice) { splice } else { none })
}

// Whether a step removes the entry, or one that it's under.
pub spec fn is_removed(original: Outline, steps: [Step], id: Int) -> Bool {
  decreases max(id, 0)

  entry = original.entries.get(id) else return false
  (any step in steps { step.at == id and step.operation is :remove })
    or (entry.parent < id and is_removed(original, steps, entry.parent))
}

pub proof fn removal_reaches(original: Outline, steps: [Step], id: Int, outer: Int) {
  require original.is_under(id, outer)
  require any step in steps { step.at == outer and step.operation is :remove }
  decreases max(id, 0)

  claim is_removed(original, steps, id)

  if id != outer {
    removal_reaches(original, steps, original.entries[id].parent, outer)
  }
}

// Whether two steps change the same words, or the same number.
pub spec fn collide(a: Step, b: Step) -> Bool {
  a.at == b.at and match (a.operation, b.operation) {
    (:splice(one), :splice(other)) =>
      one.span.start < other.span.end and other.span.start < one.span.end
    (:restate(_), :restate(_) | :splice(_)) | (:splice(_), :restate(_)) => true
    (:renumber(_), :renumber(_)) => true
    else => false
  }
}

pub spec fn are_compatible(steps: [Step]) -> Bool {
  every a in steps {
    every b in steps { a == b or not collide(a, b) }
  }
}

spec fn is_in_removed(original: Outline, steps: [Step], step: Step) -> Bool {
  match step.operation {
    :remove => false
    :add(:before | :after, _) => step.at != root
      and original.entries.get(step.at) is some(entry)
      and is_removed(original, steps, entry.parent)
    else => is_removed(original, steps, step.at)
  }
}

pub spec fn stay_out_of_removed(original: Outline, steps: [Step]) -> Bool {
  every step in steps { not is_in_removed(original, steps, step) }
}

// How the document reads under an entry, once each has met its fate.
pub spec fn revised_lines(original: Outline, fates: [Fate], parent: Int) -> [Line] {
  decreases (max(original.entries.size - parent, 0), 1, 0)

  entry = original.entries.get(parent) else return []
  fate = fates.get(parent) else return []
  lines_of_children(original, fates, parent, entry.children.size)
    + lines_of(fate.inside, entry.depth + 1)
}

// The same, for just the first few of its children.
spec fn lines_of_children(original: Outline, fates: [Fate], parent: Int, count: Int) -> [Line] {
  decreases (max(original.entries.size - parent, 0), 0, max(count, 0))

  entry = original.entries.get(parent) else return []
  last = entry.children.get(count - 1) else return []
  lines_of_children(original, fates, parent, count - 1) + lines_around(original, fates, last)
}

spec fn lines_around(original: Outline, fates: [Fate], id: Int) -> [Line] {
  decreases (max(original.entries.size - id, 0), 2, 0)

  entry = original.entries.get(id) else return []
  fate = fates.get(id) else return []
  text = if fate.restated is some(new) {
    new.bytes
  } else {
    splices.spliced(entry.text, fate.splices)
  }

  own = [Line { depth: entry.depth, number: fate.number else entry.number, text }]
    + revised_lines(original, fates, id)
  lines_of(fate.before, entry.depth)
    + (if fate.is_removed { [] } else { own })
    + lines_of(fate.after, entry.depth)
}

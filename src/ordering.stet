// The document's order, in which a person works through the instructions.

import ./outline { Outline }
import ./revision { Step }

// Whether each of the sources up to `count` begins further down the document than the one before.
pub fn is_in_order(original: Outline, steps: [Step], count: Size) -> Bool {
  claim if result {
    every source in 1..count { begins_after_last(original, steps, source) }
  }

  var firsts = List<(Int, Int)?>.filled(count, none)
  for i, step in steps {
    invariant every done in steps[..i] { done.at < original.entries.size }
    invariant every done in steps[..i] {
      done.source < count and firsts[done.source] is some(first) and first <= point(original, done)
    }

    invariant every source, first in firsts {
      first is none
        or any done in steps[..i] { done.source == source and first == point(original, done) }
    }

    here = point(original, step)
    firsts[step.source] = min(firsts[step.source] else here, here)
  }

  for source in 1..count {
    previous = firsts[source - 1] else return false
    if previous >= (firsts[source] else return false) { return false }
  }

  true
}

// Where a step is made, as an entry and an offset in its text. Its number is at -1. New clauses
// are ahead of that, in the entry that will come next, and the deepest of them are first.
fn point(original: Outline, step: Step) -> (Int, Int) {
  entry = original.entries[step.at]
  match step.operation {
    :splice(splice) => (step.at, splice.span.start)
    :restate(_) => (step.at, 0)
    :renumber(_) | :remove => (step.at, -1)
    :add(:before, _) => (step.at, -2 - entry.depth)
    :add(:after, _) => (entry.end, -2 - entry.depth)
    :add(:inside, _) => (entry.end, -3 - entry.depth)
  }
}

// The claim above is written in these terms.

pub spec fn begins_after_last(original: Outline, steps: [Step], source: Int) -> Bool {
  any earlier in steps {
    earlier.source == source - 1 and every step in steps {
      if step.source == source { comes_before(original, earlier, step) }
    }
  }
}

// Steps go by their lines. In one line, new clauses go above it, deepest first. Then comes its
// number, and then its words from left to right.
pub spec fn comes_before(original: Outline, a: Step, b: Step) -> Bool {
  if line_of(original, a) != line_of(original, b) {
    return line_of(original, a) < line_of(original, b)
  }

  match (a.operation, b.operation) {
    (:add(_, _), :add(_, _)) => new_depth(original, a) > new_depth(original, b)
    (:add(_, _), _) => true
    (:renumber(_) | :remove, :splice(_) | :restate(_)) => true
    (:restate(_), :splice(later)) => later.span.start > 0
    (:splice(first), :splice(later)) => first.span.start < later.span.start
    else => false
  }
}

spec fn line_of(original: Outline, step: Step) -> Int {
  entry = original.entries.get(step.at) else return step.at
  if step.operation is :add(:after | :inside, _) { entry.end } else { step.at }
}

spec fn new_depth(original: Outline, step: Step) -> Int {
  (original.entries.get(step.at)?.depth else 0)
    + if step.operation is :add(:inside, _) { 1 } else { 0 }
}

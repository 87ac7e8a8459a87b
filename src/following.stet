// Carries out instructions as a careful person would, and refuses any that leave room for doubt.
// It knows nothing of the edits, or of how the instructions were chosen.

import ./actions { Action, Effect, Part, Places, Run }
import ./blurring
import ./counting
import ./ordering
import ./outline { Clause, Id, Outline, OutlineError, Position, root }
import ./punctuation
import ./revision { Fate, Revision, Side, Step }
import ./searching
import ./spans { Span }
import ./splices { Splice }
import ./tidiness

// An action is named by its index in the caller's list.
pub type FollowError =
  | unclear(index: Size)
  | clash(first: Size, second: Size)
  | bad_result(OutlineError)

pub FollowError is Shown {
  fn text(self) -> Text {
    match self {
      :unclear(index) => "actions[{index}] doesn't clearly identify a place in this outline"
      :clash(first, second) => "actions[{first}] and actions[{second}] can't both be followed"
      :bad_result(error) => "after the actions, {error}"
    }
  }
}

pub fn follow(original: Outline, actions: [Action]) -> Outline fails FollowError {
  claim if succeeds {
    every action in actions { is_unambiguous(original, action) }
  }

  claim if succeeds { never_collide(original, actions) }
  claim if succeeds { is_outcome(original, actions, result) }

  steps = read_all(original, actions)
  outcome = carry_out(original, steps)
  prove every a in steps {
    every b in steps {
      if a.operation is :remove and original.is_under(b.at, a.at) {
        revision.is_removed(original, steps, b.at)
      }
    }
  } by {
    revision.removal_reaches(original, steps, b.at, a.at)
  }

  outcome
}

// Whether the actions are in the document's order, and following them gives the outline.
pub fn confirms(original: Outline, actions: [Action], intended: Outline) -> Bool {
  claim if result { follow(original, actions) == intended }
  claim if result { are_in_order(original, actions) }

  steps = read_all(original, actions) catch _ { return false }
  outcome = carry_out(original, steps) catch _ { return false }
  outcome == intended and ordering.is_in_order(original, steps, actions.size)
}

fn carry_out(original: Outline, steps: [Step]) -> Outline fails FollowError {
  var revision = Revision(original, steps) catch e { fail FollowError.clash(e.first, e.second) }
  revision.mend_strikes(original)
  revision.apply(original) catch e { fail FollowError.bad_result(e) }
}

fn read_all(original: Outline, actions: [Action]) -> List<Step> fails FollowError {
  claim if succeeds {
    every action in actions { is_unambiguous(original, action) }
  }

  claim if succeeds { are_steps_of(original, actions, result) }

  reader = Reader { original, blurred: original.entries.map(entry => blurring.blur(entry.text)) }
  var steps = List<Step>()
  for index, action in actions {
    invariant every step: Step {
      steps.has(step) == (step.source < index and asks(original, actions[step.source], step))
    }

    invariant every source in 0..index { keeps_clause_order(actions[source], source, steps) }

    steps.append(reader.steps_of(index, action) else fail FollowError.unclear(index))
  }

  steps
}

// There's a blurred text for each of the outline's entries.
type Reader { original: read Outline, blurred: List<Text> }

data Place { at: Id, span: Span }

fn Reader.steps_of(self, source: Size, action: Action) -> List<Step>? {
  claim if result is not none { is_unambiguous(@original, action) }

  // The steps are all that the action asks for, and nothing else. So "each place it appears"
  // changes every appearance in the named parts, and all in the same way.
  claim if result is some(steps) {
    every step: Step {
      steps.has(step) == (step.source == source and asks(@original, action, step))
    }
  }

  claim if result is some(steps) { keeps_clause_order(action, source, steps) }

  match action {
    :reword(places, quote, effect) => {
      insert = new_words(quote, effect)
      (try @locate(places, quote)).map(place => {
        Step { source, at: place.at, operation: :splice(Splice { span: place.span, insert }) }
      })
    }
    :restate(at, text) => [Step { source, at: try @original.find(at), operation: :restate(text) }]
    :insert(position, clauses) => {
      (at, side) = try @side_of(position)
      clauses.map(clause => Step { source, at, operation: :add(side, clause) })
    }
    :strike(at) => [Step { source, at: try @original.find(at), operation: :remove }]
    :renumber(at, number) => {
      [Step { source, at: try @original.find(at), operation: :renumber(number) }]
    }
    :renumber_run(run) => {
      (try numbers_in(@original, run)).map(((at, number)) => {
        Step { source, at, operation: :renumber(number) }
      })
    }
  }
}

// Each clause of a run, and its new number. Returns none unless the old numbers count up by one
// too, since a person could wonder whether “4 through 6” takes in 4A.
fn numbers_in(original: Outline, run: Run) -> List<(Id, Text)>? {
  (first, last) = (try original.find(run.first), try original.find(run.last))
  neighbors = try original.neighbors(first, last)
  was = neighbors.map(id => original.entries[id].number)
  if counting.numbers_through(was[0], was[was.size - 1], was.size) != was { return none }

  new = try counting.numbers_through(run.new_first, run.new_last, neighbors.size)
  List.filled_by(neighbors.size, n => (neighbors[n], new[n]))
}

fn Reader.side_of(self, position: Position) -> (Id, Side)? {
  match position {
    :before(at) => (try @original.find(at), :before)
    :after(at) => (try @original.find(at), :after)
    :end_of(at) => (try @original.find(at), :inside)
    :end_of_document => (root, :inside)
  }
}

// What stands in the quotation's place afterward. An insertion counts as a change to the words that
// it's placed by, so that no other instruction can touch them.
fn new_words(quote: Str, effect: Effect) -> Text {
  match effect {
    :strike => ""
    :replace(words) => words
    :insert_after(words) if punctuation.starts_with_closer(words) => "{quote}{words}"
    :insert_after(words) => "{quote} {words}"
    :insert_before(words) => "{words} {quote}"
  }
}

fn Reader.locate(self, places: Places, quote: Str) -> List<Place>? {
  claim if result is not none and places is :only(part) { appears_once(@original, part, quote) }

  // Each place that's found is one that the words of the instruction mean, and none is missed.
  claim if result is some(found) {
    every place in found {
      is_meant(@original, places, quote, place.at, place.span.start)
        and place.span.end == place.span.start + quote.size
    }
  }

  claim if result is some(found) {
    not found.is_empty() and every at: Id, start: Size {
      if is_meant(@original, places, quote, at, start) { has_place(found, at, start, quote) }
    }
  }

  if not tidiness.is_tidy(quote) { return none }
  match places {
    :only(part) => {
      found = try @places_in(part, quote)
      if found.size == 1 { found } else { none }
    }
    :nth(part, nth) => {
      found = try @places_in(part, quote)
      if 1 <= nth <= found.size { [found[nth - 1]] } else { none }
    }
    :each_place(parts) => {
      if parts.is_empty() { return none }

      var all = List<Place>()
      for i, part in parts {
        invariant every done in parts[..i] { has_every_appearance(all, @original, done, quote) }

        found = try @places_in(part, quote)
        if found.is_empty() { return none }
        all.append(found)
      }

      all
    }
  }
}

// Every place where the quotation appears in a part, or none if readers could disagree about that.
fn Reader.places_in(self, part: Part, quote: Str) -> List<Place>? {
  claim if result is some(found) { has_every_appearance(found, @original, part, quote) }
  claim if result is some(found) {
    every place in found {
      is_appearance(@original, part, quote, place.at, place.span.start)
        and place.span.end == place.span.start + quote.size
    }
  }

  claim if result is some(found) {
    every i, place in found {
      count_ahead(@original, part, quote, place.at, place.span.start) == i
    }
  }

  (first, end) = try entries_of(@original, part)
  blurred_quote = blurring.blur(quote)
  var places = List<Place>()
  for at in first..end {
    invariant every done: Id, start: Size {
      if done < at and is_appearance(@original, part, quote, done, start) {
        has_place(places, done, start, quote)
      }
    }

    invariant places.size == count_in(@original, quote, first, at)

    entry = @original.entries[at]

    // A reader could take a subclause's number for an appearance of "(b)" or "2".
    if at > first and blurring.blur(entry.label).contains(blurred_quote) { return none }
    spans = try searching.clear_places(entry.text, @blurred[at], quote)
    places.append(spans.map(span => Place { at, span }))
  }

  places
}

// The first of a part's entries, and the one after its last.
fn entries_of(original: Outline, part: Part) -> (Id, Id)? {
  match part {
    :whole_document => (root, original.entries.size)
    :clause(citation) => {
      at = try original.find(citation)
      (at, original.entries[at].end)
    }
    :opening_words(citation) => {
      at = try original.find(citation)
      (at, at + 1)
    }
  }
}

// The claims above are written in these terms.

// Whether the outline is the original with all that the actions ask for, and nothing else.
pub spec fn is_outcome(original: Outline, actions: [Action], outcome: Outline) -> Bool {
  any steps: List<Step>, fates: List<Fate>, spaced: List<Fate> {
    are_steps_of(original, actions, steps)
      and revision.are_fates_of(original, steps, fates)
      and revision.are_strikes_mended(original, fates, spaced)
      and outcome.lines() == revision.revised_lines(original, spaced, root)
  }
}

// No two actions change the same words, and none changes anything in a clause that's struck.
pub spec fn never_collide(original: Outline, actions: [Action]) -> Bool {
  every a: Step, b: Step {
    if a.source != b.source
        and is_step_of(original, actions, a)
        and is_step_of(original, actions, b) {
      not revision.collide(a, b)
        and not (a.operation is :remove
          and b.operation is :splice(_) | :restate(_) | :renumber(_)
          and original.is_under(b.at, a.at))
    }
  }
}

// Each action's first change is further down the document than that of the action before it.
pub spec fn are_in_order(original: Outline, actions: [Action]) -> Bool {
  any steps: List<Step> {
    are_steps_of(original, actions, steps)
      and every source in 1..actions.size { ordering.begins_after_last(original, steps, source) }
  }
}

spec fn are_steps_of(original: Outline, actions: [Action], steps: [Step]) -> Bool {
  (every step: Step { steps.has(step) == is_step_of(original, actions, step) })
    and every source, action in actions { keeps_clause_order(action, source, steps) }
}

spec fn keeps_clause_order(action: Action, source: Int, steps: [Step]) -> Bool {
  :insert(_, clauses) = action else return true
  clauses == clauses_from(steps, source)
}

spec fn clauses_from(steps: [Step], source: Int) -> [Clause] {
  steps.filter_map(step => if step.source == source and step.operation is :add(_, clause) {
    clause
  } else {
    none
  })
}

pub spec fn is_step_of(original: Outline, actions: [Action], step: Step) -> Bool {
  step.source < actions.size and asks(original, actions[step.source], step)
}

// Whether a step is part of what an action tells a person to do.
spec fn asks(original: Outline, action: Action, step: Step) -> Bool {
  match (action, step.operation) {
    (:reword(places, quote, effect), :splice(splice)) => {
      is_meant(original, places, quote, step.at, splice.span.start)
        and splice.span.end == splice.span.start + quote.size
        and splice.insert == new_words(quote, effect)
    }
    (:restate(at, text), :restate(same)) | (:renumber(at, text), :renumber(same)) =>
      original.find(at) == step.at and same == text
    (:renumber_run(run), :renumber(number)) =>
      numbers_in(original, run) is some(numbers) and numbers.has((step.at, number))
    (:strike(at), :remove) => original.find(at) == step.at
    (:insert(position, clauses), :add(side, clause)) => clauses.has(clause)
      and match (position, side) {
        (:before(at), :before) | (:after(at), :after) | (:end_of(at), :inside) =>
          original.find(at) == step.at
        (:end_of_document, :inside) => step.at == root
        else => false
      }
    else => false
  }
}

// Whether the quotation's exact letters stand at an offset of an entry that's in the part.
spec fn is_appearance(original: Outline, part: Part, quote: Str, at: Int, start: Int) -> Bool {
  entries_of(original, part) is some((first, end))
    and first <= at < end
    and at < original.entries.size
    and appears_at(original.entries[at].text, quote, start)
}

// Whether an appearance is one that the instruction means. "The second place it appears" is the one
// with just one other ahead of it in the part.
spec fn is_meant(original: Outline, places: Places, quote: Str, at: Int, start: Int) -> Bool {
  match places {
    :only(part) => is_appearance(original, part, quote, at, start)
    :nth(part, nth) => is_appearance(original, part, quote, at, start)
      and count_ahead(original, part, quote, at, start) == nth - 1
    :each_place(parts) => any part in parts { is_appearance(original, part, quote, at, start) }
  }
}

// How many appearances a person passes in reading a part up to an offset of an entry.
spec fn count_ahead(original: Outline, part: Part, quote: Str, at: Int, start: Int) -> Int {
  (first, _) = entries_of(original, part) else return 0
  entry = original.entries.get(at) else return 0
  count_in(original, quote, first, at) + searching.count_before(entry.text, quote, start)
}

spec fn count_in(original: Outline, quote: Str, first: Int, end: Int) -> Int {
  if end <= first { return 0 }
  last = original.entries.get(end - 1) else return 0
  count_in(original, quote, first, end - 1)
    + searching.count_before(last.text, quote, last.text.size + 1)
}

spec fn appears_once(original: Outline, part: Part, quote: Str) -> Bool {
  any at: Id, start: Size {
    is_appearance(original, part, quote, at, start) and every other_at: Id, other_start: Size {
      if is_appearance(original, part, quote, other_at, other_start) {
        other_at == at and other_start == start
      }
    }
  }
}

// A quotation that doesn't say which appearances are meant has exactly one.
pub spec fn is_unambiguous(original: Outline, action: Action) -> Bool {
  if action is :reword(:only(part), quote, _) { appears_once(original, part, quote) } else { true }
}

spec fn has_place(places: [Place], at: Int, start: Int, quote: Str) -> Bool {
  any place in places {
    place.at == at and place.span.start == start and place.span.end == start + quote.size
  }
}

spec fn has_every_appearance(places: [Place], original: Outline, part: Part, quote: Str) -> Bool {
  every at: Id, start: Size {
    if is_appearance(original, part, quote, at, start) { has_place(places, at, start, quote) }
  }
}

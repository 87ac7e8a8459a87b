// Makes up careless edits to a small document. A judge who knows only the rules in README.md and
// NOTES.md says which of them have to be refused, and what the others make and leave behind.

import amendments { Clause, Edit, EditError, NearMatch, Outline }
import random { Rng }
import ./answers { instructions_of }
import ./chance { pick }
import ./clerk

// The document always has these clauses, and only their words vary.
const citations: List<Text> = ["1", "1(1)", "1(1)(1)", "1(2)", "2", "3"]

// The last three are near matches of the first, which an edit mustn't reach.
const vocabulary: List<Text> = ["so", "so", "so", "we", "we", "do", "go", "So", "also", "so-so"]

data Job { words: Map<Text, List<Text>>, edits: List<Edit> }

fn careless_edit(edit rng: Rng) -> Edit {
  at = if rng.below(30) == 0 { "4" } else { pick(edit rng, citations) }
  words = List.filled_by(1 + rng.below(2), _ => pick(edit rng, vocabulary[..7])).join(" ")
  insert = if rng.below(30) == 0 { "X " } else { pick(edit rng, ["", "X", "X", "X Y"]) }
  number = if rng.below(30) == 0 { "(5)" } else { "{1 + rng.below(9)}" }
  clause = Clause(number, insert)
  first = pick(edit rng, ["1", "1", "09", "a", "I", "b"])
  match rng.below(15) {
    0 => :replace(at, words, insert)
    1 | 2 => :replace_nth(at, rng.below(4), words, insert)
    3 | 4 => :replace_all(at, words, insert)
    5 => :replace_throughout(words, insert)
    6 => :rewrite(at, insert)
    7 => :add(if rng.below(2) == 0 { :before(at) } else { :after(at) }, clause)
    8 => :add(if rng.below(4) == 0 { :end_of_document } else { :end_of(at) }, clause)
    9 => :renumber(at, number)
    10 => :number_top_level(first)
    11 => :number_subclauses(at, first)
    12 => :update_cross_references
    else => :remove(at)
  }
}

fn made_up_job(seed: i128) -> Job {
  var rng = random.new(seed), words = Map<Text, List<Text>>()
  for at in citations {
    words[at] = List.filled_by(rng.below(12), _ => pick(edit rng, vocabulary))
  }

  Job { words, edits: List.filled_by(1 + rng.below(5), _ => careless_edit(edit rng)) }
}

// The citation of the whole document is "".
fn is_within(at: Str, outer: Str) -> Bool { at.starts_with(outer) }

fn cite(parent: Str, number: Str) -> Text {
  if parent.is_empty() { number } else { "{parent}({number})" }
}

fn cited(asked: Edit) -> Text {
  match asked {
    :replace(at, _, _) | :replace_nth(at, _, _, _) | :replace_all(at, _, _) => at
    :rewrite(at, _) | :remove(at) | :renumber(at, _) | :number_subclauses(at, _) => at
    :add(:before(at) | :after(at) | :end_of(at), _) => at
    :replace_throughout(_, _)
      | :add(:end_of_document, _)
      | :number_top_level(_)
      | :update_cross_references => ""
  }
}

fn first_number(asked: Edit) -> Text? {
  if asked is :number_top_level(first) | :number_subclauses(_, first) { first } else { none }
}

// No list here is longer than these.
table sequence_from(first: Str) -> Str {
  "1"  => "1 2 3 4 5 6 7"
  "09" => "09 10 11 12 13 14 15"
  "a"  => "a b c d e f g"
  else => "I II III IV V VI VII"
}

// A replacement of a clause's words from `first` up to `end`.
data Match { at: Text, first: Size, end: Size, insert: Text }

fn overlap(a: Match, b: Match) -> Bool {
  a != b and a.at == b.at and a.first < b.end and b.first < a.end
}

fn Job.matches(self, within: Str, words: Str, insert: Str) -> List<Match> {
  var found = List<Match>()
  size = words.words().count()
  for at, text in @words {
    for first in 0..text.size {
      if is_within(at, within) and text[first..].first_items(size).join(" ") == words {
        found.push(Match { at, first, end: first + size, insert })
      }
    }
  }

  found
}

fn Job.is_going(self, at: Str) -> Bool {
  @edits.any(asked => match asked {
    :remove(outer) => citations.has(outer) and is_within(at, outer)
    :rewrite(there, _) => there == at
    else => false
  })
}

// Returns the words that an edit replaces, or fails if it's unclear even by itself.
fn Job.reach(self, index: Size) -> List<Match> fails EditError {
  asked = @edits[index]
  at = cited(asked)
  if at == "4" { fail :no_such_clause(index, at) }
  if first_number(asked) == "b" { fail :bad_first_number(index) }

  match asked {
    :replace(_, words, insert)
        | :replace_nth(_, _, words, insert)
        | :replace_all(_, words, insert)
        | :replace_throughout(words, insert) => {
      if insert.ends_with(" ") { fail :untidy_words(index) }
      found = @matches(at, words, insert)
      if found.is_empty() { fail :not_found(index) }
      if asked is :replace_nth(_, nth, _, _) {
        return [found.get(nth - 1) else fail :not_found(index)]
      }

      if asked is :replace(_, _, _) {
        if found.size > 1 { fail :ambiguous(index, found.size) }
        return found
      }

      staying = found.filter(each => not @is_going(each.at))
      if staying.any(a => staying.any(b => overlap(a, b))) { fail :ambiguous(index, staying.size) }
      staying
    }
    :rewrite(_, text) if text.ends_with(" ") => fail :untidy_words(index)
    else => []
  }
}

// Whether an edit leaves no room for another. Each comes with the words that it replaces.
fn rules_out(one: Edit, its_words: [Match], other: Edit, other_words: [Match]) -> Bool {
  if first_number(other) is some(first) {
    return match one {
      :remove(gone) => is_within(cited(other), gone)
      :renumber(at, _) => ["1", "2", "3"].any(number => at == cite(cited(other), number))
      else => cited(one) == cited(other) and first_number(one) is some(rival) and rival != first
    }
  }

  match (one, other) {
    (:remove(_), :remove(_)) => false
    (:remove(gone), :add(:before(at) | :after(at), _)) => is_within(at, gone) and at != gone
    (:remove(gone), :add(:end_of(at), _) | :rewrite(at, _) | :renumber(at, _)) =>
      is_within(at, gone)
    (:remove(gone), _) => other_words.any(each => is_within(each.at, gone))
    (:rewrite(a, _), :rewrite(b, _)) | (:renumber(a, _), :renumber(b, _)) => a == b
    (:rewrite(at, _), _) => other_words.any(each => each.at == at)
    else => its_words.any(a => other_words.any(b => overlap(a, b)))
  }
}

fn Job.added(self, position: amendments.Position) -> List<Clause> {
  @edits.filter_map(asked => if asked is :add(there, new) and there == position {
    new
  } else {
    none
  })
}

// The clauses under a parent once the edits are made. `replaced` has all that they reach.
fn Job.clauses(self, parent: Str, replaced: [Match]) -> List<Clause> {
  var clauses = List<Clause>()
  for old_number in ["1", "2", "3"] {
    at = cite(parent, old_number)
    var words = @words.get(at) else continue
    for first in reverse 0..words.size {
      here = replaced.first_where(each => each.at == at and each.first == first) else continue
      words = words[..first].list() + [here.insert] + words[here.end..].list()
    }

    var clause =
      Clause(old_number, words.filter(word => word != "").join(" "), @clauses(at, replaced))
    for asked in @edits.filter(each => cited(each) == at) {
      if asked is :renumber(_, number) { clause.number = number }
      if asked is :rewrite(_, text) { clause.text = text }
    }

    clauses.append(@added(:before(at)))
    if not @edits.has(:remove(at)) { clauses.push(clause) }
    clauses.append(@added(:after(at)))
  }

  clauses.append(@added(if parent.is_empty() { :end_of_document } else { :end_of(parent) }))
  for first in @edits.filter(each => cited(each) == parent).filter_map(first_number) {
    for n, edit clause in clauses { clause.number = sequence_from(first).words().list()[n] }
  }

  clauses
}

fn faults_in(clauses: [Clause], parent: Str) -> List<EditError> {
  clauses.flat_map(clause => {
    at = cite(parent, clause.number)
    var faults = faults_in(clause.children, at)
    if clause.number == "(5)" { faults.push(:bad_result(:bad_number(at))) }
    if clause.text.ends_with(" ") { faults.push(:bad_result(:untidy_text(at))) }
    if clauses.count(other => other.number == clause.number) > 1 {
      faults.push(:bad_result(:duplicate_number(at)))
    }

    faults
  })
}

// The rules don't say which fault is reported when there are several.
type Verdict = made(List<Clause>) | refused_for_one_of(List<EditError>)

fn Job.verdict(self) -> Verdict {
  var faults = List<EditError>(), reaches = List<List<Match>>()
  for index, asked in @edits {
    reaches.push(@reach(index) catch fault {
      faults.push(fault)
      if fault is :no_such_clause(_, _) and asked is :rewrite(_, "X ") {
        faults.push(:untidy_words(index))
      }

      if first_number(asked) == "b" { faults.push(:bad_first_number(index)) }

      []
    })
  }

  if not faults.is_empty() { return :refused_for_one_of(faults) }

  for i, one in @edits {
    for j, other in @edits {
      if i != j and rules_out(one, reaches[i], other, reaches[j]) {
        faults.push(:clash(min(i, j), max(i, j)))
      }
    }
  }

  if not faults.is_empty() { return :refused_for_one_of(faults) }

  clauses = @clauses("", reaches.flat_map(each => each))
  faults = faults_in(clauses, "")
  if faults.is_empty() { :made(clauses) } else { :refused_for_one_of(faults) }
}

// The near matches that accepted edits leave, found by reading on from each word in turn.
fn Job.left_behind(self) -> List<NearMatch> {
  var replaced = List<Match>(), left = List<NearMatch>()
  for index in 0..@edits.size { replaced.append(@reach(index)) }

  for at, text in @words {
    for first in 0..text.size {
      for index, asked in @edits {
        (:replace_all(_, phrase, _) | :replace_throughout(phrase, _)) = asked else continue
        end = first + phrase.words().count()
        if end > text.size or not is_within(at, cited(asked)) or @is_going(at) { continue }

        words = text[first..end].join(" ")
        is_reached = replaced.any(each => each.at == at and each.first < end and first < each.end)
        if words.lower_ascii().contains(phrase) and not is_reached {
          left.push(NearMatch { index, citation: at, words })
        }
      }
    }
  }

  left
}

// Returns what `amend` said, once that agrees with the judge.
fn checked_outcome(seed: i128) -> Text {
  job = made_up_job(seed)
  verdict = job.verdict()
  original = Outline(Job { ..job, edits: [] }.clauses("", []))
  amendment = amendments.amend(original, job.edits) catch e {
    expect verdict is :refused_for_one_of(faults) and faults.has(e)
    return "{e}"
  }

  instructions = instructions_of(amendment)
  expect verdict == :made(amendment.amended.clauses())
  expect clerk.follow("{original}", instructions) == "{amendment.amended}"
  expect amendment.near_matches == job.left_behind()
  if amendment.near_matches.is_empty() { "accepted" } else { "accepted, with near matches left" }
}

test "just the edits that are unclear or clash are refused" (seed: u64) {
  _ = checked_outcome(seed)
}

test "the careless jobs are accepted, and refused for each reason" {
  outcomes = List.filled_by(3000, seed => checked_outcome(seed))
  kinds = [
    "accepted",
    "with near matches left",
    "which doesn't exist",
    "doesn't have just single spaces",
    "replaces words that aren't there",
    "could mean any of",
    "doesn't start from digits",
    "can't both be made",
    "isn't letters and digits",
    "isn't one line",
    "two clauses are numbered",
  ]

  expect kinds.filter(kind => outcomes.count(outcome => outcome.contains(kind)) < 5) == []
}

// The edits that a caller supplies, and what they mean.

import ./outline { Clause, Id, Outline, OutlineError, Position, root }
import ./revision { Operation, Revision, Step, revised_lines }
import ./sequences
import ./spans { Span }
import ./splices { Splice }
import ./tidiness
import ./transcript { sought }
import ./updating { Mention }

// Every citation and phrase refers to the original outline. A replacement looks for whole words
// with the same capitals, in the cited clause and its subclauses, and an empty `insert` strikes
// them. Its new words are spaced to suit their neighbors, as README.md says.
pub type Edit =
  | replace(at: Text, words: Text, insert: Text)  // The words have to appear just once.
  | replace_nth(at: Text, nth: Int, words: Text, insert: Text)  // The first is 1.
  | replace_all(at: Text, words: Text, insert: Text)
  | replace_throughout(words: Text, insert: Text)
  | rewrite(at: Text, text: Text)  // This is the clause's own text, without its subclauses.
  | add(Position, Clause)
  | remove(at: Text)
  | renumber(at: Text, number: Text)
  | number_top_level(first: Text)  // The first number is digits, or one of "a", "A", "i" and "I".
  | number_subclauses(at: Text, first: Text)
  | update_cross_references

// An edit is named by its index in the caller's list.
pub type EditError =
  | no_such_clause(index: Size, citation: Text)
  | untidy_words(index: Size)
  | not_found(index: Size)
  | ambiguous(index: Size, matches: Size)
  | bad_first_number(index: Size)
  | clash(first: Size, second: Size)
  | bad_result(OutlineError)

pub EditError is Shown {
  fn text(self) -> Text {
    match self {
      :no_such_clause(index, citation) => "edits[{index}] cites “{citation}”, which doesn't exist"
      :untidy_words(index) => "edits[{index}] doesn't have just single spaces between its words"
      :not_found(index) => "edits[{index}] replaces words that aren't there"
      :ambiguous(index, matches) => "edits[{index}] could mean any of {matches} places"
      :bad_first_number(index) => "edits[{index}] doesn't start from digits, “a”, “A”, “i” or “I”"
      :clash(first, second) => "edits[{first}] and edits[{second}] can't both be made"
      :bad_result(error) => "after the edits, {error}"
    }
  }
}

// What the edits ask for, the outline that it makes, and the citations that were considered for
// updating.
pub data Resolution { revision: Revision, amended: Outline, mentions: List<Mention> }

pub fn resolve(original: Outline, edits: [Edit]) -> Resolution fails EditError {
  // The new outline has the revision in it, and that runs no new words into a neighbor.
  claim if succeeds {
    result.amended.lines() == revised_lines(original, result.revision.fates, root)
  }

  claim if succeeds { result.revision.keeps_words_apart(original) }
  claim if succeeds {
    sequences.are_unbroken(
      sequences.asked_by(original, edits),
      original,
      result.revision,
      result.amended,
    )
  }

  claim if succeeds {
    every index, asked in edits {
      if asked is :replace(at, words, insert) {
        has_one_match(original, index, at, sought(words), insert)
      }
    }
  }

  var steps = List<Step>()
  for index, each_edit in edits { steps.append(steps_of(original, index, each_edit)) }

  lists = sequences.asked_by(original, edits)
  steps = without_passed_over(original, edits, steps)
  for found in steps.chunks_by(step => step.source) { check_apart(found) }

  var revision = Revision(original, without_repeats(steps)) catch e {
    fail EditError.clash(e.first, e.second)
  }

  for list in sequences.without_clashes(original, lists, steps, revision.fates) {
    revision.number_in_sequence(original, list.parent, list.counter)
  }

  var mentions = List<Mention>()
  if edits.has(:update_cross_references) {
    // A bad number has to be refused before it's written into the clauses that cite it.
    _ = finished(original, revision)
    mentions = updating.mentions_in(original, revision)
    updating.update(edit revision, mentions)
  }

  (spaced, amended) = finished(original, revision)

  // A gap in the numbers could be adopted unnoticed, so a bug above has to stop here.
  if not sequences.are_unbroken(lists, original, spaced, amended) {
    panic("a list is out of sequence")
  }

  Resolution { revision: spaced, amended, mentions }
}

fn finished(original: Outline, take revision: Revision) -> (Revision, Outline) fails EditError {
  // Only an edit's new words are respaced. An instruction's are put in just as it gives them.
  var spaced = revision
  spaced.mend_spacing(original)
  amended = spaced.apply(original) catch e { fail EditError.bad_result(e) }
  (spaced, amended)
}

fn steps_of(original: Outline, index: Size, asked: Edit) -> List<Step> {
  // Nothing is guessed. A replacement that doesn't say which match it means has exactly one.
  claim if succeeds and asked is :replace(at, words, insert) {
    original.find(at) is some(within)
      and result.size == 1
      and are_all_matches(original, index, within, sought(words), insert, result)
  }

  claim if succeeds and asked is :replace_all(at, words, insert) {
    original.find(at) is some(within)
      and are_all_matches(original, index, within, sought(words), insert, result)
  }

  claim if succeeds and asked is :replace_throughout(words, insert) {
    are_all_matches(original, index, root, sought(words), insert, result)
  }

  match asked {
    :replace(at, words, insert) => {
      found = replacements(original, index, cited(original, index, at), words, insert)
      if found.size > 1 { fail EditError.ambiguous(index, found.size) }
      found
    }
    :replace_nth(at, nth, words, insert) => {
      found = replacements(original, index, cited(original, index, at), words, insert)
      if not 1 <= nth <= found.size { fail EditError.not_found(index) }
      [found[nth - 1]]
    }
    :replace_all(at, words, insert) => {
      replacements(original, index, cited(original, index, at), words, insert)
    }
    :replace_throughout(words, insert) => replacements(original, index, root, words, insert)
    :rewrite(at, text) => {
      if not tidiness.is_tidy(text) { fail EditError.untidy_words(index) }
      one_step(original, index, at, :restate(text))
    }
    :add(:before(at), clause) => one_step(original, index, at, :add(:before, clause))
    :add(:after(at), clause) => one_step(original, index, at, :add(:after, clause))
    :add(:end_of(at), clause) => one_step(original, index, at, :add(:inside, clause))
    :add(:end_of_document, clause) => {
      [Step { source: index, at: root, operation: :add(:inside, clause) }]
    }
    :remove(at) => one_step(original, index, at, :remove)
    :renumber(at, number) => one_step(original, index, at, :renumber(number))

    // What these do depends on the other edits, so they're made afterward.
    :number_top_level(_) | :number_subclauses(_, _) | :update_cross_references => []
  }
}

pub fn cited(original: Outline, index: Size, citation: Str) -> Id {
  original.find(citation) else fail EditError.no_such_clause(index, citation)
}

fn one_step(
  original: Outline,
  index: Size,
  citation: Str,
  take operation: Operation,
) -> List<Step> {
  [Step { source: index, at: cited(original, index, citation), operation }]
}

// A step for each place where the words appear in a clause and its subclauses. There's at least
// one.
fn replacements(original: Outline, index: Size, within: Id, words: Str, insert: Str) -> List<Step> {
  claim if succeeds {
    are_all_matches(original, index, within, sought(words), insert, result)
  }

  if not (tidiness.is_tidy(words) and tidiness.is_tidy(insert)) {
    fail EditError.untidy_words(index)
  }

  phrase = sought(words)
  if phrase.is_empty() { fail EditError.not_found(index) }

  var steps = List<Step>()
  for at in within..original.entries[within].end {
    invariant every step: Step {
      steps.has(step)
        == (step.at < at and replaces_match(original, index, within, phrase, insert, step))
    }

    spans = original.entries[at].transcript.find(phrase)
    for i, span in spans {
      invariant every step: Step {
        steps.has(step)
          == (replaces_match(original, index, within, phrase, insert, step)
            and (step.at < at
              or (step.at == at
                and step.operation is :splice(splice)
                and spans[..i].has(splice.span))))
      }

      steps.push(Step { source: index, at, operation: :splice(Splice { span, insert }) })
    }
  }

  if steps.is_empty() { fail EditError.not_found(index) }
  steps
}

// Replacing every appearance passes over text that's being removed or rewritten.
fn without_passed_over(original: Outline, edits: [Edit], take steps: List<Step>) -> List<Step> {
  var is_going = List.filled(original.entries.size, false)
  for step in steps {
    if step.operation is :remove { is_going[step.at..original.entries[step.at].end].fill(true) }
    if step.operation is :restate(_) { is_going[step.at] = true }
  }

  steps.retain(step => {
    is_sweeping = edits[step.source] is :replace_all(_, _, _) | :replace_throughout(_, _)
    not (is_sweeping and is_going[step.at])
  })

  steps
}

// One edit's matches can't all be replaced if they overlap, like those of "so so" in "so so so".
fn check_apart(found: [Step]) {
  for i in 1..found.size {
    if found[i - 1].at == found[i].at
        and found[i - 1].operation is :splice(previous)
        and found[i].operation is :splice(next)
        and previous.span.end > next.span.start {
      fail EditError.ambiguous(found[i].source, found.size)
    }
  }
}

// A replacement that another edit also makes only seems to clash with it.
fn without_repeats(take steps: List<Step>) -> List<Step> {
  var seen = Set<(Id, Span, Text)>()
  steps.retain(step => {
    :splice(splice) = step.operation else return true
    seen.add((step.at, splice.span, splice.insert))
  })

  steps
}

// The claims above are written in these terms.

// A phrase has exactly one whole-word match in the cited clause and its subclauses.
pub spec fn has_one_match(
  original: Outline,
  index: Int,
  at: Str,
  phrase: Str,
  insert: Str,
) -> Bool {
  original.find(at) is some(within) and any steps: List<Step> {
    steps.size == 1 and are_all_matches(original, index, within, phrase, insert, steps)
  }
}

// The steps replace every whole-word match under an entry and nothing else, and there's at least
// one.
spec fn are_all_matches(
  original: Outline,
  index: Int,
  within: Int,
  phrase: Str,
  insert: Str,
  steps: [Step],
) -> Bool {
  steps.size > 0 and every step: Step {
    steps.has(step) == replaces_match(original, index, within, phrase, insert, step)
  }
}

spec fn replaces_match(
  original: Outline,
  index: Int,
  within: Int,
  phrase: Str,
  insert: Str,
  step: Step,
) -> Bool {
  step.source == index
    and original.entries.get(within) is some(outer)
    and within <= step.at < outer.end
    and original.entries.get(step.at) is some(entry)
    and step.operation is :splice(splice)
    and entry.transcript.is_match(phrase, splice.span)
    and splice.insert == insert
}

// Boils a clause's splices down to the words that really change.

import diff
import ./boundaries
import ./spans { Span }
import ./splices { Splice }
import ./strikes

// `span` gives way to `insert`, and either may be empty. `asked` is the wider stretch that the edit
// named. In a clause's list of changes, those stretches are in order with more than a space
// between. `is_bare_strike` says that an action which just strikes the span's words would make it.
// `whole` is there if the change updates cross-references, and takes in those and the span.
pub data Change {
  asked: Span,
  span: Span,
  insert: Text,
  is_bare_strike: Bool = false,
  whole: Span? = none,
}

// The least that has to be quoted to put new words in.
pub fn Change.least(self) -> Span { @whole else @span }

// `quoted_whole` has the cross-references that the splices update, in order. Each is in one change.
pub fn of_splices(text: Str, asked: [Splice], quoted_whole: [Span] = []) -> List<Change> {
  require splices.all_fit(text, asked)

  new_text = splices.apply(text, asked)
  if new_text == text { return [] }

  effective = asked.filter(splice => splice.span.of(text) != splice.insert)
  stretches = join_neighbors(text, effective.map(splice => splice.span) + quoted_whole.list())
  new_stretches = splices.moved(effective, stretches)
  var changes = List<Change>()
  for i, stretch in stretches {
    joined = Splice { span: stretch, insert: new_stretches[i].of(new_text) }
    var change = narrowed(text, joined) else continue
    held = starting_in(stretch, quoted_whole, reference => reference.start)
    if not held.is_empty() {
      made = starting_in(stretch, effective, splice => splice.span.start)
      change.whole = whole_of(text, change.span, made, held)
    }

    if change.insert.is_empty() {
      at = new_stretches[i].start + (change.span.start - stretch.start)
      change.is_bare_strike = strikes_just(text, change.span, new_text[..at], new_text[at..])
    }

    changes.push(change)
  }

  changes
}

// The items, which are in order, that start in a stretch or at its end.
fn starting_in<T>(stretch: Span, items: [T], start_of: fn(T) -> Size) -> [T] {
  first = items.partition_point(item => start_of(item) < stretch.start)
  items[first..items.partition_point(item => start_of(item) <= stretch.end)]
}

// What to quote of a change, so that the old cross-references are struck whole and the new ones are
// inserted whole. Its span isn't enough: if “section 2 and section 4” becomes “section 5”, that
// leaves out the first noun, which the new one needs. So a splice that runs into them is all
// quoted.
fn whole_of(text: Str, span: Span, made: [Splice], quoted_whole: [Span]) -> Span {
  cited = quoted_whole[0].along_with(quoted_whole[quoted_whole.size - 1])
  var whole = cited
  for splice in made {
    if splice.span.start < cited.end and cited.start < splice.span.end {
      whole = whole.along_with(splice.span)
    } else if narrowed(text, splice) is some(beside) {
      whole = whole.along_with(beside.span)
    }
  }

  whole.without_end_spaces(text).along_with(span)
}

// Whether striking a span's words takes out just its spaces too, if the text is to read as `before`
// and `after` on each side.
fn strikes_just(text: Str, span: Span, before: Str, after: Str) -> Bool {
  made = strikes.made_alone(text, span.without_end_spaces(text), before, after)
  made.span.of(text).size - made.insert.size == span.of(text).size
}

// Finds the changes by comparing a text with its new version, a word at a time.
pub fn between(text: Str, new_text: Str) -> List<Change> {
  old_words = text.split_inclusive(' ')
  new_words = new_text.split_inclusive(' ')
  var differences = List<Splice>(), at = 0
  for item in diff.items(old_words, new_words) {
    match item {
      :same(before, _) => at += old_words[before].size
      :removed(before) => {
        end = at + old_words[before].size
        differences.push(Splice { span: Span { start: at, end }, insert: "" })
        at = end
      }
      :added(after) => {
        differences.push(Splice { span: Span { start: at, end: at }, insert: new_words[after] })
      }
    }
  }

  of_splices(text, differences)
}

// Changes to words that stand side by side read better as one, and leave each other no room anyway.
// Returns the stretches that are told as one, in order.
fn join_neighbors(text: Str, spans: [Span]) -> List<Span> {
  var joined = List<Span>()
  for span in spans.sorted_by(each => each.start) {
    if edit joined.last() is some(last)
        and (span.start < last.end or text[last.end..span.start].is_blank()) {
      last = last.along_with(span)
    } else {
      joined.push(span)
    }
  }

  joined
}

// Leaves out the whole words at either end that stay the same. Returns none if they all do.
fn narrowed(text: Str, splice: Splice) -> Change? {
  (asked, insert) = (splice.span, splice.insert[..])
  if asked.of(text) == insert { return none }

  var head = asked.of(text).common_prefix(insert).size
  while head > 0 and not can_cut_both(text, asked.start + head, insert, head) { head -= 1 }

  var tail = asked.of(text)[head..].common_suffix(insert[head..]).size
  while tail > 0 and not can_cut_both(text, asked.end - tail, insert, insert.size - tail) {
    tail -= 1
  }

  span = Span { start: asked.start + head, end: asked.end - tail }
  Change { asked, span, insert: insert[head..insert.size - tail] }
}

fn can_cut_both(text: Str, at: Size, insert: Str, insert_at: Size) -> Bool {
  boundaries.is_word_boundary(text, at) and boundaries.is_word_boundary(insert, insert_at)
}

// Boils a clause's splices down to the words that really change.

import diff
import ./splices { Splice }
import ./wording { Span }

// `span` gives way to `insert`, and either may be empty. `asked` is the wider stretch that the edit
// named. In a clause's list of changes, those stretches are in order with more than a space
// between. `is_bare_strike` says that an action which just strikes the span's words would make it.
pub data Change { asked: Span, span: Span, insert: Text, is_bare_strike: Bool = false }

pub fn of_splices(text: Str, asked: [Splice]) -> List<Change> {
  require splices.all_fit(text, asked)

  new_text = splices.apply(text, asked)
  if new_text == text { return [] }

  effective = asked.filter(splice => splice.span.of(text) != splice.insert)
  var changes = join_neighbors(text, effective).filter_map(splice => narrowed(text, splice))
  var growth = 0
  for edit change in changes {
    at = change.span.start + growth
    growth += change.insert.size - change.span.of(text).size
    change.is_bare_strike =
      change.insert.is_empty() and strikes_just(text, change.span, new_text[..at], new_text[at..])
  }

  changes
}

// Whether striking a span's words takes out just its spaces too, if the text is to read as `before`
// and `after` on each side.
fn strikes_just(text: Str, span: Span, before: Str, after: Str) -> Bool {
  closed = splices.with_spare_space(text, span.without_end_spaces(text))
  spaced = splices.spaced_strike(text, closed, before, after)
  spaced.span.of(text).size - spaced.insert.size == span.of(text).size
}

// Finds the changes by comparing a text with its new version, a word at a time.
pub fn between(text: Str, new_text: Str) -> List<Change> {
  old_words = text.split_inclusive(' ')
  new_words = new_text.split_inclusive(' ')
  var differences = List<Splice>(), at = 0
  for item in diff.items(old_words, new_words) {
    match item {
      :same(before, _) => at += old_words[before].size
      :removed(before) => {
        end = at + old_words[before].size
        differences.push(Splice { span: Span { start: at, end }, insert: "" })
        at = end
      }
      :added(after) => {
        differences.push(Splice { span: Span { start: at, end: at }, insert: new_words[after] })
      }
    }
  }

  of_splices(text, differences)
}

// Changes to words that stand side by side read better as one, and leave each other no room anyway.
fn join_neighbors(text: Str, asked: [Splice]) -> List<Splice> {
  var joined = List<Splice>()
  for splice in asked {
    if edit joined.last() is some(last) and text[last.span.end..splice.span.start].is_blank() {
      last.insert.add(text[last.span.end..splice.span.start])
      last.insert.add(splice.insert)
      last.span = Span { start: last.span.start, end: splice.span.end }
    } else {
      joined.push(splice)
    }
  }

  joined
}

// Leaves out the whole words at either end that stay the same. Returns none if they all do.
fn narrowed(text: Str, splice: Splice) -> Change? {
  (asked, insert) = (splice.span, splice.insert[..])
  if asked.of(text) == insert { return none }

  var head = asked.of(text).common_prefix(insert).size
  while head > 0 and not can_cut_both(text, asked.start + head, insert, head) { head -= 1 }

  var tail = asked.of(text)[head..].common_suffix(insert[head..]).size
  while tail > 0 and not can_cut_both(text, asked.end - tail, insert, insert.size - tail) {
    tail -= 1
  }

  span = Span { start: asked.start + head, end: asked.end - tail }
  Change { asked, span, insert: insert[head..insert.size - tail] }
}

fn can_cut_both(text: Str, at: Size, insert: Str, insert_at: Size) -> Bool {
  wording.is_word_boundary(text, at) and wording.is_word_boundary(insert, insert_at)
}

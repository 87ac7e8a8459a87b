// The ways to word one change, each of which gives exactly the new text when it's followed.

import ./actions { Effect }
import ./changes { Change }
import ./splices
import ./wording { Span }

// `span` is the old wording that's quoted.
pub data Phrasing { span: Span, effect: Effect }

// Quotes the given stretch, without any spaces at its ends. Returns none if a person couldn't make
// the change from that quotation, or might space the result differently.
pub fn quoting(text: Str, change: Change, stretch: Span) -> Phrasing? {
  span = without_end_spaces(text, stretch)
  quote = span.of(text)

  // Punctuation by itself is too easy to miss.
  if not wording.has_word(quote) or not wording.is_whole_words(text, span) { return none }
  if is_plain_strike(text, change, span) { return Phrasing { span, effect: :strike } }
  if span.start > change.span.start or span.end < change.span.end { return none }

  new = "{text[span.start..change.span.start]}{change.insert}{text[change.span.end..span.end]}"
  if new.is_empty() or not wording.is_tidy(new) { return none }
  if splices.loses_space_before(text[..span.start], quote, new) { return none }
  if span.start == change.span.start and not joins_on(text[..span.start], quote, new) {
    return none
  }

  if span.end == change.span.end and not leads_on(quote, new, text[span.end..]) { return none }
  Phrasing { span, effect: insertion(change, span, quote) else :replace(new) }
}

fn without_end_spaces(text: Str, span: Span) -> Span {
  rest = span.of(text).trim_start()
  start = span.end - rest.size
  Span { start, end: start + rest.trim_end().size }
}

// Whether striking the span, and closing up as a person would, makes the change.
fn is_plain_strike(text: Str, change: Change, span: Span) -> Bool {
  if not change.insert.is_empty() or span != without_end_spaces(text, change.span) { return false }

  closed = splices.with_spare_space(text, span)
  would_run_together = closed == span and wording.starts_with_word(text[span.end..])
  is_space_in_doubt = (closed.start < span.start and not closes_up_before(text[span.end..]))
    or (closed.end > span.end and not closes_up_after(text[..span.start]))

  closed.of(text).size == change.span.of(text).size
    and not would_run_together
    and not is_space_in_doubt
}

// A person keeps these marks tight against whatever comes to stand where the struck words did.
const clinging_marks: List<Text> = ["\"", "'", "’", "—", "–"]

// Whether a person would take out a space that a strike leaves in front of this text.
fn closes_up_before(after: Str) -> Bool {
  after.is_empty()
    or after.starts_with(" ")
    or splices.starts_with_closing_mark(after)
    or clinging_marks.any(mark => after.starts_with(mark))
}

// The same, for a space that's left behind it.
fn closes_up_after(before: Str) -> Bool {
  before.is_empty()
    or splices.ends_with_opener(before)
    or clinging_marks.any(mark => before.ends_with(mark))
}

// Whether a person would space the new words after `before` just as the quoted ones were.
fn joins_on(before: Str, quote: Str, new: Str) -> Bool {
  if before.is_empty() or before.ends_with(" ") { return not splices.starts_with_closer(new) }
  wording.starts_with_word(quote) and wording.starts_with_word(new)
}

// The same, for the other end.
fn leads_on(quote: Str, new: Str, after: Str) -> Bool {
  if after.is_empty() or after.starts_with(" ") { return not splices.ends_with_opener(new) }
  splices.starts_with_closer(after)
    or (wording.ends_with_word(quote) and wording.ends_with_word(new))
}

// A change that only adds words, at one end of the quotation, needs nothing struck.
fn insertion(change: Change, span: Span, quote: Str) -> Effect? {
  if change.span.start != change.span.end { return none }

  if span.end == change.span.start {
    if splices.starts_with_closing_mark(change.insert) or change.insert.starts_with("’") {
      return :insert_after(change.insert)
    }

    words = try change.insert.strip_prefix(" ")
    if stands_alone(words) and not splices.ends_with_opener(quote) { return :insert_after(words) }
  } else if span.start == change.span.start {
    words = try change.insert.strip_suffix(" ")
    if stands_alone(words) and not splices.starts_with_closer(quote) {
      return :insert_before(words)
    }
  }

  none
}

// Whether a person would put a space on each side of these words.
fn stands_alone(words: Str) -> Bool {
  wording.has_word(words)
    and not splices.starts_with_closer(words)
    and not splices.ends_with_opener(words)
}

// A quotation reaches up to this many words or punctuation marks to each side of its change. Past
// that, it's easier to say which occurrence is meant, or to restate the clause.
const max_context = 6

// The phrasings that quote only from within `room`, with the easiest to read first.
pub fn within(text: Str, change: Change, room: Span) -> List<Phrasing> {
  require change.span.is_in(text), room.is_in(text)

  var starts: List<Size> = [change.span.start], ends: List<Size> = [change.span.end]
  for at in reverse room.start..change.span.start {
    if starts.size > max_context { break }
    if text[at] != ' ' and wording.is_word_boundary(text, at) { starts.push(at) }
  }

  for last in change.span.end..room.end {
    if ends.size > max_context { break }
    if text[last] != ' ' and wording.is_word_boundary(text, last + 1) { ends.push(last + 1) }
  }

  var ranked = List<((Int, Int, Int), Phrasing)>()
  for start in starts {
    for end in ends {
      phrasing = quoting(text, change, Span { start, end }) else continue
      rank = (phrasing.effort(text), rough_ends(text, phrasing.span), end - start)
      ranked.push((rank, phrasing))
    }
  }

  ranked.sort_by(((rank, _)) => rank)
  ranked.map(((_, phrasing)) => phrasing)
}

// A stray bracket or a quotation mark inside a quotation is as much trouble as this many words.
const awkward_effort = 5

// How hard the phrasing is to read, counted in words.
pub fn Phrasing.effort(self, text: Str) -> Int {
  quote = @span.of(text)
  inserted = match @effect {
    :strike => 0
    :replace(words) | :insert_after(words) | :insert_before(words) => words.words().count()
  }

  is_awkward = quote.count("(") != quote.count(")")
    or quote.count("[") != quote.count("]")
    or ["“", "”", "\""].any(mark => quote.contains(mark))

  quote.words().count() + inserted + if is_awkward { awkward_effort } else { 0 }
}

// Counts the ends that cut into something a person reads as a unit, such as "$10" or "3(b)".
fn rough_ends(text: Str, span: Span) -> Int {
  starts_cleanly = span.start == 0 or text[span.start - 1] == ' '
  after = text.bytes[span.end..]
  next = if after.first() is some(',' | '.' | ';' | ':' | '!' | '?') { 1 } else { 0 }
  ends_cleanly = after.size == next or after[next] == ' '
  [starts_cleanly, ends_cleanly].count(is_clean => not is_clean)
}

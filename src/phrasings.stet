// The ways to word one change, each of which gives exactly the new text when it's followed.

import ./actions { Effect }
import ./boundaries
import ./changes { Change }
import ./characters { visible }
import ./punctuation
import ./spacing
import ./spans { Span }
import ./splices
import ./tidiness
import ./wording

// `span` is the old wording that's quoted.
pub data Phrasing { span: Span, effect: Effect }

// Quotes the given stretch, without any spaces at its ends. Returns none if a person couldn't make
// the change from that quotation, or might space the result differently. That's judged by the
// characters that can be seen.
pub fn quoting(text: Str, change: Change, stretch: Span) -> Phrasing? {
  claim if result is some(phrasing) { phrasing.keeps_whole(change) }

  span = stretch.without_end_spaces(text)
  quote = visible(span.of(text))

  // Punctuation by itself is too easy to miss.
  if not wording.has_word(quote) or not boundaries.is_whole_words(text, span) { return none }
  if quote != quote.trim() { return none }
  if is_plain_strike(text, change, span) { return Phrasing { span, effect: :strike } }
  if span.start > change.least().start or span.end < change.least().end { return none }

  (head, tail) = (text[span.start..change.span.start], text[change.span.end..span.end])
  typed = "{head}{change.insert}{tail}"
  new = visible(typed)
  if new.is_empty() or new != new.trim() or not tidiness.is_tidy(typed) { return none }

  (before, after) = neighbors(text, span)
  if spacing.loses_space_before(before, quote, new) { return none }
  if visible(head).is_empty() and not joins_on(before, quote, new) { return none }
  if visible(tail).is_empty() and not leads_on(quote, new, after) { return none }
  Phrasing { span, effect: insertion(change, span, quote) else :replace(typed) }
}

// Spacing depends on the nearest three characters at most. This many bytes leaves room for
// invisible ones among them.
const neighbor_bytes = 48

// What a person sees just before a stretch, and just after it.
fn neighbors(text: Str, span: Span) -> (Text, Text) {
  before = text[..span.start].last_bytes(neighbor_bytes)
  (visible(before), visible(text[span.end..].first_bytes(neighbor_bytes)))
}

// Whether striking the span, and closing up as a person would, makes the change.
fn is_plain_strike(text: Str, change: Change, span: Span) -> Bool {
  if change.whole is not none { return false }
  if not change.is_bare_strike or span != change.span.without_end_spaces(text) { return false }

  (before, after) = neighbors(text, span)
  would_run_together = change.span == span and wording.starts_with_word(after)
  by_hand = Span {
    start: span.start - if before.ends_with(" ") and closes_up_before(after) { 1 } else { 0 },
    end: span.end + if after.starts_with(" ") and closes_up_after(before) { 1 } else { 0 },
  }

  by_hand.end - by_hand.start == change.span.of(text).size and not would_run_together
}

const dashes: List<Text> = ["—", "–"]
const straight_quotes: List<Text> = ["\"", "'"]

// Whether a person would take out a space that a strike leaves in front of this text. A dash stays
// tight against whatever comes to stand where the struck words did.
fn closes_up_before(after: Str) -> Bool {
  if straight_quotes.any(mark => after.starts_with(mark)) {
    is_possessive = after.first_bytes(2) is "'s" | "'S" and not wording.starts_with_word(after[2..])
    return is_possessive or ends_phrase(after[1..])
  }

  ends_phrase(after) or after.starts_with("’")
}

// The same, for a space that's left behind it.
fn closes_up_after(before: Str) -> Bool {
  if straight_quotes.any(mark => before.ends_with(mark)) {
    far_side = before[..before.size - 1]
    return far_side.ends_with(" ") or begins_phrase(far_side)
  }

  begins_phrase(before)
}

// A straight quotation mark is a closing one if this comes after it.
fn ends_phrase(after: Str) -> Bool {
  after.is_empty()
    or after.starts_with(" ")
    or punctuation.starts_with_closing_mark(after)
    or dashes.any(dash => after.starts_with(dash))
}

// It's an opening one if a space or this comes before it.
fn begins_phrase(before: Str) -> Bool {
  before.is_empty()
    or punctuation.ends_with_opener(before)
    or dashes.any(dash => before.ends_with(dash))
}

// Whether a person would space the new words after `before` just as the quoted ones were.
fn joins_on(before: Str, quote: Str, new: Str) -> Bool {
  if before.is_empty() or before.ends_with(" ") { return takes_space_before(new) }
  wording.starts_with_word(quote) and wording.starts_with_word(new)
}

// The same, for the other end.
fn leads_on(quote: Str, new: Str, after: Str) -> Bool {
  if after.is_empty() or after.starts_with(" ") { return takes_space_after(new) }
  punctuation.starts_with_closer(after)
    or (wording.ends_with_word(quote) and wording.ends_with_word(new))
}

// A change that only adds words, at one end of the quotation, needs nothing struck.
fn insertion(change: Change, span: Span, quote: Str) -> Effect? {
  if change.span.start != change.span.end or change.whole is not none { return none }

  if span.end == change.span.start {
    if punctuation.starts_with_closing_mark(change.insert) or change.insert.starts_with("’") {
      return :insert_after(change.insert)
    }

    words = try change.insert.strip_prefix(" ")
    if stands_alone(words) and takes_space_after(quote) { return :insert_after(words) }
  } else if span.start == change.span.start {
    words = try change.insert.strip_suffix(" ")
    if stands_alone(words) and takes_space_before(quote) { return :insert_before(words) }
  }

  none
}

// Whether a person would put a space on each side of these words.
fn stands_alone(words: Str) -> Bool {
  seen = visible(words)
  wording.has_word(seen) and takes_space_before(seen) and takes_space_after(seen)
}

// A dash with a space on one side takes one on the other.
fn takes_space_before(words: Str) -> Bool {
  dashes.any(dash => words.starts_with("{dash} "))
    or not (punctuation.starts_with_closer(words) or closes_up_before(words))
}

fn takes_space_after(words: Str) -> Bool {
  dashes.any(dash => words.ends_with(" {dash}")) or not closes_up_after(words)
}

// A quotation reaches up to this many words or punctuation marks to each side of its change. Past
// that, it's easier to say which occurrence is meant, or to restate the clause.
const max_context = 6

// The phrasings that quote only from within `room`, with the easiest to read first.
pub fn within(text: Str, change: Change, room: Span) -> List<Phrasing> {
  require change.least().is_in(text), room.is_in(text)

  claim every phrasing in result { phrasing.keeps_whole(change) }

  least = change.least()
  var starts: List<Size> = [least.start], ends: List<Size> = [least.end]
  for at in reverse room.start..least.start {
    if starts.size > max_context { break }
    if text[at] != ' ' and boundaries.is_word_boundary(text, at) { starts.push(at) }
  }

  for last in least.end..room.end {
    if ends.size > max_context { break }
    if text[last] != ' ' and boundaries.is_word_boundary(text, last + 1) { ends.push(last + 1) }
  }

  var ranked = List<((Int, Int, Int), Phrasing)>()
  for start in starts {
    for end in ends {
      phrasing = quoting(text, change, Span { start, end }) else continue

      // A cross-reference is a unit, whatever marks it touches.
      roughness = if phrasing.span == change.whole { 0 } else { rough_ends(text, phrasing.span) }
      rank = (phrasing.effort(text), roughness, end - start)
      ranked.push((rank, phrasing))
    }
  }

  ranked.sort_by(((rank, _)) => rank)
  ranked.map(((_, phrasing)) => phrasing)
}

// A stray bracket or a quotation mark inside a quotation is as much trouble as this many words.
const awkward_effort = 5

// How hard the phrasing is to read, counted in words.
pub fn Phrasing.effort(self, text: Str) -> Int {
  quote = @span.of(text)
  inserted = match @effect {
    :strike => 0
    :replace(words) | :insert_after(words) | :insert_before(words) => words.words().count()
  }

  is_awkward = quote.count("(") != quote.count(")")
    or quote.count("[") != quote.count("]")
    or ["“", "”", "\""].any(mark => quote.contains(mark))

  quote.words().count() + inserted + if is_awkward { awkward_effort } else { 0 }
}

// Counts the ends that cut into something a person reads as a unit, such as "$10" or "3(b)".
fn rough_ends(text: Str, span: Span) -> Int {
  starts_cleanly = span.start == 0 or text[span.start - 1] == ' '
  after = text.bytes[span.end..]
  next = if after.first() is some(',' | '.' | ';' | ':' | '!' | '?') { 1 } else { 0 }
  ends_cleanly = after.size == next or after[next] == ' '
  [starts_cleanly, ends_cleanly].count(is_clean => not is_clean)
}

// The claims above are written in these terms.

// If a change updates cross-references, the phrasing strikes all of them and inserts new words.
pub spec fn Phrasing.keeps_whole(self, change: Change) -> Bool {
  whole = change.whole else return true
  @span.start <= whole.start and whole.end <= @span.end and @effect is :replace(_)
}

// Decides what becomes of the spaces beside struck words. That takes two passes, because an edit's
// new words are spaced in between:
// 1. `close_up` goes by the original text. It takes out a space that the struck words leave spare,
//    so that new words are spaced by what will really stand beside them.
// 2. `mend` goes by the text after all the splices, which is only known once those are spaced. It
//    takes out a space beside a dash or inside a quotation, and puts one between words that would
//    run together.
//
// Two strikes with a space between them are neighbors. Each pass lets the earlier one take that
// space first, as it would if they were made one after the other.

import ./characters
import ./punctuation
import ./spans { Span }
import ./splices { Splice }
import ./wording

// What both passes make of a strike with no neighbor. `before` and `after` are how the text will
// read on each side of it.
pub fn made_alone(text: Str, struck: Span, before: Str, after: Str) -> Splice {
  mended_alone(text, with_spare_space(text, struck, struck.of(text)), before, after)
}

// The first pass. It takes splices of whole words, in order, and may join several strikes into one.
pub fn close_up(text: Str, asked: [Splice]) -> List<Splice> {
  require splices.all_fit(text, asked)

  claim is_closed_up(text, asked, result)

  var closed = List<Splice>()
  joined = with_touching_strikes_joined(asked)
  for i, splice in joined {
    invariant is_closed_up(text, joined[..i], closed)

    if not splice.is_strike() {
      closed.push(splice)
    } else if edit closed.last() is some(last)
        and last.is_strike()
        and closed_up_together(text, last.span, splice.span) is some(both) {
      last.span = both
    } else {
      closed.push(strike(with_spare_space(text, splice.span, splice.span.of(text))))
    }
  }

  closed
}

fn strike(span: Span) -> Splice { Splice { span, insert: "" } }

fn with_touching_strikes_joined(asked: [Splice]) -> List<Splice> {
  claim result.filter(has_new_words) == asked.filter(has_new_words)
  claim every at: Int { is_struck(result, at) == is_struck(asked, at) }

  var joined = List<Splice>()
  for splice in asked {
    if edit joined.last() is some(last)
        and last.is_strike()
        and splice.is_strike()
        and last.span.end == splice.span.start {
      last.span = Span { start: last.span.start, end: splice.span.end }
    } else {
      joined.push(splice)
    }
  }

  joined
}

// Widens a stretch that's struck to take in a space that a person would close up along with it.
// `words` are those that were struck last, which are all of it unless it began with a neighbor.
fn with_spare_space(text: Str, struck: Span, words: Str) -> Span {
  claim is_widened_by_spaces(text, struck, result)

  (before, after) = (text[..struck.start], text[struck.end..])
  if before.ends_with(" ") {
    is_spare = nothing_touches(after)
      or punctuation.starts_with_closer(after)
      or wording.ends_with_word(words)
    if is_spare { return Span { start: struck.start - 1, end: struck.end } }
  } else if after.strip_prefix(" ") is some(beyond) {
    is_spare = before.is_empty()
      or punctuation.ends_with_opener(before)
      or (wording.starts_with_word(words) and not wording.would_join(before, beyond))
    if is_spare { return Span { start: struck.start, end: struck.end + 1 } }
  }

  struck
}

fn nothing_touches(after: Str) -> Bool { after.is_empty() or after.starts_with(" ") }

// Makes one strike of two neighbors, if the space between them is sure to go. The first is already
// closed up.
fn closed_up_together(text: Str, first: Span, second: Span) -> Span? {
  both = Span { start: first.start, end: second.end }

  // The first took that space, so the second's words now stand where it begins.
  if first.end == second.start { return with_spare_space(text, both, second.of(text)) }

  // With a space or nothing behind the second, the one between them is spare.
  if text[first.end..second.start] == " " and nothing_touches(text[second.end..]) { return both }
  none
}

// The second pass. It takes splices that are closed up, and returns one for each.
pub fn mend(text: Str, closed: [Splice]) -> List<Splice> {
  require splices.all_fit(text, closed)

  claim are_mended(text, closed, result)

  if not closed.any(splice => splice.is_strike()) { return copy closed }

  reading = splices.apply(text, closed)
  places = splices.placed(closed)

  // `before` is built up along the way, since a space that one strike leaves counts for the next.
  var mended = List<Splice>(), before = ""
  for i, splice in closed {
    before.add(text[(closed.get(i - 1)?.span.end else 0)..splice.span.start])
    after = reading[places[i].end..]
    mended.push(if splice.is_strike() { mended_at(text, closed, i, before, after) } else { splice })
    before.add(mended[i].insert)
  }

  mended
}

// Mends the strike at `i`. Of two neighbors, the first either takes the space between them, which
// leaves nothing to mend, or leaves it all to the second.
fn mended_at(text: Str, closed: [Splice], i: Size, before: Str, after: Str) -> Splice {
  claim closed.get(i) is some(splice) and is_mended(text, splice.span, result)

  struck = closed[i].span
  if gap_to_neighbor(text, closed, i) is some(gap) {
    is_taken = takes_space_after(struck.of(text), before)
    return strike(if is_taken { struck.along_with(gap) } else { struck })
  }

  if gap_to_neighbor(text, closed, i - 1) is some(gap)
      and takes_space_after(closed[i - 1].span.of(text), before.trim_suffix(gap.of(text))) {
    return strike(struck)
  }

  // The next splice may have taken the space that follows this one.
  mended_alone(text[..closed.get(i + 1)?.span.start else text.size], struck, before, after)
}

// What's left between the splices at `i` and `i + 1`, if they're neighbors. It's empty if the
// second has already taken the space.
fn gap_to_neighbor(text: Str, closed: [Splice], i: Int) -> Span? {
  (first, second) = (try closed.get(i), try closed.get(i + 1))
  if not (first.is_strike() and second.is_strike()) { return none }

  gap = Span { start: first.span.end, end: second.span.start }
  if gap.of(text) is "" | " " { gap } else { none }
}

// `struck` is closed up. `before` and `after` are how the text will read on each side of it.
fn mended_alone(text: Str, struck: Span, before: Str, after: Str) -> Splice {
  claim is_mended(text, struck, result)

  words = struck.of(text)
  if text[..struck.start].ends_with(" ") {
    is_taken = takes_space_before(words, before, after)
    strike(if is_taken { Span { start: struck.start - 1, end: struck.end } } else { struck })
  } else if text[struck.end..].starts_with(" ") {
    is_taken = takes_space_after(words, before)
    strike(if is_taken { Span { start: struck.start, end: struck.end + 1 } } else { struck })
  } else {
    Splice { span: struck, insert: if leaves_space(words, before, after) { " " } else { "" } }
  }
}

// In these four, `words` are what's struck, along with any space that the first pass took.
fn has_taken_space(words: Str) -> Bool { words.starts_with(" ") or words.ends_with(" ") }

fn takes_space_before(words: Str, before: Str, after: Str) -> Bool {
  not has_taken_space(words) and is_tight_at(characters.first_seen(after)?.0, before)
}

fn takes_space_after(words: Str, before: Str) -> Bool {
  not has_taken_space(words) and is_tight_at(characters.last_seen(before)?.1, before)
}

// Whether a space has to go where there's none on either side.
fn leaves_space(words: Str, before: Str, after: Str) -> Bool {
  if wording.starts_with_decimal_point(after) {
    return words.starts_with(" ") or wording.ends_with_word(before)
  }

  wording.would_touch(before, after)
    or (has_taken_space(words) and wording.would_join(before, after))
}

// Whether no space belongs between struck words and a mark that they touch.
fn is_tight_at(mark: Char?, before: Str) -> Bool {
  mark == '—' or (mark == '"' and punctuation.has_open_quotation(before))
}

// The claims above are written in these terms.

spec fn is_widened_by_spaces(text: [u8], span: Span, wider: Span) -> Bool {
  wider.start <= span.start
    and span.end <= wider.end
    and every at in wider.start..wider.end { span.start <= at < span.end or text.get(at) == ' ' }
}

// Closing up keeps all the new words where they were put, and strikes all that was to be struck.
// Anything else that it strikes is a space.
pub spec fn is_closed_up(text: Str, asked: [Splice], closed: [Splice]) -> Bool {
  closed.filter(has_new_words) == asked.filter(has_new_words) and every at in 0..text.size {
    if is_struck(asked, at) {
      is_struck(closed, at)
    } else {
      not is_struck(closed, at) or text[at] == ' '
    }
  }
}

spec fn has_new_words(splice: Splice) -> Bool { splice.insert.size > 0 }

spec fn is_struck(made: [Splice], at: Int) -> Bool {
  any splice in made {
    not has_new_words(splice) and splice.span.start <= at < splice.span.end
  }
}

// New words stay as they are. A strike may take in more spaces, or leave one.
pub spec fn are_mended(text: Str, closed: [Splice], mended: [Splice]) -> Bool {
  mended.size == closed.size and every i, splice in closed {
    if has_new_words(splice) {
      mended[i] == splice
    } else {
      is_mended(text, splice.span, mended[i])
    }
  }
}

spec fn is_mended(text: [u8], struck: Span, mended: Splice) -> Bool {
  is_widened_by_spaces(text, struck, mended.span) and (mended.insert == "" or mended.insert == " ")
}

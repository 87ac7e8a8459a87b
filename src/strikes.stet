// Closes up the space where words are struck.

import ./punctuation
import ./splices { Splice }
import ./wording { Span }

// Widens struck words to take in the space that a person would close up along with them.
pub fn with_spare_space(text: Str, struck: Span) -> Span {
  claim is_widened_by_spaces(text, struck, result)

  (before, after) = (text[..struck.start], text[struck.end..])
  if not before.ends_with(" ") { return with_spare_space_after(text, struck, before) }

  is_spare = nothing_touches(after)
    or punctuation.starts_with_closer(after)
    or wording.ends_with_word(struck.of(text))
  if is_spare { Span { start: struck.start - 1, end: struck.end } } else { struck }
}

// The same, for words that stand straight after `before`, with no space between.
fn with_spare_space_after(text: Str, struck: Span, before: Str) -> Span {
  claim is_widened_by_spaces(text, struck, result)

  after = text[struck.end..].strip_prefix(" ") else return struck
  is_spare = before.is_empty()
    or punctuation.ends_with_opener(before)
    or (wording.starts_with_word(struck.of(text)) and not wording.would_join(before, after))
  if is_spare { Span { start: struck.start, end: struck.end + 1 } } else { struck }
}

fn nothing_touches(after: Str) -> Bool { after.is_empty() or after.starts_with(" ") }

// Takes splices of whole words, in order, and removes the spare space around those that only
// strike, as if they were made one after another.
pub fn close_up(text: Str, asked: [Splice]) -> List<Splice> {
  require splices.all_fit(text, asked)

  claim is_closed_up(text, asked, result)

  var closed = List<Splice>()
  joined = with_touching_strikes_joined(asked)
  for i, splice in joined {
    invariant is_closed_up(text, joined[..i], closed)

    if not splice.insert.is_empty() {
      closed.push(splice)
      continue
    }

    struck = splice.span
    if edit closed.last() is some(last) and last.insert.is_empty() {
      // The last strike took the space between them, so these words now stand where it begins.
      if last.span.end == struck.start {
        wider = with_spare_space_after(text, struck, text[..last.span.start])
        last.span = Span { start: last.span.start, end: wider.end }
        continue
      }

      // With a space or nothing behind these words, the one between them is sure to be spare.
      if text[last.span.end..struck.start] == " " and nothing_touches(text[struck.end..]) {
        last.span = Span { start: last.span.start, end: struck.end }
        continue
      }
    }

    closed.push(Splice { span: with_spare_space(text, struck), insert: "" })
  }

  closed
}

fn with_touching_strikes_joined(asked: [Splice]) -> List<Splice> {
  claim result.filter(has_new_words) == asked.filter(has_new_words)
  claim every at: Int { is_struck(result, at) == is_struck(asked, at) }

  var joined = List<Splice>()
  for splice in asked {
    if edit joined.last() is some(last)
        and last.insert.is_empty()
        and splice.insert.is_empty()
        and last.span.end == splice.span.start {
      last.span = Span { start: last.span.start, end: splice.span.end }
    } else {
      joined.push(splice)
    }
  }

  joined
}

spec fn is_widened_by_spaces(text: [u8], span: Span, wider: Span) -> Bool {
  wider.start <= span.start
    and span.end <= wider.end
    and every at in wider.start..wider.end { span.start <= at < span.end or text.get(at) == ' ' }
}

// Closing up keeps all the new words where they were put, and strikes all that was to be struck.
// Anything else that it strikes is a space.
pub spec fn is_closed_up(text: Str, asked: [Splice], closed: [Splice]) -> Bool {
  closed.filter(has_new_words) == asked.filter(has_new_words) and every at in 0..text.size {
    if is_struck(asked, at) {
      is_struck(closed, at)
    } else {
      not is_struck(closed, at) or text[at] == ' '
    }
  }
}

spec fn has_new_words(splice: Splice) -> Bool { splice.insert.size > 0 }

spec fn is_struck(asked: [Splice], at: Int) -> Bool {
  any splice in asked {
    not has_new_words(splice) and splice.span.start <= at < splice.span.end
  }
}

// Takes splices that are closed up, and mends the spacing where they only strike, as it will read
// once all of them are made.
pub fn space_strikes(text: Str, asked: [Splice]) -> List<Splice> {
  require splices.all_fit(text, asked)

  claim are_strikes_spaced(text, asked, result)

  var reading = splices.apply(text, asked), spaced = List<Splice>(), growth = 0, is_settled = false
  for i, splice in asked {
    at = splice.span.start + growth
    growth += splice.insert.size - splice.span.of(text).size
    (before, after) = (reading[..at], reading[at..])

    // The next splice may have taken the space that follows this one.
    next = asked.get(i + 1)
    free = text[..next?.span.start else text.size]
    if not splice.insert.is_empty() or is_settled {
      spaced.push(splice)
      is_settled = false
    } else if next?.insert == "" and free[splice.span.end..] is "" | " " {
      // Two strikes share the space between them. Unless the first closes it up, the second
      // decides.
      is_settled = not splice.span.of(text).starts_with(" ")
        and is_tight_at(wording.last_seen(before)?.1, before)
      end = if is_settled { free.size } else { splice.span.end }
      spaced.push(Splice { span: Span { start: splice.span.start, end }, insert: "" })
    } else {
      mended = spaced_strike(free, splice.span, before, after)

      // A space that's left here keeps the words apart for the next strike too.
      if not mended.insert.is_empty() { reading.insert(at, mended.insert) }
      growth += mended.insert.size
      spaced.push(mended)
    }
  }

  spaced
}

// `struck` is closed up. `before` and `after` are how the text will read on each side of it.
pub fn spaced_strike(text: Str, struck: Span, before: Str, after: Str) -> Splice {
  claim is_strike_spaced(text, struck, result)

  words = struck.of(text)
  has_taken_space = words.starts_with(" ") or words.ends_with(" ")
  var span = struck, insert = ""
  if text[..struck.start].ends_with(" ") {
    if not has_taken_space and is_tight_at(wording.first_seen(after)?.0, before) {
      span = Span { start: struck.start - 1, end: struck.end }
    }
  } else if text[struck.end..].starts_with(" ") {
    if not has_taken_space and is_tight_at(wording.last_seen(before)?.1, before) {
      span = Span { start: struck.start, end: struck.end + 1 }
    }
  } else if wording.starts_with_decimal_point(after) {
    if words.starts_with(" ") or wording.ends_with_word(before) { insert = " " }
  } else if wording.would_touch(before, after)
      or (has_taken_space and wording.would_join(before, after)) {
    insert = " "
  }

  Splice { span, insert }
}

// Whether no space belongs between struck words and a mark that they touch.
fn is_tight_at(mark: Char?, before: Str) -> Bool {
  mark == '—' or (mark == '"' and punctuation.has_open_quotation(before))
}

// New words stay as they are. A strike may take in more spaces, or leave one.
pub spec fn are_strikes_spaced(text: Str, closed: [Splice], spaced: [Splice]) -> Bool {
  spaced.size == closed.size and every i, splice in closed {
    if has_new_words(splice) {
      spaced[i] == splice
    } else {
      is_strike_spaced(text, splice.span, spaced[i])
    }
  }
}

spec fn is_strike_spaced(text: [u8], struck: Span, spaced: Splice) -> Bool {
  is_widened_by_spaces(text, struck, spaced.span) and (spaced.insert == "" or spaced.insert == " ")
}

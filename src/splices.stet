// Exact changes to one clause's text.

import ./wording { Span }

pub data Splice { span: Span, insert: Text }

// Whether the splices are all in the text, in order and apart.
pub fn all_fit(text: Str, splices: [Splice]) -> Bool {
  splices.all(splice => splice.span.is_in(text))
    and wording.are_apart(splices.map(splice => splice.span))
}

pub fn apply(text: Str, splices: [Splice]) -> Text {
  require all_fit(text, splices)

  claim result == spliced(text, splices)

  var out = "", done = 0
  for splice in splices {
    out.add(text[done..splice.span.start])
    out.add(splice.insert)
    done = splice.span.end
  }

  out.add(text[done..])
  out
}

// What a person gets by making the splices one at a time, starting from the last.
pub spec fn spliced(text: [u8], splices: [Splice]) -> [u8] {
  last = splices.last() else return text
  if last.span.end > text.size { return text }
  spliced(text[..last.span.start], splices[..splices.size - 1])
    + last.insert
    + text[last.span.end..]
}

// Whether any of the splices, which are in order and apart, changes some of a stretch.
pub fn reach(splices: [Splice], span: Span) -> Bool {
  next =
    splices.get(splices.partition_point(splice => splice.span.end <= span.start)) else return false
  next.span.start < span.end
}

// Where some stretches stand once the splices are made. Both are in order and apart, and a splice
// changes either all of a stretch or none of it.
pub fn moved(splices: [Splice], spans: [Span]) -> List<Span> {
  var growths: List<Int> = [0]
  for i, splice in splices {
    growths.push(growths[i] + splice.insert.size - (splice.span.end - splice.span.start))
  }

  spans.map(span => Span {
    start: span.start + growths[splices.partition_point(splice => splice.span.end <= span.start)],
    end: span.end + growths[splices.partition_point(splice => splice.span.end <= span.end)],
  })
}

// Whether a text begins with punctuation that's written with no space in front of it.
pub fn starts_with_closer(text: Str) -> Bool {
  seen = wording.from_first_seen(text)
  [",", ".", ";", ":", "!", "?", ")", "]", "”", "’"].any(closer => seen.starts_with(closer))
}

// This leaves out the closers that may begin a word, as they do in ".5" and "’tis".
pub fn starts_with_closing_mark(text: Str) -> Bool {
  var rest = wording.from_first_seen(text)
  starts_with_closer(text) and rest.next_char() != '’' and not wording.starts_with_word(rest)
}

pub fn ends_with_opener(text: Str) -> Bool {
  ["(", "[", "“", "‘"].any(opener => wording.to_last_seen(text).ends_with(opener))
}

// Widens struck words to take in the space that a person would close up along with them.
pub fn with_spare_space(text: Str, struck: Span) -> Span {
  claim is_widened_by_spaces(text, struck, result)

  (before, after) = (text[..struck.start], text[struck.end..])
  if not before.ends_with(" ") { return with_spare_space_after(text, struck, before) }

  is_spare =
    nothing_touches(after) or starts_with_closer(after) or wording.ends_with_word(struck.of(text))
  if is_spare { Span { start: struck.start - 1, end: struck.end } } else { struck }
}

// The same, for words that stand straight after `before`, with no space between.
fn with_spare_space_after(text: Str, struck: Span, before: Str) -> Span {
  claim is_widened_by_spaces(text, struck, result)

  after = text[struck.end..].strip_prefix(" ") else return struck
  is_spare = before.is_empty()
    or ends_with_opener(before)
    or (wording.starts_with_word(struck.of(text)) and not wording.would_join(before, after))
  if is_spare { Span { start: struck.start, end: struck.end + 1 } } else { struck }
}

fn nothing_touches(after: Str) -> Bool { after.is_empty() or after.starts_with(" ") }

// Takes splices of whole words, in order, and removes the spare space around those that only
// strike, as if they were made one after another.
pub fn close_up(text: Str, splices: [Splice]) -> List<Splice> {
  require all_fit(text, splices)

  claim is_closed_up(text, splices, result)

  var closed = List<Splice>()
  joined = with_touching_strikes_joined(splices)
  for i, splice in joined {
    invariant is_closed_up(text, joined[..i], closed)

    if not splice.insert.is_empty() {
      closed.push(splice)
      continue
    }

    struck = splice.span
    if edit closed.last() is some(last) and last.insert.is_empty() {
      // The last strike took the space between them, so these words now stand where it begins.
      if last.span.end == struck.start {
        wider = with_spare_space_after(text, struck, text[..last.span.start])
        last.span = Span { start: last.span.start, end: wider.end }
        continue
      }

      // With a space or nothing behind these words, the one between them is sure to be spare.
      if text[last.span.end..struck.start] == " " and nothing_touches(text[struck.end..]) {
        last.span = Span { start: last.span.start, end: struck.end }
        continue
      }
    }

    closed.push(Splice { span: with_spare_space(text, struck), insert: "" })
  }

  closed
}

fn with_touching_strikes_joined(splices: [Splice]) -> List<Splice> {
  claim result.filter(has_new_words) == splices.filter(has_new_words)
  claim every at: Int { is_struck(result, at) == is_struck(splices, at) }

  var joined = List<Splice>()
  for splice in splices {
    if edit joined.last() is some(last)
        and last.insert.is_empty()
        and splice.insert.is_empty()
        and last.span.end == splice.span.start {
      last.span = Span { start: last.span.start, end: splice.span.end }
    } else {
      joined.push(splice)
    }
  }

  joined
}

spec fn is_widened_by_spaces(text: [u8], span: Span, wider: Span) -> Bool {
  wider.start <= span.start
    and span.end <= wider.end
    and every at in wider.start..wider.end { span.start <= at < span.end or text.get(at) == ' ' }
}

// Closing up keeps all the new words where they were put, and strikes all that was to be struck.
// Anything else that it strikes is a space.
pub spec fn is_closed_up(text: Str, asked: [Splice], closed: [Splice]) -> Bool {
  closed.filter(has_new_words) == asked.filter(has_new_words) and every at in 0..text.size {
    if is_struck(asked, at) {
      is_struck(closed, at)
    } else {
      not is_struck(closed, at) or text[at] == ' '
    }
  }
}

spec fn has_new_words(splice: Splice) -> Bool { splice.insert.size > 0 }

spec fn is_struck(splices: [Splice], at: Int) -> Bool {
  any splice in splices {
    not has_new_words(splice) and splice.span.start <= at < splice.span.end
  }
}

// Takes splices that are closed up and have tidy words, and mends the spacing on each side of those
// words, as it will read once all the splices are made.
pub fn space_out(text: Str, splices: [Splice]) -> List<Splice> {
  require all_fit(text, splices)

  claim result.size == splices.size
    and every i, splice in splices { is_respaced(splice, result[i]) }

  reading = apply(text, splices)
  var spaced = copy splices, growth = 0, space_added_at: Size? = none
  for i, splice in splices {
    // The splices so far have been respaced, and the rest are as they came.
    invariant every done in 0..i { is_respaced(splices[done], spaced[done]) }
    invariant every left in i..splices.size { spaced[left] == splices[left] }

    (words, new) = (splice.span.of(text), splice.insert[..])
    start = splice.span.start + growth
    end = start + new.size
    growth += new.size - words.size
    if new.is_empty() { continue }

    if loses_space_before(reading[..start], words, new) {
      // If words are struck just ahead of these, the space is in front of them.
      first = if splices.get(i - 1)?.span.end == splice.span.start { i - 1 } else { i }
      edit span = spaced[first].span
      span = Span { start: span.start - 1, end: span.end }
    } else if needs_space_before(reading[..start], words, new) and space_added_at != start {
      spaced[i].insert.insert(0, " ")
    }

    if needs_space_after(words, new, reading[end..]) {
      spaced[i].insert.add(" ")
      space_added_at = end
    }
  }

  spaced
}

// The same new words end at the same place. They may gain a space on either side, and what they
// replace may begin earlier.
spec fn is_respaced(asked: Splice, spaced: Splice) -> Bool {
  (words, now) = (asked.insert.bytes, spaced.insert.bytes)
  spaced.span.start <= asked.span.start
    and spaced.span.end == asked.span.end
    and (now == words
      or now == [' '] + words
      or now == words + [' ']
      or now == [' '] + words + [' '])
}

// Takes splices that are closed up, and mends the spacing where they only strike, as it will read
// once all of them are made.
pub fn space_strikes(text: Str, splices: [Splice]) -> List<Splice> {
  require all_fit(text, splices)

  claim are_strikes_spaced(text, splices, result)

  var reading = apply(text, splices), spaced = List<Splice>(), growth = 0, is_settled = false
  for i, splice in splices {
    at = splice.span.start + growth
    growth += splice.insert.size - splice.span.of(text).size
    (before, after) = (reading[..at], reading[at..])

    // The next splice may have taken the space that follows this one.
    next = splices.get(i + 1)
    free = text[..next?.span.start else text.size]
    if not splice.insert.is_empty() or is_settled {
      spaced.push(splice)
      is_settled = false
    } else if next?.insert == "" and free[splice.span.end..] is "" | " " {
      // Two strikes share the space between them. Unless the first closes it up, the second
      // decides.
      is_settled = not splice.span.of(text).starts_with(" ")
        and is_tight_at(wording.last_seen(before)?.1, before)
      end = if is_settled { free.size } else { splice.span.end }
      spaced.push(Splice { span: Span { start: splice.span.start, end }, insert: "" })
    } else {
      mended = spaced_strike(free, splice.span, before, after)

      // A space that's left here keeps the words apart for the next strike too.
      if not mended.insert.is_empty() { reading.insert(at, mended.insert) }
      growth += mended.insert.size
      spaced.push(mended)
    }
  }

  spaced
}

// `struck` is closed up. `before` and `after` are how the text will read on each side of it.
pub fn spaced_strike(text: Str, struck: Span, before: Str, after: Str) -> Splice {
  claim is_strike_spaced(text, struck, result)

  words = struck.of(text)
  has_taken_space = words.starts_with(" ") or words.ends_with(" ")
  var span = struck, insert = ""
  if text[..struck.start].ends_with(" ") {
    if not has_taken_space and is_tight_at(wording.first_seen(after)?.0, before) {
      span = Span { start: struck.start - 1, end: struck.end }
    }
  } else if text[struck.end..].starts_with(" ") {
    if not has_taken_space and is_tight_at(wording.last_seen(before)?.1, before) {
      span = Span { start: struck.start, end: struck.end + 1 }
    }
  } else if wording.starts_with_decimal_point(after) {
    if words.starts_with(" ") or wording.ends_with_word(before) { insert = " " }
  } else if would_touch(before, after) or (has_taken_space and wording.would_join(before, after)) {
    insert = " "
  }

  Splice { span, insert }
}

// Whether no space belongs between struck words and a mark that they touch.
fn is_tight_at(mark: Char?, before: Str) -> Bool {
  mark == '—' or (mark == '"' and has_open_quotation(before))
}

// Straight quotation marks pair up, from the last one that can't open a quotation, as in 12".
fn has_open_quotation(text: Str) -> Bool {
  var is_open = false, rest = text
  while rest.find_last('"') is some(at) and can_open_quotation_after(rest[..at]) {
    is_open = not is_open
    rest = rest[..at]
  }

  is_open
}

fn can_open_quotation_after(text: Str) -> Bool {
  (_, last) = wording.last_seen(text) else return true
  last is ' ' | '—' | '–' | '\'' | ':' | '/' | '\u{2044}' or ends_with_opener(text)
}

// New words stay as they are. A strike may take in more spaces, or leave one.
pub spec fn are_strikes_spaced(text: Str, closed: [Splice], spaced: [Splice]) -> Bool {
  spaced.size == closed.size and every i, splice in closed {
    if has_new_words(splice) {
      spaced[i] == splice
    } else {
      is_strike_spaced(text, splice.span, spaced[i])
    }
  }
}

spec fn is_strike_spaced(text: [u8], struck: Span, spaced: Splice) -> Bool {
  is_widened_by_spaces(text, struck, spaced.span) and (spaced.insert == "" or spaced.insert == " ")
}

// Whether, once the splices are made, none of their new words touches another word, and no two
// words touch where something was struck.
pub fn keeps_words_apart(text: Str, splices: [Splice]) -> Bool {
  require all_fit(text, splices)

  reading = apply(text, splices)
  var growth = 0
  for splice in splices {
    start = splice.span.start + growth
    growth += splice.insert.size - splice.span.of(text).size
    if not splice.insert.is_empty() and wording.visible(splice.insert).is_empty() { continue }

    for seam in [start, start + splice.insert.size] {
      if would_touch(reading[..seam], reading[seam..]) { return false }
    }
  }

  true
}

fn would_touch(left: Str, right: Str) -> Bool {
  wording.ends_with_word(left) and wording.starts_with_word(right)
}

// In these three, `new` replaces `words`.
pub fn loses_space_before(before: Str, words: Str, new: Str) -> Bool {
  claim if wording.starts_with_word(new) { not result }

  before.ends_with(" ") and starts_with_closing_mark(new) and not starts_with_closing_mark(words)
}

fn needs_space_before(before: Str, words: Str, new: Str) -> Bool {
  claim if would_touch(before, new) { result }

  if before.is_empty() or before.ends_with(" ") { return false }
  if starts_with_closing_mark(words) {
    return wording.starts_with_word(new)
      or ["(", "[", "“"].any(opener => wording.from_first_seen(new).starts_with(opener))
  }

  wording.ends_with_word(before) and wording.starts_with_word(new)
}

fn needs_space_after(words: Str, new: Str, after: Str) -> Bool {
  claim if would_touch(new, after) { result }

  if ends_with_pause(new) {
    return not ends_with_pause(words) and wording.starts_with_letter(after)
  }

  wording.ends_with_word(new) and wording.starts_with_word(after)
}

fn ends_with_pause(text: Str) -> Bool {
  [",", ";", ":"].any(mark => wording.to_last_seen(text).ends_with(mark))
}

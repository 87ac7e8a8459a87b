// Spaces a replacement's new words to suit what will stand beside them.

import ./characters
import ./punctuation
import ./spans { Span }
import ./splices { Splice }
import ./wording

// Takes splices that are closed up and have tidy words, and mends the spacing on each side of those
// words, as it will read once all the splices are made.
pub fn space_new_words(text: Str, closed: [Splice]) -> List<Splice> {
  require splices.all_fit(text, closed)

  claim result.size == closed.size and every i, splice in closed { is_respaced(splice, result[i]) }

  reading = splices.apply(text, closed)
  places = splices.placed(closed)
  var spaced = copy closed, space_added_at: Size? = none
  for i, splice in closed {
    // The splices so far have been respaced, and the rest are as they came.
    invariant every done in 0..i { is_respaced(closed[done], spaced[done]) }
    invariant every left in i..closed.size { spaced[left] == closed[left] }

    if splice.is_strike() { continue }

    (words, new) = (splice.span.of(text), splice.insert[..])
    (start, end) = (places[i].start, places[i].end)
    if loses_space_before(reading[..start], words, new) {
      // If words are struck just ahead of these, the space is in front of them.
      first = if closed.get(i - 1)?.span.end == splice.span.start { i - 1 } else { i }
      edit span = spaced[first].span
      span = Span { start: span.start - 1, end: span.end }
    } else if needs_space_before(reading[..start], words, new) and space_added_at != start {
      spaced[i].insert.insert(0, " ")
    }

    if needs_space_after(words, new, reading[end..]) {
      spaced[i].insert.add(" ")
      space_added_at = end
    }
  }

  spaced
}

// The same new words end at the same place. They may gain a space on either side, and what they
// replace may begin earlier.
spec fn is_respaced(asked: Splice, spaced: Splice) -> Bool {
  (words, now) = (asked.insert.bytes, spaced.insert.bytes)
  spaced.span.start <= asked.span.start
    and spaced.span.end == asked.span.end
    and (now == words
      or now == [' '] + words
      or now == words + [' ']
      or now == [' '] + words + [' '])
}

// In these three, `new` replaces `words`.
pub fn loses_space_before(before: Str, words: Str, new: Str) -> Bool {
  claim if wording.starts_with_word(new) { not result }

  before.ends_with(" ")
    and punctuation.starts_with_closing_mark(new)
    and not punctuation.starts_with_closing_mark(words)
}

fn needs_space_before(before: Str, words: Str, new: Str) -> Bool {
  claim if wording.would_touch(before, new) { result }

  if before.is_empty() or before.ends_with(" ") { return false }
  if punctuation.starts_with_closing_mark(words) {
    return wording.starts_with_word(new)
      or ["(", "[", "“"].any(opener => characters.from_first_seen(new).starts_with(opener))
  }

  wording.ends_with_word(before) and wording.starts_with_word(new)
}

fn needs_space_after(words: Str, new: Str, after: Str) -> Bool {
  claim if wording.would_touch(new, after) { result }

  if punctuation.ends_with_pause(new) {
    return not punctuation.ends_with_pause(words) and wording.starts_with_letter(after)
  }

  wording.ends_with_word(new) and wording.starts_with_word(after)
}

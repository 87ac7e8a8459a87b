// Finds where a phrase appears in a text.

import ./blurring
import ./boundaries
import ./spans { Span, are_apart }

// Every offset at which the phrase appears, even inside a word or overlapping itself.
pub fn find_all(text: [u8], phrase: [u8]) -> List<Size> {
  claim every start in result { appears_at(text, phrase, start) }
  claim every start in 0..=text.size {
    if appears_at(text, phrase, start) { result.has(start) }
  }

  claim every i in 1..result.size { result[i - 1] < result[i] }
  claim every i, start in result { count_before(text, phrase, start) == i }
  claim result.size == count_before(text, phrase, text.size + 1)

  var starts = List<Size>(), from = 0
  while from <= text.size {
    invariant every start in starts { start < from and appears_at(text, phrase, start) }
    invariant every i, start in starts { count_before(text, phrase, start) == i }
    invariant from <= text.size + 1 and starts.size == count_before(text, phrase, from)

    at = from + (text[from..].find_bytes(phrase) else break)
    starts.push(at)
    from = at + 1
  }

  starts
}

// How many appearances of the phrase begin ahead of an offset.
pub spec fn count_before(text: [u8], phrase: [u8], offset: Int) -> Int {
  range_list(0, offset).count(start => appears_at(text, phrase, start))
}

// Where a phrase appears as whole words, with the same capitals.
pub fn find_words(text: Str, phrase: Str) -> List<Span> {
  require not phrase.is_empty()

  claim every span: Span { result.has(span) == is_match(text, phrase, span) }

  spans = find_all(text, phrase).map(start => Span { start, end: start + phrase.size })
  prove every span: Span {
    spans.has(span)
      == (appears_at(text, phrase, span.start) and span.end == span.start + phrase.size)
  }

  spans.filter(span => boundaries.is_whole_words(text, span))
}

pub spec fn is_match(text: Str, phrase: Str, span: Span) -> Bool {
  appears_at(text, phrase, span.start)
    and span.end == span.start + phrase.size
    and boundaries.is_whole_words(text, span)
}

// The places where a phrase appears, or none if two careful readers could count them differently.
// They could if it also appears inside a word, overlaps itself, or has a near match such as "Fee"
// for "fee". `blurred` is `blur(text)`.
pub fn clear_places(text: Str, blurred: Str, phrase: Str) -> List<Span>? {
  claim if result is some(spans) {
    every span in spans {
      appears_at(text, phrase, span.start) and span.end == span.start + phrase.size
    }
  }

  claim if result is some(spans) {
    every start in 0..=text.size {
      if appears_at(text, phrase, start) {
        any span in spans { span.start == start }
      }
    }
  }

  claim if result is some(spans) {
    every i in 1..spans.size { spans[i - 1].start < spans[i].start }
  }

  claim if result is some(spans) {
    spans.size == count_before(text, phrase, text.size + 1)
      and every i, span in spans { count_before(text, phrase, span.start) == i }
  }

  if phrase.is_empty() { return none }

  spans = find_all(text, phrase).map(start => Span { start, end: start + phrase.size })
  is_clear = find_all(blurred, blurring.blur(phrase)).size == spans.size
    and boundaries.are_whole_words(text, spans)
    and are_apart(spans)

  if is_clear { spans } else { none }
}

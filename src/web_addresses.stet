// Finds a web address, which is one word whatever marks it has in it.

import unicode
import ./characters { first_seen, is_invisible, is_word_char, last_seen }
import ./spans { Span }
import ./wording

const address_marks = ascii_set(":.")

// Where the web address stands in a stretch of the text that has no spaces.
pub fn address_in(text: Str, stretch: Span) -> Span? {
  run = stretch.of(text)
  start = try start_of_address(run)

  // It ends with its last letter or digit, since a mark after that belongs to the sentence.
  (address, _) =
    unicode.split_suffix_where(run[start..], c => is_invisible(c) or not is_word_char(c))
  Span { start: stretch.start + start, end: stretch.start + start + address.size }
}

fn start_of_address(run: Str) -> Size? {
  claim if result is some(start) { run.is_boundary(start) }

  var from = 0
  while run.bytes[from..].find_in(address_marks) is some(offset) {
    decreases run.size - from

    mark = from + offset
    if ahead_of_address(run[..mark], run[mark..]) is some(ahead)
        and not wording.ends_with_word(ahead) {
      return ahead.size
    }

    from = mark + 1
  }

  none
}

// The text ahead of “http://”, “https://” or “www.”, if `rest` begins with its colon or its point.
fn ahead_of_address(head: Str, rest: Str) -> Str? {
  (mark, tail) = try first_seen(rest)
  if mark == '.' { return without_seen_suffix(head, "www") }

  has_slashes = first_seen(tail) is some(('/', more)) and first_seen(more) is some(('/', _))
  if not has_slashes { return none }
  without_seen_suffix(head, "https") else without_seen_suffix(head, "http")
}

// The suffix is in small ASCII letters, and may be typed with any capitals.
fn without_seen_suffix(text: Str, suffix: [u8]) -> Str? {
  claim if result is some(ahead) { text.is_boundary(ahead.size) }

  var head = text
  for letter in reverse suffix {
    invariant text.is_boundary(head.size) and head == text[..head.size]

    (ahead, char) = try last_seen(head)
    if char.lower_ascii() != Char(letter) { return none }
    head = ahead
  }

  head
}

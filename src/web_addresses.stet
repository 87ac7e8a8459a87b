// Finds a web address, which is one word whatever marks it has in it.

import unicode
import ./characters { first_seen, is_invisible, is_word_char, last_seen }
import ./wording

const address_marks = ascii_set(":.")

// Where the web address begins and ends in a text that has no spaces.
pub fn address_in(run: Str) -> (Size, Size)? {
  var from = 0
  while run.bytes[from..].find_in(address_marks) is some(offset) {
    decreases run.size - from

    mark = from + offset
    if ahead_of_address(run[..mark], run[mark..]) is some(ahead)
        and not wording.ends_with_word(ahead) {
      (worded, _) = unicode.split_suffix_where(run, c => is_invisible(c) or not is_word_char(c))
      return (ahead.size, worded.size)
    }

    from = mark + 1
  }

  none
}

// The text ahead of “http://”, “https://” or “www.”, if `rest` begins with its colon or its point.
fn ahead_of_address(head: Str, rest: Str) -> Str? {
  (mark, tail) = try first_seen(rest)
  if mark == '.' { return without_seen_suffix(head, "www") }

  has_slashes = first_seen(tail) is some(('/', more)) and first_seen(more) is some(('/', _))
  if not has_slashes { return none }
  without_seen_suffix(head, "https") else without_seen_suffix(head, "http")
}

// The suffix is in small ASCII letters, and may be typed with any capitals.
fn without_seen_suffix(text: Str, suffix: [u8]) -> Str? {
  var head = text
  for letter in reverse suffix {
    (ahead, char) = try last_seen(head)
    if char.lower_ascii() != Char(letter) { return none }
    head = ahead
  }

  head
}

// Finds where a text can be cut without splitting a word.

import ./characters { first_seen, is_digit, is_mark, is_word_char, last_seen }
import ./spans { Span }
import ./web_addresses
import ./wording

// Whether the text can be cut here without splitting a word.
pub fn is_word_boundary(text: Str, at: Size) -> Bool {
  claim never panics
  claim terminates

  var cutter = Cutter { text }
  cutter.can_cut(at)
}

// Finds word boundaries. A web address may begin anywhere since the last space, and some texts have
// no spaces, so this remembers the last `run` between two, and where the address in it stands.
type Cutter { text: Str, run: Span = Span { start: 0, end: 0 }, address: Span? = none }

fn Cutter.can_cut(edit self, at: Size) -> Bool {
  if not is_boundary_by_neighbors(@text, at) { return false }

  (head, rest) = (@text[..at], @text[at..])
  if head.ends_with(" ") or rest.starts_with(" ") { return true }
  if not @run.start <= at <= @run.end {
    @run = Span { start: (head.find_last(' ') else -1) + 1, end: at + rest.find_or_end(' ') }
    @address = web_addresses.address_in(@text, @run)
  }

  not (@address is some(address) and address.start < at < address.end)
}

// Whether the text can be cut here, going by just the nearest characters.
fn is_boundary_by_neighbors(text: Str, at: Size) -> Bool {
  if not text.is_boundary(at) { return false }

  (before_left, left) = last_seen(text[..at]) else return true
  (right, after_right) = first_seen(text[at..]) else return true
  if is_mark(right) or (is_word_char(left) and is_word_char(right)) { return false }
  if left == '.' and is_digit(right) { return false }

  is_after_apostrophe =
    left is '\'' | '’' and wording.ends_with_word(before_left) and is_word_char(right)
  not (is_after_apostrophe
    or wording.is_joiner(before_left, left, text[at..])
    or wording.is_joiner(text[..at], right, after_right))
}

// Every offset at which the text can be cut, in order, including both of its ends.
pub fn word_boundaries(text: Str) -> List<Size> {
  var cutter = Cutter { text }
  List<Size>.filled_by(text.size + 1, at => at).filter(at => cutter.can_cut(at))
}

pub fn is_whole_words(text: Str, span: Span) -> Bool {
  claim never panics
  claim terminates

  is_word_boundary(text, span.start) and is_word_boundary(text, span.end)
}

// The same, for many stretches in order. Asking about each in turn would look for a web address
// afresh every time, which takes quadratic time in a text with no spaces.
pub fn are_whole_words(text: Str, spans: [Span]) -> Bool {
  var cutter = Cutter { text }
  spans.all(span => cutter.can_cut(span.start) and cutter.can_cut(span.end))
}

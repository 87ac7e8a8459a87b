// What a person sees in a clause's text: its spacing, its words, and where a phrase appears.

import unicode

// Whether a text is one line, with single plain spaces between its words. Other spacing can't be
// told apart on paper, so no instruction could say exactly what to do with it.
pub fn is_tidy(text: Str) -> Bool {
  if text.starts_with(" ") or text.ends_with(" ") or text.contains("  ") { return false }
  for char in text.chars {
    if char != ' ' and is_spacing(char) { return false }
  }

  true
}

fn is_spacing(char: Char) -> Bool { char.is_space() or unicode.category(char) is :control }

pub fn tidy(text: Str) -> Text {
  unicode.split_where(text, is_spacing).filter(word => not word.is_empty()).join(" ")
}

// A stretch of a text, in bytes.
pub data Span { start: Size, end: Size } where start <= end

pub fn Span.is_in(self, text: Str) -> Bool { text.is_boundary(@start) and text.is_boundary(@end) }

pub fn Span.of(self, text: Str) -> Str {
  require @is_in(text)

  text[@start..@end]
}

// The shortest stretch that takes in both.
pub fn Span.along_with(self, other: Span) -> Span {
  Span { start: min(@start, other.start), end: max(@end, other.end) }
}

pub fn Span.without_end_spaces(self, text: Str) -> Span {
  rest = @of(text).trim_start()
  start = @end - rest.size
  Span { start, end: start + rest.trim_end().size }
}

// Whether a character leaves nothing on paper, like a soft hyphen or a zero-width space.
pub fn is_invisible(char: Char) -> Bool {
  char >= '\u{ad}' and unicode.is_default_ignorable(char) and not is_mark(char)
}

pub fn visible(text: Str) -> Text {
  if text.bytes.is_ascii() { text } else { unicode.split_where(text, is_invisible).join("") }
}

pub fn from_first_seen(text: Str) -> Str { unicode.split_prefix_where(text, is_invisible).1 }

pub fn to_last_seen(text: Str) -> Str { unicode.split_suffix_where(text, is_invisible).0 }

// The last character that a person sees, and the text ahead of it.
pub fn last_seen(text: Str) -> (Str, Char)? {
  var head = to_last_seen(text)
  char = try head.next_back()
  (head, char)
}

// The first character that a person sees, and the text after it.
pub fn first_seen(text: Str) -> (Char, Str)? {
  var tail = from_first_seen(text)
  char = try tail.next_char()
  (char, tail)
}

fn is_mark(char: Char) -> Bool {
  unicode.category(char) is :nonspacing_mark | :spacing_mark | :enclosing_mark
}

pub fn is_digit(char: Char) -> Bool {
  match char {
    '¼'..='¾' | '⅐'..='⅟' | '↉' => true
    '⁰' | '¹' | '²' | '³' | '⁴'..='⁹' | '₀'..='₉' => true
    else => unicode.is_digit(char)
  }
}

pub fn is_word_char(char: Char) -> Bool {
  unicode.is_letter(char) or is_digit(char) or is_mark(char)
}

pub fn has_word(text: Str) -> Bool {
  for char in text.chars {
    if is_word_char(char) { return true }
  }

  false
}

pub fn starts_with_word(text: Str) -> Bool { first_seen(text) is some((c, _)) and is_word_char(c) }

pub fn starts_with_letter(text: Str) -> Bool {
  first_seen(text) is some((c, _)) and unicode.is_letter(c)
}

pub fn ends_with_word(text: Str) -> Bool { last_seen(text) is some((_, c)) and is_word_char(c) }

// Whether a text begins with a number such as ".50".
pub fn starts_with_decimal_point(text: Str) -> Bool {
  first_seen(text) is some(('.', rest)) and first_seen(rest) is some((c, _)) and is_digit(c)
}

// Whether a character holds one word together, as in "twenty-five", "can't", "10:30" and
// "club.org". The possessive in "member's" or "MEMBER'S" is a word of its own, so that a
// replacement reaches what comes before it.
fn is_joiner(before: Str, char: Char, after: Str) -> Bool {
  (_, left) = last_seen(before) else return false
  (right, rest) = first_seen(after) else return false
  if not (is_word_char(left) and is_word_char(right)) { return false }
  match char {
    '-' | '\u{2010}' | '\u{2011}' | '.' | '@' | '_' => true
    '\'' | '’' => not (right is 's' | 'S' and not starts_with_word(rest))
    ',' | ':' | '/' | '\u{2044}' => is_digit(left) and is_digit(right)
    else => false
  }
}

// Whether a word of each text would touch the other's, with nothing to see between them.
pub fn would_touch(left: Str, right: Str) -> Bool {
  ends_with_word(left) and starts_with_word(right)
}

// Whether a mark where two texts meet would hold a word of each together.
pub fn would_join(left: Str, right: Str) -> Bool {
  (last_seen(left) is some((head, char)) and is_joiner(head, char, right))
    or (first_seen(right) is some((char, tail)) and is_joiner(left, char, tail))
}

// Whether the text can be cut here without splitting a word.
pub fn is_word_boundary(text: Str, at: Size) -> Bool {
  claim never panics
  claim terminates

  var cutter = Cutter { text }
  cutter.can_cut(at)
}

// Finds word boundaries. A web address may begin anywhere since the last space, and some texts have
// no spaces, so this remembers the last `run` between two, and where the address in it stands.
type Cutter { text: Str, run: (Int, Int) = (0, 0), address: (Int, Int)? = none }

fn Cutter.can_cut(edit self, at: Size) -> Bool {
  if not is_boundary_by_neighbors(@text, at) { return false }

  (head, rest) = (@text[..at], @text[at..])
  if head.ends_with(" ") or rest.starts_with(" ") { return true }
  if not @run.0 <= at <= @run.1 {
    (start, end) = ((head.find_last(' ') else -1) + 1, at + rest.find_or_end(' '))
    @run = (start, end)
    @address = web_address_in(@text[start..end]).map(((from, to)) => (start + from, start + to))
  }

  not (@address is some((from, to)) and from < at < to)
}

// Whether the text can be cut here, going by just the nearest characters.
fn is_boundary_by_neighbors(text: Str, at: Size) -> Bool {
  if not text.is_boundary(at) { return false }

  (before_left, left) = last_seen(text[..at]) else return true
  (right, after_right) = first_seen(text[at..]) else return true
  if is_mark(right) or (is_word_char(left) and is_word_char(right)) { return false }
  if left == '.' and is_digit(right) { return false }

  is_after_apostrophe = left is '\'' | '’' and ends_with_word(before_left) and is_word_char(right)
  not (is_after_apostrophe
    or is_joiner(before_left, left, text[at..])
    or is_joiner(text[..at], right, after_right))
}

const address_marks = ascii_set(":.")

// Where the web address begins and ends in a text that has no spaces.
fn web_address_in(run: Str) -> (Size, Size)? {
  var from = 0
  while run.bytes[from..].find_in(address_marks) is some(offset) {
    decreases run.size - from

    mark = from + offset
    if ahead_of_address(run[..mark], run[mark..]) is some(ahead) and not ends_with_word(ahead) {
      (worded, _) = unicode.split_suffix_where(run, c => is_invisible(c) or not is_word_char(c))
      return (ahead.size, worded.size)
    }

    from = mark + 1
  }

  none
}

// The text ahead of “http://”, “https://” or “www.”, if `rest` begins with its colon or its point.
fn ahead_of_address(head: Str, rest: Str) -> Str? {
  (mark, tail) = try first_seen(rest)
  if mark == '.' { return without_seen_suffix(head, "www") }

  has_slashes = first_seen(tail) is some(('/', more)) and first_seen(more) is some(('/', _))
  if not has_slashes { return none }
  without_seen_suffix(head, "https") else without_seen_suffix(head, "http")
}

// The suffix is in small ASCII letters, and may be typed with any capitals.
fn without_seen_suffix(text: Str, suffix: [u8]) -> Str? {
  var head = text
  for letter in reverse suffix {
    (ahead, char) = try last_seen(head)
    if char.lower_ascii() != Char(letter) { return none }
    head = ahead
  }

  head
}

// Every offset at which the text can be cut, in order, including both of its ends.
pub fn word_boundaries(text: Str) -> List<Size> {
  var cutter = Cutter { text }
  List<Size>.filled_by(text.size + 1, at => at).filter(at => cutter.can_cut(at))
}

pub fn is_whole_words(text: Str, span: Span) -> Bool {
  claim never panics
  claim terminates

  is_word_boundary(text, span.start) and is_word_boundary(text, span.end)
}

// Every offset at which the phrase appears, even inside a word or overlapping itself.
pub fn find_all(text: [u8], phrase: [u8]) -> List<Size> {
  claim every start in result { appears_at(text, phrase, start) }
  claim every start in 0..=text.size {
    if appears_at(text, phrase, start) { result.has(start) }
  }

  claim every i in 1..result.size { result[i - 1] < result[i] }
  claim every i, start in result { count_before(text, phrase, start) == i }
  claim result.size == count_before(text, phrase, text.size + 1)

  var starts = List<Size>(), from = 0
  while from <= text.size {
    invariant every start in starts { start < from and appears_at(text, phrase, start) }
    invariant every i, start in starts { count_before(text, phrase, start) == i }
    invariant from <= text.size + 1 and starts.size == count_before(text, phrase, from)

    at = from + (text[from..].find_bytes(phrase) else break)
    starts.push(at)
    from = at + 1
  }

  starts
}

// How many appearances of the phrase begin ahead of an offset.
pub spec fn count_before(text: [u8], phrase: [u8], offset: Int) -> Int {
  range_list(0, offset).count(start => appears_at(text, phrase, start))
}

// Where a phrase appears as whole words, with the same capitals.
pub fn find_words(text: Str, phrase: Str) -> List<Span> {
  require not phrase.is_empty()

  claim every span: Span { result.has(span) == is_match(text, phrase, span) }

  spans = find_all(text, phrase).map(start => Span { start, end: start + phrase.size })
  prove every span: Span {
    spans.has(span)
      == (appears_at(text, phrase, span.start) and span.end == span.start + phrase.size)
  }

  spans.filter(span => is_whole_words(text, span))
}

pub spec fn is_match(text: Str, phrase: Str, span: Span) -> Bool {
  appears_at(text, phrase, span.start)
    and span.end == span.start + phrase.size
    and is_whole_words(text, span)
}

// Drops what a reader might overlook: capitals, accents, ligatures, the shapes of quotation marks
// and dashes, and invisible characters. It works a character at a time, so if one text contains
// another, it still does after both are blurred.
pub fn blur(text: Str) -> Text {
  if text.bytes.is_ascii() { return text.lower_ascii() }

  var blurred = ""
  for char in unicode.nfkd(text).chars {
    if is_mark(char) or is_invisible(char) { continue }
    blurred.push_char(match char {
      '‘' | '’' | '‚' | '‛' | 'ʼ' | '′' => '\''
      '“' | '”' | '„' | '\u{201f}' => '"'
      '\u{2010}'..='\u{2015}' | '−' => '-'
      'ı' => 'i'  // Its capital is the same as that of i.
      else => char
    })
  }

  unicode.fold_full(blurred)
}

// For each stretch of `blur(text)`, the characters of the text that it came from. None is empty.
pub fn unblur(text: Str, blurred: [Span]) -> List<Span> {
  if text.bytes.is_ascii() { return blurred.list() }

  var sources = List<Span>()
  for (at, char) in unicode.char_indices(text) {
    source = Span { start: at, end: at + char.utf8_size() }
    sources.grow_by(if char.utf8_size() == 1 { 1 } else { blur(source.of(text)).size }, source)
  }

  blurred.map(span => Span { start: sources[span.start].start, end: sources[span.end - 1].end })
}

// The places where a phrase appears, or none if two careful readers could count them differently.
// They could if it also appears inside a word, overlaps itself, or has a near match such as "Fee"
// for "fee". `blurred` is `blur(text)`.
pub fn clear_places(text: Str, blurred: Str, phrase: Str) -> List<Span>? {
  claim if result is some(spans) {
    every span in spans {
      appears_at(text, phrase, span.start) and span.end == span.start + phrase.size
    }
  }

  claim if result is some(spans) {
    every start in 0..=text.size {
      if appears_at(text, phrase, start) {
        any span in spans { span.start == start }
      }
    }
  }

  claim if result is some(spans) {
    every i in 1..spans.size { spans[i - 1].start < spans[i].start }
  }

  claim if result is some(spans) {
    spans.size == count_before(text, phrase, text.size + 1)
      and every i, span in spans { count_before(text, phrase, span.start) == i }
  }

  if phrase.is_empty() { return none }

  spans = find_all(text, phrase).map(start => Span { start, end: start + phrase.size })
  var cutter = Cutter { text }
  is_clear = find_all(blurred, blur(phrase)).size == spans.size
    and spans.all(span => cutter.can_cut(span.start) and cutter.can_cut(span.end))
    and are_apart(spans)

  if is_clear { spans } else { none }
}

// Whether each span ends before the next one starts, or just as it does.
pub fn are_apart(spans: [Span]) -> Bool {
  for i in 1..spans.size {
    if spans[i - 1].end > spans[i].start { return false }
  }

  true
}

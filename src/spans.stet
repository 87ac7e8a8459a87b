// A stretch of a text, in bytes.
pub data Span { start: Size, end: Size } where start <= end

pub fn Span.is_in(self, text: Str) -> Bool { text.is_boundary(@start) and text.is_boundary(@end) }

pub fn Span.of(self, text: Str) -> Str {
  require @is_in(text)

  text[@start..@end]
}

// The shortest stretch that takes in both.
pub fn Span.along_with(self, other: Span) -> Span {
  Span { start: min(@start, other.start), end: max(@end, other.end) }
}

pub fn Span.without_end_spaces(self, text: Str) -> Span {
  rest = @of(text).trim_start()
  start = @end - rest.size
  Span { start, end: start + rest.trim_end().size }
}

// Whether each span ends before the next one starts, or just as it does.
pub fn are_apart(spans: [Span]) -> Bool {
  for i in 1..spans.size {
    if spans[i - 1].end > spans[i].start { return false }
  }

  true
}

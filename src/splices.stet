// Exact changes to one clause's text.

import ./spans { Span, are_apart }

pub data Splice { span: Span, insert: Text }

pub fn Splice.is_strike(self) -> Bool { @insert.is_empty() }

// Whether the splices are all in the text, in order and apart.
pub fn all_fit(text: Str, splices: [Splice]) -> Bool {
  splices.all(splice => splice.span.is_in(text)) and are_apart(splices.map(splice => splice.span))
}

pub fn apply(text: Str, splices: [Splice]) -> Text {
  require all_fit(text, splices)

  claim result == spliced(text, splices)

  var out = "", done = 0
  for splice in splices {
    out.add(text[done..splice.span.start])
    out.add(splice.insert)
    done = splice.span.end
  }

  out.add(text[done..])
  out
}

// What a person gets by making the splices one at a time, starting from the last.
pub spec fn spliced(text: [u8], splices: [Splice]) -> [u8] {
  last = splices.last() else return text
  if last.span.end > text.size { return text }
  spliced(text[..last.span.start], splices[..splices.size - 1])
    + last.insert
    + text[last.span.end..]
}

// Whether any of the splices, which are in order and apart, changes some of a stretch.
pub fn reach(splices: [Splice], span: Span) -> Bool {
  next =
    splices.get(splices.partition_point(splice => splice.span.end <= span.start)) else return false
  next.span.start < span.end
}

// Where each splice's new words stand once all the splices are made.
pub fn placed(splices: [Splice]) -> List<Span> {
  growth = growth_by_count(splices)
  List.filled_by(splices.size, i => {
    Span { start: splices[i].span.start + growth[i], end: splices[i].span.end + growth[i + 1] }
  })
}

// Where some stretches stand once the splices are made. Each splice is either inside a stretch or
// outside it, and one that only adds words at a stretch's start or end counts as inside.
pub fn moved(splices: [Splice], spans: [Span]) -> List<Span> {
  growth = growth_by_count(splices)
  spans.map(span => Span {
    start: span.start + growth[splices.partition_point(splice => splice.span.start < span.start)],
    end: span.end + growth[splices.partition_point(splice => splice.span.end <= span.end)],
  })
}

// How much longer the text is after none of the splices, after the first, after two and so on.
fn growth_by_count(splices: [Splice]) -> List<Int> {
  var growth = List.filled(splices.size + 1, 0)
  for i, splice in splices {
    growth[i + 1] = growth[i] + splice.insert.size - (splice.span.end - splice.span.start)
  }

  growth
}

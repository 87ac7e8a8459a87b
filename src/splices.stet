// Exact changes to one clause's text.

import ./wording { Span }

pub data Splice { span: Span, insert: Text }

// Whether the splices are all in the text, in order and apart.
pub fn all_fit(text: Str, splices: [Splice]) -> Bool {
  splices.all(splice => splice.span.is_in(text))
    and wording.are_apart(splices.map(splice => splice.span))
}

pub fn apply(text: Str, splices: [Splice]) -> Text {
  require all_fit(text, splices)

  var out = "", done = 0
  for splice in splices {
    out.add(text[done..splice.span.start])
    out.add(splice.insert)
    done = splice.span.end
  }

  out.add(text[done..])
  out
}

// Whether a text begins with punctuation that's written with no space in front of it.
pub fn starts_with_closer(text: Str) -> Bool {
  [",", ".", ";", ":", "!", "?", ")", "]", "”", "’"].any(closer => text.starts_with(closer))
}

pub fn ends_with_opener(text: Str) -> Bool {
  ["(", "[", "“", "‘"].any(opener => text.ends_with(opener))
}

// Widens struck words to take in the space that a person would close up along with them.
pub fn with_spare_space(text: Str, struck: Span) -> Span {
  (before, words, after) = (text[..struck.start], struck.of(text), text[struck.end..])
  nothing_follows = after.is_empty() or after.starts_with(" ")
  if before.ends_with(" ") {
    is_spare = nothing_follows or starts_with_closer(after) or wording.ends_with_word(words)
    if is_spare { return Span { start: struck.start - 1, end: struck.end } }
  } else if after.starts_with(" ") {
    is_spare = before.is_empty() or ends_with_opener(before) or wording.starts_with_word(words)
    if is_spare { return Span { start: struck.start, end: struck.end + 1 } }
  }

  struck
}

// Takes splices of whole words, in order, and removes the spare space around those that only
// strike.
pub fn close_up(text: Str, splices: [Splice]) -> List<Splice> {
  require all_fit(text, splices)

  // Neighbors are struck as one, or both might take the space between them.
  var joined = List<Splice>()
  for splice in splices {
    if edit joined.last() is some(last)
        and last.insert.is_empty()
        and splice.insert.is_empty()
        and text[last.span.end..splice.span.start].is_blank() {
      last.span = Span { start: last.span.start, end: splice.span.end }
    } else {
      joined.push(splice)
    }
  }

  for edit splice in joined {
    if splice.insert.is_empty() { splice.span = with_spare_space(text, splice.span) }
  }

  joined
}

// The form of a text in which a phrase and its near matches are all alike.

import unicode
import ./characters { is_invisible, is_mark }
import ./spans { Span }

// Drops what a reader might overlook: capitals, accents, ligatures, the shapes of quotation marks
// and dashes, and invisible characters. It works a character at a time, so if one text contains
// another, it still does after both are blurred.
pub fn blur(text: Str) -> Text {
  if text.bytes.is_ascii() { return text.lower_ascii() }

  var blurred = ""
  for char in unicode.nfkd(text).chars {
    if is_mark(char) or is_invisible(char) { continue }
    blurred.push_char(match char {
      '‘' | '’' | '‚' | '‛' | 'ʼ' | '′' => '\''
      '“' | '”' | '„' | '\u{201f}' => '"'
      '\u{2010}'..='\u{2015}' | '−' => '-'  // These are the hyphens and dashes, and the minus sign.
      'ı' => 'i'                            // Its capital is the same as that of i.
      else => char
    })
  }

  unicode.fold_full(blurred)
}

// For each stretch of `blur(text)`, the characters of the text that it came from. None is empty.
pub fn unblur(text: Str, blurred: [Span]) -> List<Span> {
  if text.bytes.is_ascii() { return blurred.list() }

  var sources = List<Span>()
  for (at, char) in unicode.char_indices(text) {
    source = Span { start: at, end: at + char.utf8_size() }
    sources.grow_by(if char.utf8_size() == 1 { 1 } else { blur(source.of(text)).size }, source)
  }

  blurred.map(span => Span { start: sources[span.start].start, end: sources[span.end - 1].end })
}

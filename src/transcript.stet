// A text as a person would copy it from paper, which is where an edit looks for its words. It
// doesn't show whether a word was typed with a ligature or a soft hyphen.

import unicode
import ./characters
import ./searching
import ./spans { Span }

// A character of the source, and what stands for it in the transcript, which may be nothing.
data Swap { source: Span, copied: Span }

// The swaps are in order. All the rest of the text is as it is in the source.
pub type Transcript { pub readonly text: Text, swaps: List<Swap> }

pub Transcript is Equal

// Invisible characters are left out, ligatures are spelled out, and there's one way to write a
// hyphen, an apostrophe or an accented letter. Words begin and end where they did in the source.
pub fn Transcript.new(source: Str) -> Transcript {
  if source.bytes.is_ascii() { return Transcript { text: source, swaps: [] } }

  var text = "", swaps = List<Swap>()
  for (at, char) in unicode.char_indices(source) {
    typed = Span { start: at, end: at + char.utf8_size() }
    start = text.size
    match char {
      '’' => text.push('\'')
      // These are the ligatures.
      '\u{fb00}'..='\u{fb06}' => text.add(unicode.nfkd(typed.of(source)))
      _ if characters.is_hyphen(char) => text.push('-')
      _ if characters.is_invisible(char) => {}
      _ if char >= 'À' and characters.is_word_char(char) => text.add(unicode.nfd(typed.of(source)))
      else => text.push_char(char)
    }

    if text[start..] != typed.of(source) {
      swaps.push(Swap { source: typed, copied: Span { start, end: text.size } })
    }
  }

  Transcript { text, swaps }
}

// A phrase in the form that `find` looks for.
pub fn sought(phrase: Str) -> Text { Transcript(phrase).text.trim() }

// The stretches of the source where a sought phrase appears as whole words.
pub fn Transcript.find(self, phrase: Str) -> List<Span> {
  require not phrase.is_empty()

  claim every span: Span { result.has(span) == @is_match(phrase, span) }

  searching.find_words(@text, phrase).map(words => @source_of(words))
}

pub spec fn Transcript.is_match(self, phrase: Str, span: Span) -> Bool {
  any words: Span {
    searching.is_match(@text, phrase, words) and @source_of(words) == span
  }
}

pub fn Transcript.source_of(self, words: Span) -> Span {
  Span { start: @in_source(words.start), end: @in_source(words.end) }
}

// Where an offset of the source is in the transcript.
pub fn Transcript.copy_of(self, at: Size) -> Size {
  last = @swaps[..@swaps.partition_point(swap => swap.source.end <= at)].last() else return at
  last.copied.end + (at - last.source.end)
}

// Invisible characters go with what comes after them, unless that's a space or nothing. So words
// that are replaced never leave one behind to hide a space from the spacing rules.
fn Transcript.in_source(self, at: Size) -> Size {
  is_before_space = at == @text.size or @text[at] == ' '
  passed = @swaps.partition_point(swap => {
    swap.copied.start < at or (swap.copied.start == at and is_before_space)
  })

  last = @swaps[..passed].last() else return at
  last.source.end + (at - last.copied.end)
}

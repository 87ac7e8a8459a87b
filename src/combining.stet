// Finds the parts of a document in which one change is made to every appearance of a phrase.

import ./actions { Part }
import ./blurring
import ./outline { Id, Outline, root }
import ./searching
import ./spans { Span }

// The whole document is blurred into one text, so that any part of it can be searched at once. The
// clauses' numbers are in there too, since a reader might take one for an appearance of "(b)".
pub type Searcher { original: read Outline, blurred: Text, own_texts: List<Span> }

pub fn Searcher.new(original: Outline) -> Searcher {
  var blurred = "", own_texts = List<Span>()
  for entry in original.entries {
    blurred.add("\n{blurring.blur(entry.label)}\n")
    start = blurred.size
    blurred.add(blurring.blur(entry.text))
    own_texts.push(Span { start, end: blurred.size })
  }

  Searcher { original, blurred, own_texts }
}

// Every appearance or near match of a phrase in the text under an entry, in order. Each is an entry
// and a stretch of its blurred text. A bare accent has none, since blurring leaves nothing of it.
pub fn Searcher.find(self, phrase: Str, within: Id) -> List<(Id, Span)> {
  blurred_phrase = blurring.blur(phrase)
  if blurred_phrase.is_blank() { return [] }

  part = @stretch(within, @original.entries[within].end)
  searching.find_all(part.of(@blurred), blurred_phrase).filter_map(offset => {
    at = @own_texts.partition_point(own => own.end <= part.start + offset)

    // This is none in a clause's number.
    start = try Size.of(part.start + offset - @own_texts[at].start)
    (at, Span { start, end: start + blurred_phrase.size })
  })
}

// `covered` holds the indexes of the places that lie in the parts.
pub data Cover { parts: List<Part> = [], covered: List<Size> = [] }

// `places` has the entry of each place where the phrase gets the change, in order. Returns the
// largest parts that have no other appearance or near match, each cited as narrowly as it can be.
pub fn Searcher.cover(self, phrase: Str, places: [Id]) -> Cover {
  var cover = Cover {}
  blurred_phrase = blurring.blur(phrase)
  if not blurred_phrase.is_empty() and not places.is_empty() {
    @cover_under(edit cover, blurred_phrase, root, places, 0)
  }

  cover
}

// Here `places` has just those under one entry, and `offset` is the index of the first.
// allow(may-not-terminate): each call goes one level down the outline.
fn Searcher.cover_under(self, edit cover: Cover, phrase: Str, at: Id, places: [Id], offset: Size) {
  entry = @original.entries[at]
  own = places.count(place => place == at)
  by_child = places[own..].chunks_by(place => @child_holding(at, place))
  is_all_in_one_child = own == 0 and by_child.size == 1
  if not is_all_in_one_child and @count(phrase, at, entry.end) == places.size {
    cover.add(
      if at == root { :whole_document } else { :clause(entry.citation) },
      offset,
      places.size,
    )
    return
  }

  if own > 0 and not entry.children.is_empty() and @count(phrase, at, at + 1) == own {
    cover.add(:opening_words(entry.citation), offset, own)
  }

  var done = own
  for group in by_child {
    @cover_under(edit cover, phrase, @child_holding(at, group[0]), group, offset + done)
    done += group.size
  }
}

fn Cover.add(edit self, take part: Part, offset: Size, count: Size) {
  @parts.push(part)
  for index in offset..offset + count { @covered.push(index) }
}

fn Searcher.child_holding(self, parent: Id, descendant: Id) -> Id {
  children = @original.entries[parent].children
  children[children.partition_point(child => child <= descendant) - 1]
}

// Counts a blurred phrase in the entries from `first` up to `end`.
fn Searcher.count(self, phrase: Str, first: Id, end: Id) -> Size {
  searching.find_all(@stretch(first, end).of(@blurred), phrase).size
}

fn Searcher.stretch(self, first: Id, end: Id) -> Span {
  Span { start: @own_texts[first].start, end: @own_texts[end - 1].end }
}

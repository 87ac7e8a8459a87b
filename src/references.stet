// Reads the cross-references in a clause's own text, and finds the clauses that they name.

import unicode
import ./boundaries
import ./characters
import ./outline { Id, Outline, root }
import ./searching
import ./spans { Span }
import ./wording

// `span` is where it was typed, and `words` are how it reads. `target` is the clause of this
// document that it names, so it's none if the citation is of another document.
pub data Citation { span: Span, words: Text, target: Id?, ends_range: Bool }

// `span` runs from its noun, “§” or “§§” to the end of its last citation, as they were typed.
// `is_plural` says that it begins with a plural noun or “§§”.
pub data Reference {
  span: Span,
  is_plural: Bool,
  citations: List<Citation>,
  is_to_another_document: Bool,
}

// A plural promises more than one citation, so the rest must be in a form that isn't read.
pub fn Reference.is_partly_read(self) -> Bool { @is_plural and @citations.size == 1 }

// The cross-references are in order, and so are the citations in each.
pub fn in_clause(document: Outline, at: Id) -> List<Reference> {
  reader = Reader(document, at)
  var found = List<Reference>(), done = 0
  for lead in reader.leads() {
    start = reader.after(lead.span.end, [" "]) else lead.span.end
    if start < done { continue }

    items = reader.list_at(start, lead.is_plural)
    done = (items.last() else continue).span.end
    is_to_another_document = reader.names_another_document(done)
    found.push(Reference {
      span: document.entries[at].transcript.source_of(Span { start: lead.span.start, end: done }),
      is_plural: lead.is_plural,
      citations: reader.looked_up(items, is_to_another_document),
      is_to_another_document,
    })
  }

  found
}

// A citation such as “(b)” has only the last parts of a whole one.
pub fn is_short(words: Str) -> Bool { words.starts_with("(") }

// The clause that each citation names, if they make up a cross-reference in an entry's text. A
// short one takes the place of the last part of the one before, as long as that part is in
// parentheses.
pub fn targets_of(document: Outline, at: Id, citations: [Text]) -> List<Id?> {
  var targets = List<Id?>(), stem: Text? = ""
  for words in citations {
    if not is_short(words) { stem = "" }

    var target: Id? = none
    if stem is some(head) {
      whole = "{head}{words}"
      target = target_of(document, at, whole)
      stem =
        without_last_part(if target is some(id) { document.entries[id].citation } else { whole })
    }

    targets.push(target)
  }

  targets
}

fn without_last_part(citation: Str) -> Text? { citation[..try citation.find_last('(')] }

// A short citation by itself is sought under the entry that it stands in, and then on up.
fn target_of(document: Outline, at: Id, words: Str) -> Id? {
  if not is_short(words) { return document.find(words) }

  var scope = at
  while scope != root {
    if document.find("{document.entries[scope].citation}{words}") is some(id) { return id }
    scope = document.entries[scope].parent
  }

  none
}

// `text` is the transcript of the entry's text, and a reader's offsets are in that.
pub type Reader { document: read Outline, at: Id, text: Str, lower: Text }

pub fn Reader.new(document: Outline, at: Id) -> Reader {
  text = document.entries[at].transcript.text[..]
  Reader { document, at, text, lower: text.lower_ascii() }
}

// Whether a citation, or a list that begins with it, is followed by another document's name. It's
// typed at this offset of the entry's own text, and needs no noun in front.
pub fn Reader.runs_on_to_another_document(self, typed_at: Size) -> Bool {
  at = @document.entries[@at].transcript.copy_of(typed_at)

  // With no noun to go by, the list is read as far as any could go, which takes in “2 to 4”.
  items = @list_at(@after(at, [" "]) else at, is_plural: true)
  items.last() is some(last) and @names_another_document(last.span.end)
}

data Item { span: Span, ends_range: Bool = false }

// The noun, “§” or “§§” that a cross-reference begins with.
data Lead { span: Span, is_plural: Bool }

// What could begin a cross-reference, in order.
fn Reader.leads(self) -> List<Lead> {
  signs = searching.find_all(@text, "§").map(at => {
    is_plural = @text[..at].ends_with("§")
    start = if is_plural { at - "§".size } else { at }
    Lead { span: Span { start, end: at + "§".size }, is_plural }
  })

  nouns = searching.find_all(@lower, @document.style.noun.name).filter_map(at => @noun_at(at))
  (signs + nouns).sorted_by(lead => lead.span.end)
}

// Returns none if the noun's letters at this offset are just part of another word.
fn Reader.noun_at(self, at: Size) -> Lead? {
  prefix = try ["", "sub", "sub-"].first_where(prefix => {
    @lower[..at].ends_with(prefix) and boundaries.is_word_boundary(@text, at - prefix.size)
  })

  singular = at + @document.style.noun.name.size
  end = @after(singular, ["s", "(s)"]) else singular
  if not boundaries.is_word_boundary(@text, end) { return none }
  Lead { span: Span { start: at - prefix.size, end }, is_plural: @lower[singular..end] == "s" }
}

// The end of the first of these phrases that stands at an offset, with any capitals.
fn Reader.after(self, at: Size, phrases: [Str]) -> Size? {
  at + (try phrases.first_where(phrase => @lower[at..].starts_with(phrase))).size
}

// Commas only make a list if “and” or “or” ends it, and a list of two has no comma.
fn Reader.list_at(self, start: Size, is_plural: Bool) -> List<Item> {
  first = @range_at(start, is_plural) else return []
  var items = copy first
  while @next_in_list(items, [", "], is_plural) is some(more) { items.extend(more) }

  var last = @next_in_list(items, [" and ", " or "], is_plural)
  if last is none and items.size > first.size {
    last = @next_in_list(items, [", and ", ", or "], is_plural)
  }

  if last is some(more) { items + more } else { first }
}

fn Reader.next_in_list(self, items: [Item], separators: [Str], is_plural: Bool) -> List<Item>? {
  @range_at(try @after(items[items.size - 1].span.end, separators), is_plural)
}

// The two ends of a range, or else a citation by itself. “to” only makes a range after a plural,
// since “raise the fee in clause 2 to 4 dollars” has none.
fn Reader.range_at(self, start: Size, is_plural: Bool) -> List<Item>? {
  first = try @citation_at(start)
  joint = @after(first.end, [" through ", "–", "-"])
    else if is_plural { @after(first.end, [" to "]) } else { none }
  if joint is some(next) and @citation_at(next) is some(last) {
    return [Item { span: first }, Item { span: last, ends_range: true }]
  }

  [Item { span: first }]
}

// A citation is a word such as “3.1”, parts such as “(b)”, or both.
fn Reader.citation_at(self, start: Size) -> Span? {
  if not boundaries.is_word_boundary(@text, start) { return none }

  var end = start
  if wording.starts_with_word(@text[start..]) {
    end += 1
    while not boundaries.is_word_boundary(@text, end) { end += 1 }
    if not @begins_with_number(@text[start..end]) { return none }
  }

  while @end_of_part(end) is some(next) { end = next }
  if end > start { Span { start, end } } else { none }
}

// Whether a word begins with a digit or with a top-level clause's number, as “IV.2” does.
fn Reader.begins_with_number(self, word: Str) -> Bool {
  if characters.first_seen(word) is some((c, _)) and characters.is_digit(c) { return true }

  var head = word
  while @document.find(unicode.nfc(head)) is none {
    head = head[..head.bytes.find_last_where(c => c is '.' | '-') else return false]
  }

  true
}

fn Reader.end_of_part(self, at: Size) -> Size? {
  start = try @after(at, ["("])
  (number, _) =
    unicode.split_prefix_where(@text[start..], c => characters.is_word_char(c) or c is '.' | '-')
  end = try @after(start + number.size, [")"])
  if wording.has_word(number) and boundaries.is_word_boundary(@text, end) { end } else { none }
}

fn Reader.looked_up(self, items: [Item], is_to_another_document: Bool) -> List<Citation> {
  // A transcript has its accents apart from their letters, and a clause's number never does.
  words = items.map(item => unicode.nfc(item.span.of(@text)))
  targets = targets_of(@document, @at, words)
  List.filled_by(items.size, i => Citation {
    span: @document.entries[@at].transcript.source_of(items[i].span),
    words: words[i],
    target: if is_to_another_document { none } else { targets[i] },
    ends_range: items[i].ends_range,
  })
}

fn Reader.names_another_document(self, end: Size) -> Bool {
  @has_words(end, " of") and not (@has_words(end, " of this") or @has_words(end, " of these"))
}

fn Reader.has_words(self, at: Size, words: Str) -> Bool {
  @after(at, [words]) is some(end) and boundaries.is_word_boundary(@text, end)
}

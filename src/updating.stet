// Has cross-references follow the clauses that they name.

import ./outline { Id, Outline }
import ./references { Citation, Reference }
import ./revision { Fate, Revision }
import ./spans { Span }
import ./splices { Splice }

// Why a person should look at a citation. `ruling_on` gives the first four, to one that stays as it
// was typed. The others can only be seen once all the citations are updated.
pub type Doubt =
  | another_document
  | partly_read  // It's the only one that was read after a plural noun or “§§”.
  | no_such_clause
  | removed
  | range_changed     // A clause was added or removed between a range's ends, at their level.
  | loses_its_clause  // It has the right number, but now leads to another clause or document.

// A citation either follows a clause of the original to its new number, or stays as typed.
pub type Ruling = follows(Id) | stays(Doubt)

// A citation that isn't passed over.
pub data Mention {
  at: Id,           // This is the entry that it stands in.
  reference: Span,  // This is where its whole cross-reference is typed there.
  citation: Citation,
  ruling: Ruling,
  new_words: Text,
  // This is the other end of a range that it begins, unless that's passed over.
  through: Citation?,
}

// Takes the revision that all the other edits make. The mentions are in the document's order.
pub fn mentions_in(original: Outline, revision: Revision) -> List<Mention> {
  claim every mention in result { respects(revision.fates, mention) }
  claim every mention in result {
    mention.new_words == mention.citation.words or is_fully_read_here(original, mention)
  }

  new_citations = revision.new_citations(original)
  var mentions = List<Mention>()
  for at, fate in revision.fates {
    if fate.is_removed or fate.restated is not none { continue }

    for found in references.in_clause(original, at) {
      for i, citation in found.citations {
        if splices.reach(fate.splices, citation.span) { continue }

        ruling = ruling_on(citation, found, revision.fates)
        new_words = match ruling {
          :follows(target) => as_short_as(citation.words, new_citations[target])
          :stays(_) => citation.words
        }

        var through: Citation? = none
        if found.citations.get(i + 1) is some(next)
            and next.ends_range
            and not splices.reach(fate.splices, next.span) {
          through = next
        }

        mentions.push(Mention { at, reference: found.span, citation, ruling, new_words, through })
      }
    }
  }

  mentions
}

// Both the update and the list of doubtful references go by this. The first reason is the one
// listed.
fn ruling_on(citation: Citation, reference: Reference, fates: [Fate]) -> Ruling {
  if reference.is_to_another_document { return :stays(:another_document) }
  if reference.is_partly_read() { return :stays(:partly_read) }

  target = citation.target else return :stays(:no_such_clause)
  if fates[target].is_removed { :stays(:removed) } else { :follows(target) }
}

// If the old words were a short citation, this keeps as many of the new one's last parts.
fn as_short_as(words: Str, citation: Str) -> Text {
  if not references.is_short(words) { return citation }

  parts = citation.split('(').list()
  "({parts.last_items(words.count("(")).join("(")}"
}

// A citation whose words don't change stays just as it was typed.
pub fn update(edit revision: Revision, mentions: [Mention]) {
  // The other edits' changes all stay, and the only ones that are added give mentions their new
  // words.
  claim revision.fates.size == (old revision.fates).size and every at, was in old revision.fates {
    revision.fates[at] == Fate { ..was, splices: revision.fates[at].splices }
      and every splice: Splice {
        revision.fates[at].splices.has(splice)
          == (was.splices.has(splice) or any mention in mentions { calls_for(mention, at, splice) })
      }
  }

  var updates = List<(Id, Splice)>()
  for i, mention in mentions {
    invariant every at: Id, splice: Splice {
      updates.has((at, splice)) == any done in mentions[..i] { calls_for(done, at, splice) }
    }

    if mention.new_words != mention.citation.words {
      updates.push((mention.at, Splice { span: mention.citation.span, insert: mention.new_words }))
    }
  }

  revision.add_splices(updates)
}

// Where the cross-references that updating changes are typed in each entry's text, in order.
pub fn spans_to_quote_whole(original: Outline, mentions: [Mention]) -> List<List<Span>> {
  var by_entry = List.filled(original.entries.size, List<Span>())
  for mention in mentions {
    edit spans = by_entry[mention.at]
    if mention.new_words != mention.citation.words and spans.last() != mention.reference {
      spans.push(mention.reference)
    }
  }

  by_entry
}

// The claims above are written in these terms.

// A mention is in text that stays, and only gets new words if it names a clause that stays.
spec fn respects(fates: [Fate], mention: Mention) -> Bool {
  fates.get(mention.at) is some(own)
    and not own.is_removed
    and own.restated is none
    and (mention.new_words == mention.citation.words
      or (mention.citation.target is some(target)
        and fates.get(target) is some(cited)
        and not cited.is_removed))
}

// The mention's cross-reference is to this document, and it begins in the singular or has at least
// two citations.
spec fn is_fully_read_here(original: Outline, mention: Mention) -> Bool {
  any found in references.in_clause(original, mention.at) {
    found.span == mention.reference
      and found.citations.has(mention.citation)
      and not found.is_to_another_document
      and (not found.is_plural or found.citations.size >= 2)
  }
}

spec fn calls_for(mention: Mention, at: Int, splice: Splice) -> Bool {
  mention.at == at
    and mention.new_words != mention.citation.words
    and splice.span == mention.citation.span
    and splice.insert == mention.new_words
}

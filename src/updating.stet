// Has cross-references follow the clauses that they name.

import ./outline { Id, Outline }
import ./references { Citation, Reference }
import ./revision { Fate, Revision }
import ./splices { Splice }

// A citation that isn't passed over, in the text of the entry `at`. If it begins a range whose
// other end isn't passed over either, `through` is that end.
pub data Mention { at: Id, citation: Citation, is_to_another_document: Bool, through: Citation? }

// The fates are those that all the other edits give. The mentions are in the document's order.
pub fn mentions_in(original: Outline, fates: [Fate]) -> List<Mention> {
  var mentions = List<Mention>()
  for at, fate in fates {
    if fate.is_removed or fate.restated is not none { continue }

    for Reference { citations, is_to_another_document } in references.in_clause(original, at) {
      for i, citation in citations {
        if splices.reach(fate.splices, citation.span) { continue }

        var through: Citation? = none
        if citations.get(i + 1) is some(next)
            and next.ends_range
            and not splices.reach(fate.splices, next.span) {
          through = next
        }

        mentions.push(Mention { at, citation, is_to_another_document, through })
      }
    }
  }

  mentions
}

// Adds a change to each citation whose clause stays in the document, and gets a new citation.
pub fn update(edit changes: Revision, original: Outline, mentions: [Mention]) {
  new_citations = changes.new_citations(original)
  for in_clause in mentions.chunks_by(mention => mention.at) {
    var updates = List<Splice>()
    for Mention { citation, is_to_another_document, .. } in in_clause {
      target = citation.target else continue
      if is_to_another_document or changes.fates[target].is_removed { continue }

      insert = as_short_as(citation.words, new_citations[target])
      if insert != citation.words { updates.push(Splice { span: citation.span, insert }) }
    }

    changes.add_splices(in_clause[0].at, updates)
  }
}

// If the old words were a short citation, this keeps as many of the new one's last parts.
pub fn as_short_as(words: Str, citation: Str) -> Text {
  if not references.is_short(words) { return citation }

  parts = citation.split('(').list()
  "({parts.last_items(words.count("(")).join("(")}"
}

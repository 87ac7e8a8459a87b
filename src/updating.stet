// Has cross-references follow the clauses that they name.

import ./outline { Id, Outline }
import ./references { Citation }
import ./revision { Revision }
import ./splices { Splice }

// Takes the changes of all the other edits, and adds those to citations.
pub fn update(edit changes: Revision, original: Outline) {
  new_citations = changes.new_citations(original)
  for at in 0..original.entries.size {
    fate = changes.fates[at]
    if fate.is_removed or fate.restated is not none { continue }

    var updates = List<Splice>()
    for reference in references.in_clause(original, at) {
      if reference.is_to_another_document { continue }
      for citation in reference.citations {
        target = citation.target else continue
        if changes.fates[target].is_removed or splices.reach(fate.splices, citation.span) {
          continue
        }

        insert = as_short_as(citation.words, new_citations[target])
        if insert != citation.words { updates.push(Splice { span: citation.span, insert }) }
      }
    }

    changes.add_splices(original, at, updates)
  }
}

// If the old words were a short citation, this keeps as many of the new one's last parts.
fn as_short_as(words: Str, citation: Str) -> Text {
  if not references.is_short(words) { return citation }

  parts = citation.split('(').list()
  "({parts.last_items(words.count("(")).join("(")}"
}

// Turns a revision into actions, in the document's order.

import ./actions { Action, Part, Places }
import ./changes { Change }
import ./outline { Entry, Id, Outline, root }
import ./quoting
import ./revision { Fate, Revision }

pub fn actions_for(original: Outline, revision: Revision) -> List<Action> {
  wording_actions = List.filled_by(original.entries.size, id => {
    reword(original.entries[id], revision.fates[id])
  })

  var out = List<Action>()
  add_actions_under(edit out, original, revision.fates, wording_actions, root)
  out
}

// A text that the caller rewrote may still be best amended piecemeal.
fn changes_in(text: Str, fate: Fate) -> List<Change> {
  if fate.restated is some(new_text) { return changes.between(text, new_text) }
  changes.of_splices(text, fate.splices)
}

// The actions on one clause's own text. It's restated if that's easier to read, or if some change
// can't be quoted clearly.
fn reword(entry: Entry, fate: Fate) -> List<Action> {
  new_text = fate.new_text(entry.text)
  quoted = quoting.quote_each(entry.text, changes_in(entry.text, fate))
  quotations = quoted else return [:restate(entry.citation, new_text)]
  if quoting.is_easier_restated(entry.text, quotations, new_text) {
    return [:restate(entry.citation, new_text)]
  }

  part = actions.own_text_of(entry)
  quotations.map(quotation => {
    places: Places = if quotation.nth is some(nth) { :nth(part, nth) } else { :only(part) }
    Action.reword(places, quotation.phrasing.span.of(entry.text), quotation.phrasing.effect)
  })
}

// All the clauses that go into one gap are inserted by one action, so their order is never in
// doubt.
fn add_actions_under(
  edit out: List<Action>,
  original: Outline,
  fates: [Fate],
  wording_actions: [List<Action>],
  parent: Id,
) {
  children = original.entries[parent].children
  if children.is_empty() and not fates[parent].inside.is_empty() {
    citation = original.entries[parent].citation
    out.push(
      :insert(
        if parent == root { :end_of_document } else { :end_of(citation) },
        fates[parent].inside,
      )
    )
  }

  for i, id in children {
    entry = original.entries[id]
    fate = fates[id]
    if i == 0 and not fate.before.is_empty() {
      out.push(:insert(:before(entry.citation), fate.before))
    }

    if fate.is_removed {
      out.push(:strike(entry.citation))
    } else {
      if fate.number is some(number) and number != entry.number {
        out.push(:renumber(entry.citation, number))
      }

      out.extend(wording_actions[id])
      add_actions_under(edit out, original, fates, wording_actions, id)
    }

    new = fate.after
      + if children.get(i + 1) is some(next) { fates[next].before } else { fates[parent].inside }
    if not new.is_empty() { out.push(:insert(:after(entry.citation), new)) }
  }
}

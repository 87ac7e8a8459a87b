// Turns a revision into actions, in the document's order.

import ./actions { Action }
import ./outline { Id, Outline, Position, root }
import ./renumbering
import ./revision { Fate, Revision }
import ./rewording
import ./spans { Span }

// `quoted_whole` has the spans of each entry's updated cross-references.
pub fn actions_for(
  original: Outline,
  revision: Revision,
  quoted_whole: [List<Span>],
) -> List<Action> {
  wording_actions = rewording.actions_by_entry(original, revision.fates, quoted_whole)
  var out = List<Action>()
  add_actions_under(edit out, original, revision.fates, wording_actions, root)
  out
}

// All the clauses that go into one gap are inserted by one action, so their order is never in
// doubt.
// allow(may-not-terminate): each call goes one level down the outline.
fn add_actions_under(
  edit out: List<Action>,
  original: Outline,
  fates: [Fate],
  wording_actions: [List<Action>],
  parent: Id,
) {
  children = original.entries[parent].children
  if children.is_empty() and not fates[parent].inside.is_empty() {
    citation = original.entries[parent].citation
    position: Position = if parent == root { :end_of_document } else { :end_of(citation) }
    out.push(:insert(position, fates[parent].inside))
  }

  renumberings = renumbering.actions_among(original, fates, children)
  for i, id in children {
    entry = original.entries[id]
    fate = fates[id]
    if i == 0 and not fate.before.is_empty() {
      out.push(:insert(:before(entry.citation), fate.before))
    }

    if fate.is_removed {
      out.push(:strike(entry.citation))
    } else {
      if renumberings[i] is some(action) { out.push(action) }
      out.extend(wording_actions[id])
      add_actions_under(edit out, original, fates, wording_actions, id)
    }

    new = fate.after
      + if children.get(i + 1) is some(next) { fates[next].before } else { fates[parent].inside }
    if not new.is_empty() { out.push(:insert(:after(entry.citation), new)) }
  }
}

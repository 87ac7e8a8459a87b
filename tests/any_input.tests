// Whatever a caller passes is either carried out or refused, and never panics.

import amendments { Action, Clause, Edit, Outline, Style }

fn original(style: Style) -> Outline {
  Outline([Clause("1", "a b a", [Clause("a", "b, a")]), Clause("a", "")], style)
}

test "any edits are drafted or refused" (style: Style, edits: List<Edit>) {
  amendment = amendments.amend(original(style), edits) catch e {
    expect not "{e}".is_empty()
    return
  }

  expect amendments.follow(original(style), amendment.actions()) == amendment.amended
}

test "any actions are followed or refused" (style: Style, actions: List<Action>) {
  followed = amendments.follow(original(style), actions) catch e {
    expect not "{e}".is_empty()
    return
  }

  expect Outline(followed.clauses(), style) == followed
}

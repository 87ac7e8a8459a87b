// Decides how each change of wording is told: together with others like it, by itself, or by
// restating its clause.

import ./actions { Action, Effect, Places }
import ./changes { Change }
import ./combining { Searcher }
import ./outline { Id, Outline }
import ./phrasings { Phrasing }
import ./quoting
import ./revision { Fate }

// One change, and two ways to word it that stay inside what its edit named.
data Task { at: Id, change: Change, as_asked: Phrasing?, shortest: Phrasing? }

// A combined action is kept with the first of its tasks, and the rest are `combined(none)`.
type Telling = undecided | alone(Phrasing, nth: Size?) | combined(Action?)

// Returns the actions that begin in each entry's own text, in order.
pub fn actions_by_entry(original: Outline, fates: [Fate]) -> List<List<Action>> {
  searcher = Searcher(original)
  var tasks = all_tasks(original, fates), by_entry = List.filled(fates.size, List<Action>())

  // A restated clause drops out of the combined actions, which can leave other changes on their
  // own, and so make other clauses easier to restate.
  loop {
    var plan = Plan {
      original,
      searcher,
      tasks,
      tellings: List.filled(tasks.size, Telling.undecided),
    }

    plan.combine_edits()
    restated = plan.quote_the_rest(fates)
    if restated.is_empty() {
      plan.combine_quotations()
      plan.add_actions(edit by_entry)
      return by_entry
    }

    for at in restated {
      entry = original.entries[at]
      by_entry[at].push(:restate(entry.citation, fates[at].new_text(entry.text)))
    }

    tasks.retain(task => not restated.has(task.at))
  }
}

fn all_tasks(original: Outline, fates: [Fate]) -> List<Task> {
  var tasks = List<Task>()
  for at, entry in original.entries {
    for change in changes_in(entry.text, fates[at]) {
      as_asked = phrasings.quoting(entry.text, change, change.asked)
      shortest: Phrasing? = phrasings.within(entry.text, change, change.asked).first()
      tasks.push(Task { at, change, as_asked, shortest })
    }
  }

  tasks
}

// A text that the caller rewrote may still be best amended piecemeal.
fn changes_in(text: Str, fate: Fate) -> List<Change> {
  if fate.restated is some(new_text) { return changes.between(text, new_text) }
  changes.of_splices(text, fate.splices)
}

// The tasks are in the document's order, and there's a telling for each.
type Plan {
  original: read Outline,
  searcher: read Searcher,
  tasks: [Task],
  tellings: List<Telling>,
}

// The shortest quotation is best if it needs only one part named. Otherwise the caller's own
// phrase, such as "ten days", may be clear in more places than "ten" is.
fn Plan.combine_edits(edit self) {
  @combine(@undecided(task => task.shortest), in_one_part: true)
  @combine(@undecided(task => task.as_asked))
  @combine(@undecided(task => task.shortest))
}

// Changes that had to be quoted with the words around them may have come out the same.
fn Plan.combine_quotations(edit self) {
  @combine(@tellings.map(telling => if telling is :alone(phrasing, _) { phrasing } else { none }))
}

fn Plan.undecided(self, phrasing_of: fn(Task) -> Phrasing?) -> List<Phrasing?> {
  List.filled_by(@tasks.size, i => if @tellings[i] is :undecided {
    phrasing_of(@tasks[i])
  } else {
    none
  })
}

// Combines the tasks whose offered phrasings are the same, wherever that's true to the whole part.
fn Plan.combine(edit self, offers: [Phrasing?], in_one_part: Bool = false) {
  var groups = Map<(Text, Effect), List<Size>>()
  for i, offer in offers {
    phrasing = offer else continue
    quote = phrasing.span.of(@original.entries[@tasks[i].at].text)
    groups.get_or_insert((quote, phrasing.effect), []).push(i)
  }

  for (quote, effect), members in groups {
    if members.size < 2 { continue }

    cover = @searcher.cover(quote, members.map(i => @tasks[i].at))
    if cover.covered.size < 2 { continue }
    if in_one_part and (cover.parts.size > 1 or cover.covered.size < members.size) { continue }

    for index in cover.covered { @tellings[members[index]] = :combined(none) }
    action = Action.reword(:each_place(cover.parts), quote, effect)
    @tellings[members[cover.covered[0]]] = :combined(action)
  }
}

// Quotes each change that's still on its own. Returns the clauses that should be restated instead,
// because that's easier to read or because some change can't be quoted clearly.
fn Plan.quote_the_rest(edit self, fates: [Fate]) -> Set<Id> {
  var restated = Set<Id>()
  indexes = List.filled_by(@tasks.size, i => i)
  for in_clause in indexes.chunks_by(i => @tasks[i].at) {
    lone = in_clause.filter(i => @tellings[i] is :undecided)
    if lone.is_empty() { continue }

    at = @tasks[lone[0]].at
    text = @original.entries[at].text
    reserved = in_clause.filter(i => @tellings[i] is :combined(_)).map(i => @tasks[i].change.asked)
    if quoting.quote_each(text, lone.map(i => @tasks[i].change), reserved) is some(quotations)
        and not quoting.is_easier_restated(text, quotations, fates[at].new_text(text)) {
      for n, quotation in quotations {
        @tellings[lone[n]] = :alone(quotation.phrasing, quotation.nth)
      }
    } else {
      restated.add(at)
    }
  }

  restated
}

fn Plan.add_actions(self, edit by_entry: List<List<Action>>) {
  for i, task in @tasks {
    entry = @original.entries[task.at]
    match @tellings[i] {
      :undecided => panic("every change is quoted unless its clause is restated")
      :combined(first) => if first is some(action) { by_entry[task.at].push(action) }
      :alone(phrasing, counted) => {
        part = actions.own_text_of(entry)
        places: Places = if counted is some(nth) { :nth(part, nth) } else { :only(part) }
        by_entry[task.at].push(:reword(places, phrasing.span.of(entry.text), phrasing.effect))
      }
    }
  }
}

// Decides how each change of wording is told: together with others like it, by itself, or by
// restating its clause.

import ./actions { Action, Effect, Places }
import ./changes { Change }
import ./combining { Cover, Searcher }
import ./outline { Id, Outline }
import ./phrasings { Phrasing }
import ./quoting
import ./revision { Fate }
import ./spans { Span }

// One change, and two ways to word it that stay inside what its edit named.
data Task { at: Id, change: Change, as_asked: Phrasing?, shortest: Phrasing? }

// The tries at combining tasks, best first. Each only gets the tasks that the earlier ones leave.
// The shortest quotation is best if it needs only one part named. Otherwise the caller's own
// phrase, such as "ten days", may be clear in more places than "ten" is. Last of all, changes that
// had to be quoted with the words around them may have come out the same.
type Rank = shortest_in_one_part | as_asked | shortest | as_quoted_alone

fn Rank.is_ahead_of(self, other: Rank) -> Bool { Int(self) < Int(other) }

// A combined action is kept with the first of its tasks, and the rest have none.
type Telling = undecided | restated | alone(Phrasing, nth: Size?) | combined(Rank, Action?)

// Returns the actions that begin in each entry's own text, in order. `quoted_whole` has the spans
// of each entry's updated cross-references.
pub fn actions_by_entry(
  original: Outline,
  fates: [Fate],
  quoted_whole: [List<Span>],
) -> List<List<Action>> {
  var plan = Plan(original, fates, quoted_whole)
  passes = plan.passes()

  // A restated clause drops out of the combined actions, which can leave other changes on their
  // own, and so make other clauses easier to restate. That can run the length of the document, so
  // each round only looks again at what the last one disturbed.
  var disturbed = plan.every_task()
  while not disturbed.is_empty() { disturbed = plan.settle(passes, disturbed) }

  plan.combine_quotations()
  plan.actions()
}

fn all_tasks(original: Outline, fates: [Fate], quoted_whole: [List<Span>]) -> List<Task> {
  var tasks = List<Task>()
  for at, entry in original.entries {
    for change in changes_in(entry.text, fates[at], quoted_whole[at]) {
      as_asked = phrasings.quoting(entry.text, change, change.asked)
      shortest: Phrasing? = phrasings.within(entry.text, change, change.asked).first()
      tasks.push(Task { at, change, as_asked, shortest })
    }
  }

  tasks
}

// A text that the caller rewrote may still be best amended piecemeal.
fn changes_in(text: Str, fate: Fate, quoted_whole: [Span]) -> List<Change> {
  if fate.restated is some(new_text) { return changes.between(text, new_text) }
  changes.of_splices(text, fate.splices, quoted_whole)
}

// A position in a plan's tasks.
type TaskId = Size

// The tasks are in the document's order, and there's a telling for each.
type Plan {
  original: read Outline,
  fates: [Fate],
  searcher: Searcher,
  tasks: List<Task>,
  tellings: List<Telling>,
}

fn Plan.new(original: Outline, fates: [Fate], quoted_whole: [List<Span>]) -> Plan {
  tasks = all_tasks(original, fates, quoted_whole)
  tellings = List.filled(tasks.size, Telling.undecided)
  Plan { original, fates, searcher: Searcher(original), tasks, tellings }
}

fn Plan.every_task(self) -> Set<TaskId> { Set.of(List.filled_by(@tasks.size, i => i)) }

fn Plan.tasks_in(self, at: Id) -> List<TaskId> {
  first = @tasks.partition_point(task => task.at < at)
  List.filled_by(@tasks.partition_point(task => task.at <= at) - first, n => first + n)
}

// Two or more tasks that can be worded in the same way.
data Group { quote: Text, effect: Effect, members: List<TaskId> }

// One try at combining. `group_of` has each task's position in `groups`, if it's in one.
data Pass { rank: Rank, groups: List<Group>, group_of: List<Size?> }

// The passes that come ahead of quoting each change by itself, in order.
fn Plan.passes(self) -> List<Pass> {
  shortest = @pass(:shortest, @tasks.map(task => task.shortest))
  [
    Pass { ..shortest, rank: :shortest_in_one_part },
    @pass(:as_asked, @tasks.map(task => task.as_asked)),
    shortest,
  ]
}

// Groups the tasks whose offered phrasings are the same.
fn Plan.pass(self, rank: Rank, offers: [Phrasing?]) -> Pass {
  var alike = Map<(Text, Effect), List<TaskId>>()
  for i, offer in offers {
    phrasing = offer else continue
    quote = phrasing.span.of(@original.entries[@tasks[i].at].text)
    alike.get_or_insert((quote, phrasing.effect), []).push(i)
  }

  var groups = List<Group>(), group_of = List<Size?>.filled(offers.size, none)
  for (quote, effect), members in alike {
    if members.size < 2 { continue }
    for i in members { group_of[i] = groups.size }
    groups.push(Group { quote, effect, members })
  }

  Pass { rank, groups, group_of }
}

// Decides again how the disturbed tasks are told, and any others that this affects. Returns the
// tasks of the clauses that it restates.
fn Plan.settle(edit self, passes: [Pass], take disturbed: Set<TaskId>) -> Set<TaskId> {
  for pass in passes {
    for group in Set.of(disturbed.filter_map(i => pass.group_of[i])) {
      disturbed.extend(@combine(pass, pass.groups[group]))
    }
  }

  var restated = Set<TaskId>()
  for at in Set.of(disturbed.map(i => @tasks[i].at)) {
    if not @quote_the_rest(at) { restated.extend(@tasks_in(at)) }
  }

  for i in restated { @tellings[i] = :restated }
  restated
}

// The last pass, which waits until it's settled how each change would be quoted by itself.
fn Plan.combine_quotations(edit self) {
  offers = @tellings.map(telling => if telling is :alone(phrasing, _) { phrasing } else { none })
  pass = @pass(:as_quoted_alone, offers)
  for group in pass.groups { _ = @combine(pass, group) }
}

// Combines a group's tasks wherever that's true to the whole part. Returns those that have joined
// or left its action.
fn Plan.combine(edit self, pass: Pass, group: Group) -> List<TaskId> {
  members = group.members.filter(i => match @tellings[i] {
    :undecided | :alone(_, _) => true
    :combined(rank, _) => not rank.is_ahead_of(pass.rank)
    :restated => false
  })

  were_in = members.map(i => @is_combined_by(pass, i))
  for n, i in members {
    if were_in[n] { @tellings[i] = :undecided }
  }

  if @cover(pass, group.quote, members) is some(cover) {
    for n in cover.covered { @tellings[members[n]] = :combined(pass.rank, none) }
    action = Action.reword(:each_place(cover.parts), group.quote, group.effect)
    @tellings[members[cover.covered[0]]] = :combined(pass.rank, action)
  }

  var moved = List<TaskId>()
  for n, i in members {
    if were_in[n] != @is_combined_by(pass, i) { moved.push(i) }
  }

  moved
}

fn Plan.is_combined_by(self, pass: Pass, i: TaskId) -> Bool {
  @tellings[i] is :combined(rank, _) and rank == pass.rank
}

// Returns none if the pass has nothing worth combining here.
fn Plan.cover(self, pass: Pass, quote: Str, members: [TaskId]) -> Cover? {
  if members.size < 2 { return none }

  cover = @searcher.cover(quote, members.map(i => @tasks[i].at))
  is_one_part = cover.parts.size == 1 and cover.covered.size == members.size
  if pass.rank is :shortest_in_one_part and not is_one_part { return none }
  if cover.covered.size >= 2 { cover } else { none }
}

// Quotes each change in a clause that's still on its own. Returns false if the clause should be
// restated instead, because that's easier to read or because some change can't be quoted clearly.
fn Plan.quote_the_rest(edit self, at: Id) -> Bool {
  in_clause = @tasks_in(at)
  lone = in_clause.filter(i => @tellings[i] is :undecided | :alone(_, _))
  if lone.is_empty() { return true }

  text = @original.entries[at].text
  reserved = in_clause.filter(i => @tellings[i] is :combined(_, _)).map(i => @tasks[i].change.asked)
  quotations = quoting.quote_each(text, lone.map(i => @tasks[i].change), reserved) else return false
  if quoting.is_easier_restated(text, quotations, @fates[at].new_text(text)) { return false }

  for n, quotation in quotations {
    @tellings[lone[n]] = :alone(quotation.phrasing, quotation.nth)
  }

  true
}

fn Plan.actions(self) -> List<List<Action>> {
  var by_entry = List.filled(@fates.size, List<Action>())
  for i, task in @tasks {
    entry = @original.entries[task.at]
    edit told = by_entry[task.at]
    match @tellings[i] {
      :undecided => panic("every change is quoted unless its clause is restated")
      :restated => if told.is_empty() {
        told.push(:restate(entry.citation, @fates[task.at].new_text(entry.text)))
      }
      :combined(_, first) => if first is some(action) { told.push(action) }
      :alone(phrasing, counted) => {
        part = actions.own_text_of(entry)
        places: Places = if counted is some(nth) { :nth(part, nth) } else { :only(part) }
        told.push(:reword(places, phrasing.span.of(entry.text), phrasing.effect))
      }
    }
  }

  by_entry
}

// Decides which neighbors are renumbered by one instruction.

import ./actions { Action, Run }
import ./counting { Counting }
import ./outline { Entry, Id, Outline }
import ./revision { Fate }

const shortest_run = 3

// A clause's number, and the different one that it gets.
data Move { citation: Str, from: Str, to: Str }

// For each clause in a list, the action that begins with renumbering it.
pub fn actions_among(original: Outline, fates: [Fate], list: [Id]) -> List<Action?> {
  moves = list.map(id => move_of(original.entries[id], fates[id]))
  var told = List<Action?>.filled(list.size, none), done = 0
  for i, each_move in moves {
    if i < done { continue }

    first = each_move else continue
    size = run_size(moves[i..])
    if size >= shortest_run and moves[i + size - 1] is some(last) {
      told[i] = :renumber_run(Run {
        first: first.citation,
        last: last.citation,
        new_first: first.to,
        new_last: last.to,
      })

      done = i + size
    } else {
      told[i] = :renumber(first.citation, first.to)
    }
  }

  told
}

fn move_of(entry: Entry, fate: Fate) -> Move? {
  number = try fate.number
  if number == entry.number { return none }
  Move { citation: entry.citation, from: entry.number, to: number }
}

// How many of the first moves have old numbers that count up by one, and new ones that do.
fn run_size(moves: [Move?]) -> Size {
  var longest = 1
  for old_way in Counting.all {
    for new_way in Counting.all {
      var size = 1
      while size < moves.size
          and moves[size - 1] is some(previous)
          and moves[size] is some(next)
          and old_way.next(previous.from) == next.from
          and new_way.next(previous.to) == next.to {
        size += 1
      }

      longest = max(longest, size)
    }
  }

  longest
}

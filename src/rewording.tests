import random
import ./edits { Edit }
import ./outline { Clause }

fn none_quoted_whole(fates: [Fate]) -> List<List<Span>> { List.filled(fates.size, List<Span>()) }

// The plain way, which forgets all but the restatements and starts again in each round.
fn replanned(original: Outline, fates: [Fate]) -> (List<List<Action>>, Size) {
  var plan = Plan(original, fates, none_quoted_whole(fates)), rounds = 1
  passes = plan.passes()
  while not plan.settle(passes, plan.every_task()).is_empty() {
    for edit telling in plan.tellings {
      if telling is not :restated { telling = :undecided }
    }

    rounds += 1
  }

  plan.combine_quotations()
  (plan.actions(), rounds)
}

// Short clauses share a few phrases with their neighbors, so restatements often spread. Returns how
// many rounds that took.
fn checked_rounds(seed: i128) -> Size {
  var rng = random.new(seed), wanted = List<Edit>()
  clauses = List.filled_by(12, n => {
    phrases = List.filled_by(3 + rng.below(3), i => {
      lead = ["", "", "", "ten ", "Ten "][rng.below(5)]
      "{lead}w{2 * n + i}{if rng.below(12) == 0 { "xs" } else { "x" }}"
    })

    Clause("{n}", "{phrases.join(", ")},")
  })

  original =
    Outline(clauses.chunks(3).map(run => Clause(run[0].number, run[0].text, copy run[1..])))
  for n in 0..28 {
    lead = ["", "", "ten "][rng.below(3)]
    if "{original}".contains("{lead}w{n}x,") {
      wanted.push(:replace_throughout("{lead}w{n}x", "{lead}{["v", "v{n}"][rng.below(2)]}"))
    }
  }

  fates = edits.resolve(original, wanted).revision.fates
  (plain, rounds) = replanned(original, fates)
  expect actions_by_entry(original, fates, none_quoted_whole(fates)) == plain
  rounds
}

test "looking again at just what's disturbed gives the same actions as starting again" (seed: u64) {
  _ = checked_rounds(seed)
}

test "restatements spread for several rounds in the made-up jobs" {
  expect List.filled_by(300, seed => checked_rounds(seed)).count(rounds => rounds >= 4) >= 5
}

test "each restatement can force the next" {
  original = Outline(List.filled_by(4, n => Clause("{n}", "a{n}, b{n}, a{n + 1}, b{n + 1}.")))
  sweeps = ["a0", "b0", "a1", "b1", "a2", "b2", "a3", "b3"].map(word => {
    Edit.replace_throughout(word, "new")
  })

  fates = edits.resolve(original, sweeps).revision.fates
  expect replanned(original, fates).1 == 5
  expect actions_by_entry(original, fates, none_quoted_whole(fates))[1..]
    .all(told => told is [:restate(_, _)])
}

// Drafts amendments to documents far larger than any bylaws, and logs how long each takes.

import amendments { Clause, Edit, Outline }
import random { Rng }

data WrongCount { job: Text, instructions: Size }

fn prose(edit rng: Rng, word_count: Size) -> Text {
  List
    .filled_by(word_count, _ => if rng.below(4) == 0 { "the" } else { "w{rng.below(5000)}x" })
    .join(" ")
}

fn timed(job: Str, original: Outline, edits: [Edit], is_right_count: fn(Size) -> Bool) {
  started = Clock.monotonic()
  count = amendments.amend(original, edits).instructions.size
  Log.line("{job}: {edits.size} edits, {count} instructions, {Clock.monotonic() - started}")
  if not is_right_count(count) { fail WrongCount { job, instructions: count } }
}

// About a million words, in 2,000 sections that each have 9 subsections.
fn manual(edit rng: Rng) -> Outline {
  Outline(List.filled_by(2000, section => {
    children = List.filled_by(9, n => Clause("{n + 1}", "{prose(edit rng, 50)} by the Chairman."))
    Clause("{section + 1}", prose(edit rng, 30), children)
  }))
}

fn main() {
  var rng = random.new(1)
  original = manual(edit rng)
  timed("one sweep", original, [:replace_throughout("Chairman", "Chair")], count => count == 1)

  sweeps = List.filled_by(200, n => Edit.replace_throughout("w{n}x", "v{n}x"))
  timed("many sweeps", original, sweeps, count => count >= 200)

  singles =
    List.filled_by(18_000, n => Edit.replace("{n / 9 + 1}({n % 9 + 1})", "Chairman", "clerk{n}"))
  timed("every subsection", original, singles, count => count == 18_000)

  long = Outline([Clause("1", prose(edit rng, 50_000))])
  scattered = List.filled_by(500, n => Edit.replace_nth("1", 20 * n + 1, "the", "this{n}"))
  timed("one long clause", long, scattered, count => count == 500)
  timed("all new words", long, [:rewrite("1", prose(edit rng, 50_000))], count => count == 1)
}

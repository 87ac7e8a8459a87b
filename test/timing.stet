// What the scripts here share.

import amendments { Edit, Outline }
import random { Rng }

pub data WrongCount { job: Text, instructions: Size }

pub fn prose(edit rng: Rng, word_count: Size) -> Text {
  List
    .filled_by(word_count, _ => if rng.below(4) == 0 { "the" } else { "w{rng.below(5000)}x" })
    .join(" ")
}

pub fn timed(
  job: Str,
  original: Outline,
  edits: [Edit],
  is_right_count: fn(Size) -> Bool,
) -> Duration {
  started = Clock.monotonic()
  count = amendments.amend(original, edits).instructions.size
  taken = Clock.monotonic() - started
  Log.line("{job}: {edits.size} edits, {count} instructions, {taken}")
  if not is_right_count(count) { fail WrongCount { job, instructions: count } }
  taken
}

// Drafts amendments to one very long clause, and logs how long each takes.

import amendments { Clause, Edit, Outline }
import random
import ./timing { prose, timed }

fn main() {
  var rng = random.new(1)
  long = Outline([Clause("1", prose(edit rng, 50_000))])
  scattered = List.filled_by(500, n => Edit.replace_nth("1", 20 * n + 1, "the", "this{n}"))
  _ = timed("one long clause", long, scattered, count => count == 500)
  _ = timed("all new words", long, [:rewrite("1", prose(edit rng, 50_000))], count => count == 1)

  // With no space to stop at, the search for a web address covers the whole clause.
  unspaced = Outline([Clause("1", "fee.,fees/".repeat(300))])
  _ = timed("no spaces", unspaced, [:replace_throughout("fee", "charge")], count => count == 1)
}

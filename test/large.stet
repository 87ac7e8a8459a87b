// Drafts amendments to documents far larger than any bylaws, and logs how long each takes.

import amendments { Clause, Edit, Outline }
import random { Rng }
import ./timing { prose, timed }

data TooSlow { job: Text }

// About a million words, in 2,000 sections that each have 9 subsections.
fn manual(edit rng: Rng) -> Outline {
  Outline(List.filled_by(2000, section => {
    children = List.filled_by(9, n => Clause("{n + 1}", "{prose(edit rng, 50)} by the Chairman."))
    Clause("{section + 1}", prose(edit rng, 30), children)
  }))
}

// Each link shares two words with the next, and is restated once they can't be combined. The first
// has words that are nowhere else, so each restatement forces the next.
fn time_chain(job: Str, links: Size, rest: [Clause], other_edits: [Edit]) {
  chain = List.filled_by(links, n => Clause("L{n}", "a{n}x, b{n}x, a{n + 1}x, b{n + 1}x."))
  edits = List.filled_by(2 * links, n => {
    word = "{["a", "b"][n % 2]}{n / 2}x"
    Edit.replace_throughout(word, word.upper_ascii())
  })

  original = Outline(chain + rest.list())
  all = edits + other_edits.list()
  chained = timed(job, original, all, count => count == links + other_edits.size)

  // Without the first link's own words nothing is restated, which should save little time.
  unchained = timed("  with no first link", original, all[2..], count => count == all.size - 2)
  if chained > unchained * 5 { fail TooSlow { job } }
}

// Puts a new section in front of these, once every subsection cites two others.
fn time_renumbering(edit rng: Rng, take sections: List<Clause>) {
  var clauses = sections
  var edits: List<Edit> = [:add(:before("1"), Clause("1", "New.")), :number_top_level("1")]
  count = clauses.size
  for edit clause in clauses {
    edits.push(:number_subclauses(clause.number, "a"))
    for edit child in clause.children {
      far = "{1 + rng.below(count)}({1 + rng.below(9)})"
      child.text.add(" See section {far} and subsection ({1 + rng.below(9)}).")
    }
  }

  citing = Outline(clauses)
  _ = timed("every list in sequence", citing, edits, told => told == count + 2)
  edits.push(:update_cross_references)
  _ = timed("  with cross-references", citing, edits, told => told > 5 * count)
}

fn main() {
  var rng = random.new(1)
  original = manual(edit rng)
  _ = timed("one sweep", original, [:replace_throughout("Chairman", "Chair")], count => count == 1)

  sweeps = List.filled_by(200, n => Edit.replace_throughout("w{n}x", "v{n}x"))
  _ = timed("many sweeps", original, sweeps, count => count >= 200)

  singles =
    List.filled_by(18_000, n => Edit.replace("{n / 9 + 1}({n % 9 + 1})", "Chairman", "clerk{n}"))
  _ = timed("every subsection", original, singles, count => count == 18_000)

  time_renumbering(edit rng, original.clauses()[..400])

  time_chain("a chain of restatements", 2000, [], [])
  time_chain("a chain among other edits", 100, original.clauses()[..500], singles[..4500])
}

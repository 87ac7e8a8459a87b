// Strikes marks and words from made-up text. What's right doesn't come from the spacing rules here,
// but from the words that were there, and from making the strikes one at a time.

import amendments { Clause, Edit, Outline }
import random { Rng }
import ./chance { pick }
import ./followed { amended }

const marks: List<Text> = [
  ",", ".", ".", ":", ";", ")", "(", "“", "”", "’", "\"", "—", "-", "/", "_", "$", " ", " ", " ",
]

// Each is in a text just once, and begins and ends with a word or a mark in its own way.
const firsts: List<Text> = ["]", "[x]", "x]", "[x", "x"]
const seconds: List<Text> = ["\{", "\{y}", "y}", "\{y", "y"]
const thirds: List<Text> = ["<", "<z>", "z>", "<z", "z"]

fn some_marks(edit rng: Rng) -> Text {
  List.filled_by(rng.below(3), _ => pick(edit rng, marks)).join("")
}

// The phrases stand side by side, between two words and perhaps some marks. `left` is the first.
data Job { text: Text, left: Text, phrases: List<Text> }

fn made_up_job(edit rng: Rng, count: Size) -> Job {
  (left, right) = (pick(edit rng, ["a", "1"]), pick(edit rng, ["é", "2", "½"]))
  phrases = List.filled_by(count, n => pick(edit rng, [firsts, seconds, thirds][n]))
  middle = "{some_marks(edit rng)}{phrases.join(" ")}{some_marks(edit rng)}"
  Job { text: amendments.tidy("{left}{middle}{right}"), left, phrases }
}

fn strike(phrase: Str) -> Edit { :replace("1", phrase, "") }

fn has_whole(text: Str, phrase: Str) -> Bool {
  _ = amendments.amend(Outline([Clause("1", text)]), [:replace_nth("1", 1, phrase, "")]) catch _ {
    return false
  }

  true
}

// Returns the jobs in which no phrase has come to be part of a longer word.
fn made_up_jobs(seed: i128, count: Size) -> List<Job> {
  var rng = random.new(seed)
  List
    .filled_by(20, _ => made_up_job(edit rng, count))
    .filter(job => job.phrases.all(phrase => has_whole(job.text, phrase)))
}

test "strikes with spaces between them give what making them one at a time does" (seed: u64) {
  for job in made_up_jobs(seed, each(2, 3)) {
    var in_turn = job.text
    for phrase in job.phrases { in_turn = amended(in_turn, [strike(phrase)]) }
    expect amended(job.text, job.phrases.map(strike)) == in_turn
  }
}

test "a space beside the struck words never goes if two words would then be one" (seed: u64) {
  for job in made_up_jobs(seed, each(1, 2, 3)) {
    made = amended(job.text, job.phrases.map(strike))
    is_spaced_outside = job.text.count(" ") >= job.phrases.size
    if is_spaced_outside { expect has_whole(made, job.left) }
  }
}

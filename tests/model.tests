// Makes up documents and edits, and has the clerk follow the instructions for them. The intended
// document is worked out here, a word at a time, with none of the package's code.

import amendments { Clause, Edit, Noun, Outline, Position, Style }
import random { Rng }
import ./answers { instructions_of }
import ./chance { one_in }
import ./clerk

// There are few words, and some are near matches, so that phrases repeat and mislead.
const vocabulary: List<Text> = [
  "fee", "fee", "the", "the", "so", "a", "ten", "dues", "Fee", "fees", "written", "café",
]

// One space-separated word, with the punctuation around it.
data Word { prefix: Text = "", bare: Text, suffix: Text = "" }

fn Word.text(self) -> Text { "{@prefix}{@bare}{@suffix}" }

fn written(words: [Word]) -> Text { words.map(word => word.text()).join(" ") }

// An author uses the first `variety` words, and less punctuation the greater `plainness` is.
// `swept` is a word that one edit replaces throughout the document, by `swept_to`.
type Author {
  rng: Rng,
  style: Style,
  variety: Size,
  plainness: Size,
  swept: Text = "",
  swept_to: Text = "",
  has_swept: Bool = false,
  edits: List<Edit> = [],
}

fn Author.word(edit self) -> Word {
  bare = vocabulary[@rng.below(@variety)]
  match @rng.below(@plainness) {
    0 | 1 => Word { bare, suffix: "," }
    2 => Word { bare, suffix: "." }
    3 => Word { bare, suffix: "'s" }
    4 => Word { prefix: "(", bare, suffix: ")" }
    5 => Word { prefix: "“", bare, suffix: "”" }
    6 => Word { prefix: "$", bare: "10" }
    7 => Word { prefix: ["‘", "'", "\""][@rng.below(3)], bare }
    8 => Word { bare, suffix: ["’", "'", "\""][@rng.below(3)] }
    9 => Word { bare, suffix: ["—or", "–or", " —"][@rng.below(3)] }
    else => Word { bare }
  }
}

fn Author.words(edit self, most: Size) -> List<Word> {
  List.filled_by(@rng.below(most + 1), _ => @word())
}

// Which appearance of a phrase, as whole words, begins at an offset. Apostrophes are all alike.
fn nth_at(typed: Str, typed_phrase: Str, typed_offset: Size) -> Int {
  (text, phrase) = (typed.replace("’", "'"), typed_phrase.replace("’", "'"))
  offset = typed[..typed_offset].replace("’", "'").size
  is_inside = List.filled_by(text.size, at => text[at].is_letter() or text[at].is_digit())
  List.filled_by(offset + 1, at => at).count(at => {
    text.bytes[at..].starts_with(phrase)
      and not (is_inside.get(at - 1) else false)
      and not (is_inside.get(at + phrase.size) else false)
  })
}

fn Author.sweeps(edit self, word: Word) -> Bool {
  if word.bare == @swept { @has_swept = true }
  word.bare == @swept
}

// Makes up some replacements in a clause's own text, and returns the words that they leave.
fn Author.replace_words(edit self, at: Str, words: [Word]) -> List<Word> {
  rarity = 2 + @rng.below(60)
  var kept = List<Word>(), done = 0
  while done < words.size {
    word = words[done]
    offset = words[..done].sum(earlier => earlier.text().size + 1)
    run = words[done..].first_items(1 + @rng.below(3))
    if @sweeps(word) {
      kept.push(Word { ..word, bare: @swept_to })
      done += 1
    } else if word.bare == "dues" and not one_in(edit @rng, 6) {
      // This is nearly always replaced, so it's nearly right to say "each place it appears".
      nth = nth_at(written(words), "dues", offset + word.prefix.size)
      @edits.push(:replace_nth(at, nth, "dues", "levies"))
      kept.push(Word { ..word, bare: "levies" })
      done += 1
    } else if one_in(edit @rng, rarity) and run.all(each => each.bare != @swept) {
      new = match @rng.below(4) {
        0 => run.list() + @words(2)
        1 => @words(2) + run.list()
        else => @words(3)
      }

      nth = nth_at(written(words), written(run), offset)
      @edits.push(:replace_nth(at, nth, written(run), written(new)))
      kept.extend(new)
      done += run.size
    } else {
      kept.push(word)
      done += 1
    }
  }

  kept
}

// Sometimes the replacements are dropped, and just the text that they'd make is supplied.
fn Author.new_text(edit self, at: Str, words: [Word]) -> Text {
  edit_count = @edits.size
  text = written(@replace_words(at, words))
  if one_in(edit @rng, 6) {
    @edits.truncate(edit_count)
    @edits.push(:rewrite(at, text))
  }

  text
}

fn Author.new_clause(edit self, number: Str) -> Clause {
  children: List<Clause> = if one_in(edit @rng, 4) { [Clause("1", written(@words(4)))] } else { [] }
  Clause(number, written(@words(4)), children)
}

fn Author.citation(self, parent: Str, depth: Size, number: Int) -> Text {
  if depth == 0 { return "{number}" }
  if depth < @style.dotted_levels { "{parent}.{number}" } else { "{parent}({number})" }
}

// Now and then adds some clauses at a position, and returns them in order.
fn Author.additions(edit self, position: Position, stem: Str) -> List<Clause> {
  if not one_in(edit @rng, 12) { return [] }

  added = List.filled_by(1 + @rng.below(3), n => @new_clause("{stem}{n}"))
  for clause in added { @edits.push(:add(position, clause)) }
  added
}

// Makes up the clauses under a parent, and returns them as they are and as they're meant to become.
// A clause that's being removed is left alone, along with everything in it.
fn Author.clauses(
  edit self,
  parent: Str,
  depth: Size,
  is_removed: Bool,
) -> (List<Clause>, List<Clause>) {
  var original = List<Clause>(), intended = List<Clause>()
  count = if depth == 0 {
    @rng.below(6)
  } else if depth < 3 and one_in(edit @rng, 2) {
    @rng.below(4)
  } else {
    0
  }

  for n in 1..=count {
    at = @citation(parent, depth, n)
    if not is_removed { intended.append(@additions(:before(at), "{n}A")) }

    words = @words(if one_in(edit @rng, 4) { 120 } else { 30 })
    goes = is_removed or one_in(edit @rng, 15)
    (children, new_children) = @clauses(at, depth + 1, goes)
    original.push(Clause("{n}", written(words), children))
    if goes {
      if not is_removed { @edits.push(:remove(at)) }
    } else {
      number = if one_in(edit @rng, 8) { "{n + 10}" } else { "{n}" }
      if number != "{n}" { @edits.push(:renumber(at, number)) }
      intended.push(Clause(number, @new_text(at, words), new_children))
    }

    if not is_removed { intended.append(@additions(:after(at), "{n}B")) }
  }

  end: Position = if depth == 0 { :end_of_document } else { :end_of(parent) }
  if not is_removed { intended.append(@additions(end, "9C")) }

  (original, intended)
}

// Puts the edits in any order, except that those which add at one position keep theirs.
fn Author.shuffled_edits(edit self) -> List<Edit> {
  var shuffled = copy @edits, waiting = @edits.filter(each => each is :add(_, _))
  @rng.shuffle(edit shuffled)
  shuffled.map(each => {
    :add(position, _) = each else return each
    next = waiting.find_where(other => other is :add(there, _) and there == position)
    waiting.remove(next else panic("each addition is put back once"))
  })
}

data Job { original: Outline, edits: List<Edit>, intended: Outline }

fn made_up_job(seed: i128) -> Job {
  var rng = random.new(seed)
  variety = 2 + rng.below(vocabulary.size - 1)
  plainness = 16 + rng.below(80)
  style = if rng.below(2) == 0 {
    Style {}
  } else {
    Style { noun: Noun.all[rng.below(Noun.all.size)], dotted_levels: 1 + rng.below(4) }
  }

  var author = Author { rng, style, variety, plainness }
  if one_in(edit author.rng, 2) {
    author.swept = author.word().bare
    author.swept_to = ["charge", "late {author.swept}", "{author.swept} due"][author.rng.below(3)]
  }

  (original, intended) = author.clauses("", 0, false)
  if author.has_swept {
    author.edits.push(:replace_throughout(author.swept, author.swept_to))
  }

  Job {
    original: Outline(original, style),
    edits: author.shuffled_edits(),
    intended: Outline(intended, style),
  }
}

// Returns the instructions, once the clerk has followed them to the intended document.
fn checked_instructions(seed: i128) -> List<Text> {
  job = made_up_job(seed)
  amendment = amendments.amend(job.original, job.edits)
  instructions = instructions_of(amendment)
  expect amendment.amended == job.intended
  expect clerk.follow("{job.original}", instructions, job.original.style.noun.name)
    == "{job.intended}"
  instructions
}

test "the clerk follows the instructions to the intended document" (seed: u64) {
  _ = checked_instructions(seed)
}

test "the made-up jobs call for every kind of instruction" {
  var said = ""
  for seed in 0..900 { said.add(checked_instructions(seed).join("\n")) }

  kinds = [
    "” and insert “",
    "” after “",
    "” before “",
    "strike « ",
    "the second place it appears",
    "In the opening words",
    "Restate section",
    "Strike section",
    "Renumber",
    "Before section",
    "after subsection",
    "insert as a subsection",
    "insert as subsections",
    "Throughout the document",
    ", and in the opening words of section ",
    "In the opening words of sections ",
    "In clauses ",
    "In articles ",
    "after subparagraph",
    "subrules to match",
  ]

  expect kinds.filter(kind => not said.contains(kind)) == []
}

// Text that no clerk could be sure how to space. `amend` checks its own instructions, and panics if
// they're wrong, so these tests look for input that it can't draft.

import amendments { Clause, Edit, EditError, Outline }
import random { Rng }

const pieces: List<Text> = [
  "a",
  "a",
  "a ",
  " b ",
  "s",
  "A",
  "1",
  " ",
  " ",
  ",",
  ".",
  ":",
  "@",
  "-",
  "'",
  "’",
  "(",
  ")",
  "\"",
  "“",
  "‘",
  "—",
  "«",
  "$",
  "é",
  "\u{301}",
  "\u{200b}",
  "会",
  "½",
  "_",
  "/",
  "www.",
  "http://",
]

fn scribble(edit rng: Rng, most: Size) -> Text {
  amendments.tidy(List.filled_by(rng.below(most + 1), _ => pieces[rng.below(pieces.size)]).join(""))
}

fn excerpt(edit rng: Rng, text: Str) -> Text {
  chars = text.char_list()
  some_chars = chars[rng.below(chars.size + 1)..].first_items(1 + rng.below(5))
  amendments.tidy(some_chars.map(char => "{char}").join(""))
}

// Clauses 1 and 1(a) have the same text, so that changes repeat.
fn scribbled_outline(edit rng: Rng) -> Outline {
  text = scribble(edit rng, 160)
  Outline([Clause("1", text, [Clause("a", text)]), Clause("2", scribble(edit rng, 160))])
}

test "any replacements that are accepted can be drafted" (seed: u64) {
  var rng = random.new(seed), edits = List<Edit>()
  original = scribbled_outline(edit rng)
  for _ in 0..20 {
    clause = original.clauses()[rng.below(2)]
    (words, insert) = (excerpt(edit rng, clause.text), scribble(edit rng, 3))
    edits.push(match rng.below(4) {
      0 => :replace_throughout(words, insert)
      1 => :replace_all(clause.number, words, amendments.tidy("{words}{insert}"))
      else => :replace_nth(clause.number, 1 + rng.below(2), words, insert)
    })

    amendment = amendments.amend(original, edits) catch e {
      expect e is :not_found(_) | :ambiguous(_, _) | :clash(_, _)
      edits.pop()
      continue
    }

    expect amendments.follow(original, amendment.actions()) == amendment.amended
  }
}

test "any rewritten text can be drafted" (seed: u64) {
  var rng = random.new(seed)
  original = scribbled_outline(edit rng)
  var text = original.clauses()[0].text
  for _ in 0..5 {
    text = amendments.tidy(text.replace_first(excerpt(edit rng, text), scribble(edit rng, 3)))
    amendment = amendments.amend(original, [:rewrite("1", text), :rewrite("1(a)", text)])
    expect amendments.follow(original, amendment.actions()).clauses()[0]
      == Clause("1", text, [Clause("a", text)])
  }
}

test "any tidied text can replace any other" (before: Text, after: Text) {
  (old_text, new_text) = (amendments.tidy(before), amendments.tidy(after))
  original = Outline([Clause("1", old_text)])
  amendment = amendments.amend(original, [:rewrite("1", new_text)])
  expect amendments.follow(original, amendment.actions()).clauses() == [Clause("1", new_text)]
}

const reference_pieces: List<Text> = [
  "§", "§", " § ", "section", " sections ", "sub", "1", "2", "2", "a", "(a)", "(a)", "(b)", " and ",
  ", ", " through ", "–", " of ",
]

fn scribbled_references(edit rng: Rng) -> Text {
  amendments.tidy(
    List
      .filled_by(60, _ => {
        from = if rng.below(4) == 0 { pieces } else { reference_pieces }
        from[rng.below(from.size)]
      })
      .join("")
  )
}

// This drops spaces too, since a new citation gets one if it would touch another word.
fn without_numbers(text: Str) -> Text {
  text.char_list()
    .filter(c => c is not ('1' | '2' | '7' | 'a' | 'b' | 'X' | ' ' | '\u{200b}'))
    .map(c => "{c}")
    .join("")
}

test "whatever the text, updating can be drafted, and changes nothing but numbers" (seed: u64) {
  var rng = random.new(seed)
  texts = List.filled_by(2, _ => scribbled_references(edit rng))
  original = Outline([
    Clause("1", texts[0], [Clause("a", texts[1]), Clause("b", texts[1])]),
    Clause("2", "", [Clause("a", "")]),
    Clause("a", ""),
  ])

  var edits: List<Edit> = [:renumber("2", "X"), :renumber("a", "7"), :number_subclauses("1", "1")]
  for _ in 0..12 {
    edits.push(:replace_nth("1", 1, excerpt(edit rng, texts[rng.below(2)]), scribble(edit rng, 2)))
    plain = amendments.amend(original, edits) catch e {
      expect e is :not_found(_) | :clash(_, _)
      edits.pop()
      continue
    }

    updated = amendments.amend(original, edits + [:update_cross_references])
    expect amendments.follow(original, updated.actions()) == updated.amended
    expect without_numbers("{updated.amended}") == without_numbers("{plain.amended}")
  }
}

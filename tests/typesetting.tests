// Text from a word processor or a PDF, which has characters that can't be told apart on paper.

import amendments { Amendment, Clause, Edit, EditError, Outline }
import random { Rng }
import ./answers { instructions_of, near_matches_of }
import ./clerk
import ./followed { amended }
import ./samples { instruction_in_long_clause }

test "a typeset hyphen holds a word together" {
  hyphen = each("\u{2010}", "\u{2011}")
  expect amended("Give five days, or twenty{hyphen}five.", [:replace_throughout("five", "ten")])
    == "Give ten days, or twenty{hyphen}five."
}

test "an invisible character doesn't split a word" {
  expect amended("The member pays for member\u{ad}ship.", [:replace_throughout("member", "owner")])
    == "The owner pays for member\u{ad}ship."
}

test "new words don't run into a neighbor across an invisible character" {
  expect amended("Interest is 5\u{2060}% a year.", [:replace("1", "%", "percent")])
    == "Interest is 5 percent a year."
}

test "an invisible character isn't a word that could run into another" {
  expect amended("Send e/mail.", [:replace("1", "/", "\u{ad}")]) == "Send e\u{ad}mail."
}

test "a quotation isn't one that a person also finds with a ligature in it" {
  expect instruction_in_long_clause(
    "A fine is due, and the \u{fb01}ne is $5.",
    :replace_nth("1", 1, "fine", "fee"),
  ) == "In section 1, strike “A fine” and insert “A fee”."
}

test "a quotation isn't one that a person also finds with other capitals or another dash" {
  expect instruction_in_long_clause(
    "Die Straße und eine STRASSE.",
    :replace("1", "Straße", "Gasse"),
  ) == "In section 1, strike “Straße und” and insert “Gasse und”."

  expect instruction_in_long_clause("Set -5 in May or −5 in June.", :replace("1", "-5", "5"))
    == "In section 1, strike “Set -5” and insert “Set 5”."
}

test "a replacement reaches words that look just the same on paper" {
  text = "The Chair\u{ad}man, an o\u{fb03}cer, has twenty\u{2011}five days to open the cafe\u{301}."
  expect amended("{text} The Chairman, an officer, has twenty-five at the café.", [
    :replace_throughout("Chairman", "Chair"),
    :replace_throughout("officer", "agent"),
    :replace_throughout("twenty-five", "ten"),
    :replace_throughout("café", "bar"),
  ])
    == "The Chair, an agent, has ten days to open the bar. The Chair, an agent, has ten at the bar."
}

test "a replacement reaches a word that ends with a ligature" {
  expect amended("The sta\u{fb00} and the staff vote.", [:replace_throughout("staff", "employees")])
    == "The employees and the employees vote."
}

// Every Latin ligature that a typesetter uses, and its letters.
const ligatures: List<(Text, Text)> = [
  ("\u{fb00}", "ff"),
  ("\u{fb01}", "fi"),
  ("\u{fb02}", "fl"),
  ("\u{fb03}", "ffi"),
  ("\u{fb04}", "ffl"),
  ("\u{fb05}", "st"),
  ("\u{fb06}", "st"),
]

test "every ligature matches its letters, in the document or in the edit" {
  (ligature, letters) = each(ligatures)
  words = "a{each(ligature, letters)}e"
  expect amended("An a{ligature}e and an a{letters}e.", [:replace_throughout(words, "X")])
    == "An X and an X."
}

test "words that look the same are counted alike" {
  text = "The \u{fb01}ne is a fine."
  expect amended(text, [:replace("1", "fine", "fee")]) fails EditError.ambiguous(0, 2)
  expect amended(text, [:replace_nth("1", 1, "fine", "fee")]) == "The fee is a fine."
}

test "the shape of an apostrophe doesn't hide a word" {
  text = "The Chair can’t vote, and the Clerk can't sign."
  words = each("can't", "can’t")
  amendment = followed.amendment_of([Clause("1", text)], [:replace_throughout(words, "may not")])
  expect "{amendment.amended}" == "1  The Chair may not vote, and the Clerk may not sign."
  expect amendment.near_matches == []
  expect amended(text, [:replace("1", words, "may not")]) fails EditError.ambiguous(0, 2)
  expect amended(text, [:replace_nth("1", 2, words, "won’t")])
    == "The Chair can’t vote, and the Clerk won’t sign."
}

test "an instruction quotes the original's apostrophe, and inserts the edit's" {
  expect instruction_in_long_clause("The Chair can’t vote.", :replace("1", "can't", "won't"))
    == "In section 1, strike “can’t” and insert “won't”."
}

// The clerk knows nothing of invisible characters, so here it only gets what's on paper.
fn follow_on_paper(original: Outline, amendment: Amendment) {
  instructions = instructions_of(amendment).map(text => on_paper(text))
  expect clerk.follow(on_paper("{original}"), instructions) == on_paper("{amendment.amended}")
}

test "an invisible character at the end of a word doesn't hide a space" {
  original = Outline([Clause("1", "Pay the \u{200b}fee\u{200e}, and go.")])
  insert = each("", ", or levy")
  amendment = amendments.amend(original, [:replace("1", "fee", insert)])
  expect "{amendment.amended}" == "1  Pay the{insert}\u{200e}, and go."
  follow_on_paper(original, amendment)
}

// Each way of typing something, and how it prints.
const look_alikes: List<(Text, Text)> = [
  ("\u{fb03}", "ffi"),
  ("\u{fb01}", "fi"),
  ("\u{2010}", "-"),
  ("\u{2011}", "-"),
  ("e\u{301}", "é"),
]

const invisibles: List<Text> = ["\u{ad}", "\u{200b}", "\u{200e}", "\u{2060}", "\u{feff}"]

fn on_paper(text: Str) -> Text {
  var seen: Text = text
  for (typed, printed) in look_alikes { seen = seen.replace(typed, printed) }
  for hidden in invisibles { seen = seen.replace(hidden, "") }
  seen
}

// Types a text in some other way that prints just the same.
fn typeset(edit rng: Rng, text: Str) -> Text {
  var out = ""
  for index, plain in text.words().list() {
    var word: Text = plain
    for (typed, printed) in look_alikes {
      if rng.below(3) == 0 { word = word.replace(printed, typed) }
    }

    at = rng.below(3 * word.size)
    if word.is_boundary(at) and not word[at..].starts_with("\u{301}") {
      word.insert(at, invisibles[rng.below(invisibles.size)])
    }

    out.add(if index == 0 { word } else { " {word}" })
  }

  out
}

const vocabulary: List<Text> = [
  "fine", "fines", "officer", "five", "twenty-five", "member", "membership", "café", "cafe", "5",
  "1,500",
]

fn word(edit rng: Rng) -> Text { vocabulary[rng.below(vocabulary.size)] }

fn prose(edit rng: Rng, count: Size) -> Text {
  List
    .filled_by(count, _ => match rng.below(16) {
      0 | 1 => "{word(edit rng)},"
      2 => "{word(edit rng)}'s"
      3 => "({word(edit rng)})"
      4 => "{word(edit rng)}%"
      5 => "\"{word(edit rng)}\""
      else => word(edit rng)
    })
    .join(" ")
}

// An edit, and the same one with its old words typeset.
fn edit_pair(edit rng: Rng) -> (Edit, Edit) {
  at = "{1 + rng.below(2)}"
  words = if rng.below(8) == 0 { ["%", ",", "("][rng.below(3)] } else { prose(edit rng, 1) }
  insert = ["", "", "levy", "a levy", ", or levy", "{words} due"][rng.below(6)]
  typed = typeset(edit rng, words)
  nth = 1 + rng.below(2)
  match rng.below(4) {
    0 => (:replace(at, words, insert), :replace(at, typed, insert))
    1 => (:replace_throughout(words, insert), :replace_throughout(typed, insert))
    else => (:replace_nth(at, nth, words, insert), :replace_nth(at, nth, typed, insert))
  }
}

// Returns the amended outline and its near matches as they print, or the refusal.
fn outcome(texts: [Text], edits: [Edit]) -> Text {
  original = Outline([Clause("1", texts[0]), Clause("2", texts[1])])
  amendment = amendments.amend(original, edits) catch e { return "{e}" }
  follow_on_paper(original, amendment)
  on_paper("{amendment.amended}\n{near_matches_of(amendment).join("\n")}")
}

test "typesetting never changes what edits do, or what a person makes of the instructions" (
  seed: u64,
) {
  var rng = random.new(seed)
  texts = List.filled_by(2, _ => prose(edit rng, 30))
  pairs = List.filled_by(1 + rng.below(3), _ => edit_pair(edit rng))
  expect outcome(texts.map(text => typeset(edit rng, text)), pairs.map(pair => pair.1))
    == outcome(texts, pairs.map(pair => pair.0))
}

// Makes up some words, each of which has an apostrophe of either shape.
fn with_apostrophes(edit rng: Rng, count: Size) -> List<Text> {
  List.filled_by(count, _ => {
    ["can't", "o'clock", "members'", "café's", "'tis"][rng.below(5)].replace(
      "'",
      ["'", "’"][rng.below(2)],
    )
  })
}

test "old words match whatever the shape of their apostrophes, and the rest stay as typed" (
  seed: u64,
) {
  var rng = random.new(seed)
  words = with_apostrophes(edit rng, 20)
  shapes = ["'", "’"].map(mark => words[0].replace("’", "'").replace("'", mark))
  (text, asked) = (words.join(" or "), shapes[rng.below(2)])
  insert = with_apostrophes(edit rng, 1)[0].upper_ascii()
  expect amended(text, [:replace_throughout(asked, insert)])
    == words.map(word => if shapes.has(word) { insert } else { word }).join(" or ")

  places = List.filled_by(words.size, at => at).filter(at => shapes.has(words[at]))
  nth = 1 + rng.below(places.size)
  var intended = copy words
  intended[places[nth - 1]] = insert
  expect amended(text, [:replace_nth("1", nth, asked, insert)]) == intended.join(" or ")
}

// How the new words of a replacement are spaced.

import amendments { Clause, Edit, Outline }
import random { Rng }
import unicode
import ./followed { amended }
import ./samples { instruction_in_long_clause, too_long_to_restate }
import ./typist { Piece }

fn replaced(text: Str, replacements: [(Str, Str)]) -> Text {
  amended(text, replacements.map(((words, insert)) => Edit.replace("1", words, insert)))
}

test "a replacement at punctuation is spaced as in ordinary writing" {
  expect replaced("Dues are payable in May, except that students pay in June.", [
    (", except that", "unless"),
  ]) == "Dues are payable in May unless students pay in June."

  expect replaced("Checks are signed by the Chair and the Secretary.", [
    ("and", ", the Treasurer and"),
  ]) == "Checks are signed by the Chair, the Treasurer and the Secretary."

  expect replaced("Interest is 5% a year on each $100.", [("%", "percent"), ("$", "USD")])
    == "Interest is 5 percent a year on each USD 100."

  expect replaced("The Chair (or a deputy) signs.", [("(", ","), (")", ",")])
    == "The Chair, or a deputy, signs."

  expect replaced("Give notice (if any), and vote.", [(", and", "or")])
    == "Give notice (if any) or vote."

  expect replaced("The rate is 2 percent from 10:30.", [("2", ".5"), ("10:30", "10.30")])
    == "The rate is .5 percent from 10.30."

  expect replaced("The Chair, the Secretary sign.", [("Chair", "President"), (",", "and")])
    == "The President and the Secretary sign."
}

test "every kind of replacement is spaced, but a rewritten text is as it was supplied" {
  text = "Dues are payable in May, except that students pay in June."
  replacements: List<Edit> = [
    :replace_nth("1", 1, ", except that", "unless"),
    :replace_all("1", ", except that", "unless"),
    :replace_throughout(", except that", "unless"),
  ]

  expect amended(text, [each(replacements)])
    == "Dues are payable in May unless students pay in June."

  supplied = each(
    "Dues are payable in Mayunless students pay in June.",
    "Dues are payable in May , except that students pay in June.",
    "Dues are payable in May,except that students pay in June.",
  )

  expect amended(text, [:rewrite("1", supplied)]) == supplied
}

fn struck(text: Str, phrases: [Str]) -> Text {
  amended(text, phrases.map(words => Edit.replace("1", words, "")))
}

test "a strike leaves a space between words that would touch" {
  text = "The Treasurer—or a deputy—signs."
  expect struck(text, ["—or a deputy—"]) == "The Treasurer signs."
  expect struck(text, ["—or a", "deputy—"]) == "The Treasurer signs."
  expect struck(text, ["—or a deputy"]) == "The Treasurer—signs."
  expect struck("The colo(u)r is red.", ["(u)"]) == "The colo r is red."
}

test "a strike closes up at an em dash, but not before a number" {
  expect struck("Pay (net)—in cash—(today) only, at $.50 each.", ["(net)", "(today)", "$"])
    == "Pay—in cash—only, at .50 each."
}

test "a strike closes up inside straight double quotation marks, but not outside them" {
  text = "Mark it \"(all) paid (in full)\" or \"void\", and sign."
  expect struck(text, ["(all)", "(in full)", ","]) == "Mark it \"paid\" or \"void\" and sign."
}

test "a strike doesn't run a word into a number such as .50" {
  expect struck("Pay US$.50 each.", ["$"]) == "Pay US .50 each."
  expect struck("Pay (about .50) each.", ["about"]) == "Pay (.50) each."
}

test "two strikes leave the space between them" {
  brackets: List<Edit> = [:replace_throughout("[", ""), :replace_throughout("]", "")]
  expect amended("[Dues are paid in May.] [Guests pay nothing.]", brackets)
    == "Dues are paid in May. Guests pay nothing."

  expect amended("[Dues are [$10] [$5 for students].] [They are due [on May 1,] [2027].]", brackets)
    == "Dues are $10 $5 for students. They are due on May 1, 2027."

  expect amended("[The rate:] [.50] [for now—] [or] [—later.]", brackets)
    == "The rate: .50 for now—or—later."
}

test "two strikes close up the space between them where one of them would" {
  text = "The terms “Club,” “Board,” and “Member” apply (for now) (in part), as defined."
  expect amended(text, [
    :replace_throughout("“", ""),
    :replace_throughout("”", ""),
    :replace("1", "(for now)", ""),
    :replace("1", "(in part)", ""),
  ]) == "The terms Club, Board, and Member apply, as defined."
}

test "a strike keeps a space if two words would read as one without it" {
  expect struck("Notices go out in [.pdf] format.", ["[", "]"]) == "Notices go out in .pdf format."
  expect struck("The class of [’99] votes.", ["[", "]"]) == "The class of ’99 votes."
  expect struck("Send it in *.old pdf form.", ["*", "old"]) == "Send it in .pdf form."
  expect struck("Pay $5/month 12 times.", ["month"]) == "Pay $5/ 12 times."
  expect struck("Count the Chair (or deputy)’s vote.", ["(or deputy)"]) == "Count the Chair’s vote."
}

test "a strike is spaced by the text after all the edits" {
  expect replaced("Pay (net)/in cash.", [("(net)", ""), ("/", "—")]) == "Pay—in cash."
  expect replaced("Pay (net)—in cash.", [("(net)", ""), ("—", "/")]) == "Pay /in cash."
  expect replaced("Pay at par, each.", [("par", ""), (",", ".50")]) == "Pay at .50 each."
  expect replaced("Pay at $.50.", [("$", ""), (".50", ", say, 1")]) == "Pay at, say, 1."
  expect replaced("Pay—(net) or not.", [("(net)", ""), ("or", ", or")]) == "Pay—, or not."
  expect struck("Mark it (now)\"(all) paid\".", ["(now)", "(all)"]) == "Mark it \"paid\"."
}

test "an action that a caller wrote is spaced in the same way, if it only strikes" {
  original = Outline([Clause("1", "The Chair—or a deputy—pays (net)—at $.50 each.")])
  actions = ["—or a deputy—", "(net)", "$"].map(quote => {
    amendments.Action.reword(:only(:clause("1")), quote, :strike)
  })

  expect "{amendments.follow(original, actions)}" == "1  The Chair pays—at .50 each."
}

test "a rewritten text can still join two words, or have a space by a dash" {
  supplied = too_long_to_restate(each("The color (net)—is red.", "The colo(u)r —is red."))
  text = too_long_to_restate("The colo(u)r (net)—is red.")
  expect amended(text, [:rewrite("1", supplied)]) == supplied
}

fn instruction(text: Str, words: Str, insert: Str) -> Text {
  instruction_in_long_clause(text, :replace("1", words, insert))
}

test "spacing that a person wouldn't guess is shown in the instruction" {
  expect instruction("See rule 3(b).", "3", "")
    == "In section 1, strike “rule 3(b)” and insert “rule(b)”."
  expect instruction("Pay $5 each.", "5", "")
    == "In section 1, strike “$5 each” and insert “$each”."
  expect instruction("Use form A now.", "A", "A.5")
    == "In section 1, strike “A now” and insert “A.5 now”."
  expect instruction("Tax is .5 now.", "is .5", "is .(5)")
    == "In section 1, strike “is .5” and insert “is .(5)”."
  expect instruction("Titre : Nom.", ":", "bis :")
    == "In section 1, strike “: Nom” and insert “bis : Nom”."
  expect instruction("Pay ( , or", "(", "( now")
    == "In section 1, strike “Pay (” and insert “Pay ( now”."
}

test "a strike is told plainly where anyone would close it up in the same way" {
  expect instruction("Pay the \"annual fee\".", "annual", "") == "In section 1, strike “annual”."
  expect instruction("Pay the \"annual fee\".", "fee", "") == "In section 1, strike “fee”."
  expect instruction("Pay ten dollars—in cash.", "dollars", "") == "In section 1, strike “dollars”."
  expect instruction("Pay (net)—in cash.", "(net)", "") == "In section 1, strike “(net)”."
  expect instruction("Pay the \"$5 fee\".", "$5", "") == "In section 1, strike “$5”."
  expect instruction("Pay at US$.50 each.", "US$", "") == "In section 1, strike “US$”."
}

test "a strike closes up inside single quotation marks" {
  expect replaced("Pay the ‘$5 fee’ in May of each year.", [("$5", "")])
    == "Pay the ‘fee’ in May of each year."

  expect replaced("Pay the ‘fee (net)’ in May of each year.", [("(net)", "")])
    == "Pay the ‘fee’ in May of each year."

  expect instruction("Pay the ‘annual fee’.", "annual", "") == "In section 1, strike “annual”."
  expect instruction("Pay the 'annual fee'.", "fee", "") == "In section 1, strike “fee”."
  expect instruction("Count a Board member's vote.", "member", "")
    == "In section 1, strike “member”."
}

test "spacing at a dash or a straight quotation mark is shown if a person wouldn't guess it" {
  expect instruction("Pay (net)–in cash.", "(net)", "")
    == "In section 1, strike “Pay (net)–in” and insert “Pay –in”."

  expect instruction("Pay the '$5 fee'.", "$5", "")
    == "In section 1, strike “'$5 fee'” and insert “' fee'”."
  expect instruction("Ask the \"Board\"s clerk.", "s", "")
    == "In section 1, strike “s clerk” and insert “clerk”."
  expect instruction("Pay in cash.", "Pay", "Pay —now")
    == "In section 1, strike “Pay” and insert “Pay —now”."
  expect instruction("Pay in cash.", "cash", "full— cash")
    == "In section 1, strike “cash” and insert “full— cash”."
}

test "an insertion is told plainly where its quotation marks and dashes are spaced as usual" {
  expect instruction("Pay in cash.", "Pay", "Pay \"dues\"")
    == "In section 1, insert “\"dues\"” after “Pay”."
  expect instruction("Pay in cash.", "Pay", "Pay — now —")
    == "In section 1, insert “— now —” after “Pay”."
}

// Each word is one character, and the old and new ones differ, so it's plain when they run
// together.
const old_words: List<Text> = ["a", "b", "c", "d", "e", "f", "g", "h", "é", "1", "2", "½"]
const new_words: List<Text> = ["X", "Y", "É", "9"]

const marks: List<Text> = [
  ",", ",", ".", ";", ":", "!", "?", ")", "]", "”", "(", "[", "“", "$", "%", "/",
  "‘", "’", "'", "\"", "—", "–",
]

// Makes up words and marks, spaced in any way that keeps the words apart.
fn jumble(edit rng: Rng, words: [Text], count: Size) -> List<Piece> {
  var pieces = List<Piece>()
  for _ in 0..count {
    is_word = rng.below(2) == 0
    choices = if is_word { words } else { marks[..] }
    chosen = choices[rng.below(choices.size)]
    is_after_word = pieces.last() is some(last) and words.has(last.words)
    could_join_number = is_number(chosen) and pieces.last()?.words is some("," | ".")
    is_after_apostrophe =
      pieces.last() is some(last) and last.words is "'" | "’" and not last.is_spaced
    is_spaced = (is_word and (is_after_word or is_after_apostrophe or is_linked(pieces, chosen)))
      or could_join_number
      or rng.below(2) == 0
    pieces.push(Piece { is_spaced, words: chosen })
  }

  pieces
}

fn is_number(word: Str) -> Bool { typist.is_digit(word.char_list()[0]) }

// Whether the last piece would hold this word to the one before, as in "a.b" or "1:2".
fn is_linked(pieces: [Piece], word: Str) -> Bool {
  [first, link] = pieces.last_items(2) else return false
  not link.is_spaced and match link.words {
    "." => typist.is_letter_or_digit(first.words.char_list()[0])
    ":" | "/" => is_number(first.words) and is_number(word)
    else => false
  }
}

data Job { text: Text, edits: List<Edit>, intended: Text }

fn Job.result(self) -> Text {
  amendments.amend(Outline([Clause("1", @text)]), @edits).amended.clauses()[0].text
}

// The edits come in a cluster, so that they often touch. The rest of the text is long enough that
// they're mostly told piecemeal.
fn made_up_job(seed: i128) -> Job {
  var rng = random.new(seed), edits = List<Edit>(), pieces = List<Piece>(), done = 0
  original = jumble(edit rng, old_words, 80)
  cluster = [0, 35, 72][rng.below(3)]
  while done < original.size {
    run = original[done..].first_items(1 + rng.below(3))
    var piece = Piece { is_spaced: run[0].is_spaced, words: typist.typed(run) }
    if cluster <= done < cluster + 8 and rng.below(2) == 0 {
      new = typist.typed(match rng.below(6) {
        0 => run.list() + apart(jumble(edit rng, new_words, 2))
        1 => jumble(edit rng, new_words, 2) + apart(run.list())
        else => jumble(edit rng, new_words, rng.below(4))
      })

      nth = List
        .filled_by(done + 1, at => at)
        .count(at => straight(typist.typed(original[at..at + run.size])) == straight(piece.words))

      edits.push(:replace_nth("1", nth, piece.words, new))
      piece.new = new
    }

    pieces.push(piece)
    done += run.size
  }

  Job { text: typist.typed(original), edits, intended: typist.typed(pieces) }
}

// An edit counts appearances whatever the shape of their apostrophes.
fn straight(words: Str) -> Text { words.replace("’", "'") }

fn apart(take pieces: List<Piece>) -> List<Piece> {
  pieces[0].is_spaced = true
  pieces
}

test "new words never run into their neighbors" (seed: u64) {
  text = made_up_job(seed).result()
  for word in unicode.split_where(text, char => not typist.is_letter_or_digit(char)) {
    if new_words.any(new => word.contains(new)) { expect word.char_count() == 1 }
  }
}

test "replacements anywhere are spaced as the typist spaces them" (seed: u64) {
  job = made_up_job(seed)
  expect job.result() == job.intended
}

test "the clerk gets the same spaces from the instructions" (seed: u64) {
  job = made_up_job(seed)
  expect amended(job.text, job.edits) == job.intended
  expect amended(job.text, [:rewrite("1", job.intended)]) == job.intended
}

// A word or a mark of ordinary writing, and why there's a space in front of it or not.
type Seam = between_words | spaced | after_opener | before_closer
data Token { seam: Seam, text: Text }

// It's known which quotation marks open, so it takes no rule to say where the spaces belong.
fn made_up_prose(edit rng: Rng) -> List<Token> {
  var tokens = List<Token>(), seam = Seam.spaced
  for _ in 0..12 {
    (open, close) = [("", ""), ("", ""), ("\"", "\""), ("(\"", "\")"), ("“", "”")][rng.below(5)]
    for mark in open.chars {
      tokens.push(Token {
        seam: if seam is :between_words { :spaced } else { seam },
        text: "{mark}",
      })

      seam = :after_opener
    }

    // Twelve inches only stand outside a quotation.
    word = ["a", "é", "1", ".50", "12\""][rng.below(if open == "" { 5 } else { 4 })]
    tokens.push(Token { seam, text: word })
    inner = if open == "" { "" } else { ["", "", ",", ".", "—"][rng.below(5)] }
    outer = ["", "", "", ",", ";", "—"][rng.below(6)]
    for mark in "{inner}{close}{outer}".chars {
      tokens.push(Token { seam: :before_closer, text: "{mark}" })
    }

    is_bare = open == "" and outer == "" and not word.ends_with("\"")
    seam = if outer == "—" { :after_opener } else if is_bare { :between_words } else { :spaced }
  }

  tokens
}

// The ways that an aside, written as @, can take the place of a seam.
fn asides(seam: Seam) -> List<Text> {
  match seam {
    :between_words => ["(@)", "—@—", " (@)", "(@) ", " (@) "]
    :spaced => [" (@)", "(@) ", " (@) "]
    :after_opener => ["(@)", "(@) "]
    :before_closer => ["(@)", " (@)"]
  }
}

test "striking the asides that were put into ordinary writing gives it back" (seed: u64) {
  var rng = random.new(seed), edits = List<Edit>(), plain = "So,", text = "So,"
  for i, token in made_up_prose(edit rng) {
    space = if token.seam is :between_words | :spaced { " " } else { "" }
    plain.add("{space}{token.text}")
    if rng.below(4) == 0 {
      choices = asides(token.seam)
      aside = choices[rng.below(choices.size)].replace("@", "x{i}")
      edits.push(:replace("1", aside.trim(), ""))
      text.add("{aside}{token.text}")
    } else {
      text.add("{space}{token.text}")
    }
  }

  expect amended(text, edits) == plain
}

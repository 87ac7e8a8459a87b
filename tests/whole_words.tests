// A replacement changes only whole words, and a number or an address is one word.

import amendments { Clause, Edit, NearMatch }
import random { Rng }
import ./chance { pick }
import ./followed { amended, amendment_of }

test "replacing a number leaves the times and dates that have its digits" {
  text = "Give 30 days' notice of the 10:30 meeting on 6/30/2027."
  amendment = amendment_of([Clause("1", text)], [:replace_throughout("30", "45")])
  expect "{amendment.amended}" == "1  Give 45 days' notice of the 10:30 meeting on 6/30/2027."
  expect not "{amendment}".contains("each place it appears")
  expect amendment.near_matches
    == ["10:30", "6/30/2027"].map(words => NearMatch { index: 0, citation: "1", words })
}

test "a fraction, an amount or an address doesn't make a replacement ambiguous" {
  text = "A 2/3 vote of the 3 officers sets $.50 a page for 50 pages "
    + "at club.org or club@example.org for the club."

  edits: List<Edit> = [
    :replace("1", "3", "5"),
    :replace("1", "50", "80"),
    :replace("1", "club", "society"),
  ]

  expect amendment_of([Clause("1", text)], edits).near_matches == []
  expect amended(text, edits)
    == "A 2/3 vote of the 5 officers sets $.50 a page for 80 pages "
      + "at club.org or club@example.org for the society."
}

test "a slash between letters still parts two words" {
  expect amended("Write and/or call.", [:replace("1", "or", "then")]) == "Write and/then call."
}

// Returns what the edits make of section 1, and then the near matches.
fn outcome(text: Str, edits: [Edit]) -> List<Text> {
  amendment = amendment_of([Clause("1", text)], edits)
  [amendment.amended.clauses()[0].text] + amendment.near_matches.map(near => near.words)
}

test "a fraction, or a raised or lowered digit, is part of its word" {
  expect outcome("Give 2 days' notice, pay 2½% on late dues, and get a 2\u{2044}3 vote.", [
    :replace_throughout("2", "3"),
    :replace_throughout("%", "per cent"),
  ])
    == [
      "Give 3 days' notice, pay 2½ per cent on late dues, and get a 2\u{2044}3 vote.",
      "2½",
      "2\u{2044}3",
    ]

  expect outcome("Test for CO and CO₂ in each m and m².", [
    :replace_throughout("CO", "NO"),
    :replace_throughout("m", "ft"),
  ]) == ["Test for NO and CO₂ in each ft and m².", "CO₂", "m²"]
}

test "a footnote's raised number is part of its word" {
  expect outcome("Pay dues² in May, or pay late dues.³ All dues count.", [
    :replace_throughout("dues", "fees"),
  ]) == ["Pay dues² in May, or pay late dues.³ All fees count.", "dues²", "dues.³"]
}

test "a plain slash neither matches nor lists a fraction slash" {
  expect outcome("A 2/3 vote amends, and a 2\u{2044}3 vote repeals.", [
    :replace_throughout("2/3", "3/4"),
  ]) == ["A 3/4 vote amends, and a 2\u{2044}3 vote repeals."]
}

test "an address is one word, and is listed whole" {
  addresses = "at club_secretary@example.org, or see https://example.org/club."
  expect outcome("Write to the club {addresses} Each club/team pays.", [
    :replace_throughout("club", "society"),
  ])
    == [
      "Write to the society {addresses} Each society/team pays.",
      "club_secretary@example.org",
      "https://example.org/club",
    ]
}

test "a web address can be replaced whole, and is then left off the list" {
  expect outcome("Read https://old.org/rules, www.old.org/fees and old.org.", [
    :replace_throughout("old.org", "new.org"),
    :replace_throughout("https://old.org/rules", "https://new.org/bylaws"),
  ]) == ["Read https://new.org/bylaws, www.old.org/fees and new.org.", "www.old.org/fees"]
}

test "updating cross-references doesn't change part of a web address" {
  clauses = [Clause("1", "See www.example.org/§2 and §2."), Clause("2", "Text.")]
  amendment = amendment_of(clauses, [:renumber("2", "3"), :update_cross_references])
  expect amendment.amended.clauses()[0].text == "See www.example.org/§2 and §3."
}

const numbers: List<Text> = ["3", "30", "٣", "½", "3½", "⅔", "³", "3⁴", "₃"]
const names: List<Text> = ["club", "org", "é"]
const number_links: List<Text> = [":", "/", "\u{2044}", ".", ",", "-", "@", "_"]
const name_links: List<Text> = [".", "@", "-", "_"]

const address_starts: List<Text> = ["http://", "https://", "www.", "HTTPS://", "Www."]
const address_links: List<Text> = ["/", "/", "?", "=", "&", "#", "/~", ":", "%", "_(", ")/", "--"]

// Makes up something that a person reads as one word, out of parts that are words by themselves.
fn made_up_word(edit rng: Rng) -> Text {
  (parts, links) = if rng.below(2) == 0 {
    (numbers, number_links)
  } else {
    (names + numbers, name_links)
  }

  var word = if rng.below(6) == 0 { ".{pick(edit rng, numbers)}" } else { pick(edit rng, parts) }
  while rng.below(3) == 0 { word.add(pick(edit rng, links) + pick(edit rng, parts)) }
  word
}

fn made_up_address(edit rng: Rng) -> Text {
  var address = pick(edit rng, address_starts) + made_up_word(edit rng)
  while rng.below(3) > 0 {
    address.add(pick(edit rng, address_links) + made_up_word(edit rng))
  }

  address
}

// Makes up something that keeps two words apart. After a web address, that takes a space.
fn made_up_gap(edit rng: Rng, left: Str, right: Str) -> Text {
  if address_starts.any(start => left.starts_with(start)) {
    return pick(edit rng, [" ", ", ", ". ", "/ ", "). ", " ("])
  }

  is_beside_name = names.any(name => left.ends_with(name) or right.starts_with(name))
  if is_beside_name and rng.below(3) == 0 { return pick(edit rng, ["/", "\u{2044}", ":", ","]) }
  pick(edit rng, [" ", " ", ", ", ". ", ": ", " / ", " @", "@ ", " $", "—", ") (", " _", "_ "])
}

test "a replacement changes each word that it names, and lists any other that has it, whole" (
  seed: u64,
) {
  var rng = random.new(seed), text = "", intended = ""
  words = List.filled_by(30, _ => {
    if rng.below(6) == 0 { made_up_address(edit rng) } else { made_up_word(edit rng) }
  })

  named = pick(edit rng, words)
  for i, word in words {
    gap = if i == 0 { "" } else { made_up_gap(edit rng, words[i - 1], word) }
    text.add(gap + word)
    intended.add(gap + if word == named { "X" } else { word })
  }

  made = outcome(text, [:replace_throughout(named, "X")])
  expect made[0] == intended
  expect words.filter(word => word != named and word.contains(named) and not made.has(word)) == []
}

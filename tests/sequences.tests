// Numbering a list in sequence, and the instruction that renumbers a run of neighbors.

import amendments { Clause, Edit, EditError, Outline, Style }
import ./followed { amendment_of, instructions_for }

// Takes numbers with spaces between them.
fn numbered(numbers: Str) -> List<Clause> { numbers.words().map(number => Clause(number, "Text.")) }

fn numbers_of(clauses: [Clause]) -> Text { clauses.map(clause => clause.number).join(" ") }

// Section 1 has the subsections (1) to (28).
fn long_list() -> List<Clause> {
  [Clause("1", "Text.", List.filled_by(28, n => Clause("{n + 1}", "Text."))), Clause("2", "Text.")]
}

fn subclauses_from(first: Str) -> Text {
  amendment = amendment_of(long_list(), [:number_subclauses("1", first)])
  numbers_of(amendment.amended.clauses()[0].children)
}

test "a list is numbered in letters, digits or Roman numerals" {
  expect subclauses_from("a") == "a b c d e f g h i j k l m n o p q r s t u v w x y z aa bb"
  expect subclauses_from("01")
    == "01 02 03 04 05 06 07 08 09 10 11 12 13 14 15 16 17 18 19 20 21 22 23 24 25 26 27 28"

  expect subclauses_from("I").ends_with(" XXIV XXV XXVI XXVII XXVIII")
}

test "a first number that a list can't start from is refused, and the error names the edit" {
  edits: List<Edit> = [:remove("2"), each(:number_subclauses("1", "b"), :number_top_level(""))]
  expect amendment_of(long_list(), edits) fails EditError.bad_first_number(1)
}

expect "{EditError.bad_first_number(1)}"
  == "edits[1] doesn't start from digits, “a”, “A”, “i” or “I”"

test "a sequence clashes with another numbering of its list, and with removing its parent" {
  pairs: List<List<Edit>> = [
    [:number_subclauses("1", "a"), :remove("1")],
    [:remove("1"), :number_subclauses("1(3)", "a")],
    [:number_top_level("1"), :renumber("2", "7")],
    [:renumber("2", "2"), :number_top_level("1")],
    [:number_top_level("1"), :number_top_level("01")],
    [:number_subclauses("2", "a"), :number_subclauses("2", "i")],
  ]

  expect amendment_of(long_list(), each(pairs)) fails EditError.clash(0, 1)
}

test "the clauses that stand after all the edits are numbered, whatever numbers they were given" {
  amendment = amendment_of([Clause("4", "Four.", numbered("x y"))] + numbered("9 2"), [
    :number_top_level("1"),
    :add(:end_of_document, Clause("", "Last.", numbered("q"))),
    :add(:after("9"), Clause("(?)", "In its place.")),
    :remove("9"),
    :add(:before("4"), Clause("4", "First.")),
    :renumber("4(y)", "z"),
    :number_top_level("1"),
  ])

  expect "{amendment.amended}" == """
    1  First.
    2  Four.
      (x)  Text.
      (z)  Text.
    3  In its place.
    4  Text.
    5  Last.
      (q)  Text.
    """
}

test "a list that's already in sequence, or is empty, needs no instructions" {
  edits: List<Edit> = [:number_top_level("1"), :number_subclauses("2", "a")]
  expect "{amendment_of(long_list(), edits)}" == "No changes."
}

test "three neighbors are renumbered by one instruction, even if it was done by hand" {
  in_sequence: List<Edit> = [
    :add(:after("2"), Clause("1", "Guests may attend.")),
    :number_top_level("1"),
  ]
  by_hand: List<Edit> = [
    :add(:after("2"), Clause("3", "Guests may attend.")),
    :renumber("3", "4"),
    :renumber("4", "5"),
    :renumber("5", "6"),
  ]

  insertion = "After section 2, insert:\n  3  Guests may attend."
  expect instructions_for(Outline(numbered("1 2 3 4 5")), each(in_sequence, by_hand))
    == [insertion, "Renumber sections 3 through 5 as 4 through 6."]

  expect instructions_for(Outline(numbered("1 2 3 4")), in_sequence)
    == [insertion, "Renumber section 3 as 4.", "Renumber section 4 as 5."]
}

test "a run may change from one way of counting to another" {
  expect instructions_for(Outline(long_list()), [:number_subclauses("1", "a")])
    == ["Renumber sections 1(1) through 1(28) as (a) through (bb)."]

  expect instructions_for(Outline(numbered("h i ii iii")), [:number_top_level("1")])
    == ["Renumber section h as 1.", "Renumber sections i through iii as 2 through 4."]
}

test "a run ends at a gap, a removed clause or a number that stays" {
  expect instructions_for(Outline(numbered("2 3 5 6 7")), [:number_top_level("1")]) == [
    "Renumber section 2 as 1.",
    "Renumber section 3 as 2.",
    "Renumber sections 5 through 7 as 3 through 5.",
  ]

  expect instructions_for(Outline(numbered("2 3 3A 4")), [:remove("3A"), :number_top_level("1")])
    == [
      "Renumber section 2 as 1.",
      "Renumber section 3 as 2.",
      "Strike section 3A.",
      "Renumber section 4 as 3.",
    ]

  expect instructions_for(Outline(long_list()), [:number_subclauses("1", "01")])
    == ["Renumber sections 1(1) through 1(9) as (01) through (09)."]
}

test "a run speaks of subclauses if any of them prints its parent's number" {
  clauses = numbered("2") + [Clause("3", "Text.", numbered("2 3 4"))] + numbered("4")
  edits: List<Edit> = [:number_top_level("1"), :number_subclauses("3", "1")]
  expect instructions_for(Outline(clauses, Style { dotted_levels: 2 }), edits) == [
    "Renumber sections 2 through 4 as 1 through 3, and their subsections to match.",
    "Renumber sections 3.2 through 3.4 as 2.1 through 2.3.",
  ]

  expect instructions_for(Outline(clauses), edits) == [
    "Renumber sections 2 through 4 as 1 through 3.",
    "Renumber sections 3(2) through 3(4) as (1) through (3).",
  ]
}

// Updating cross-references.

import amendments { Amendment, Clause, Edit, EditError, Style }
import ./answers { doubts_of, instructions_of }
import ./followed { amendment_of }
import ./samples { sections, sequence, shift, update }

fn first_text(amendment: Amendment) -> Text { amendment.amended.clauses()[0].text }

test "citations follow their clauses, but only if an edit asks for that" {
  clauses = [
    Clause("1", "Dues are set under Section 3(b)."),
    Clause("2", "Text."),
    Clause("3", "Text.", [
      Clause("a", "Dues are $3."),
      Clause("b", "The Board may waive subsection (a)."),
    ]),
    Clause("4", "Sections 1, 3(a) and (b) bind all 3 officers."),
  ]

  edits: List<Edit> = [
    :remove("2"),
    :add(:before("3(a)"), Clause("a", "Dues are yearly.")),
    sequence,
    :number_subclauses("3", "a"),
  ]

  updated = amendment_of(clauses, edits + [update])
  expect "{updated.amended}" == """
    1  Dues are set under Section 2(c).
    2  Text.
      (a)  Dues are yearly.
      (b)  Dues are $3.
      (c)  The Board may waive subsection (b).
    3  Sections 1, 2(b) and (c) bind all 3 officers.
    """

  left = amendment_of(clauses, edits)
  expect "{left.amended}" == """
    1  Dues are set under Section 3(b).
    2  Text.
      (a)  Dues are yearly.
      (b)  Dues are $3.
      (c)  The Board may waive subsection (a).
    3  Sections 1, 3(a) and (b) bind all 3 officers.
    """

  expect doubts_of(updated) == [] and doubts_of(left) == []
}

test "a citation stays and is listed if it cites another document, no clause or a removed one" {
  text = "See section 2, section 9, section 3 of the Act and § 3 of these bylaws."
  amendment = amendment_of(sections(3, [text]), [:remove("2"), sequence, update])
  expect first_text(amendment)
    == "See section 2, section 9, section 3 of the Act and § 2 of these bylaws."

  expect doubts_of(amendment) == ["1: 2, removed", "1: 9, no_such_clause", "1: 3, another_document"]
  expect not "{amendment}".contains("9")
  expect doubts_of(amendment_of(sections(3, [text]), [:remove("2"), sequence])) == []
}

test "citations follow numbers that are changed by hand, and other numbers stay" {
  text = "Under section 2, 3 members may call a vote under section 3, and 2 may adjourn it."
  amendment = amendment_of(sections(3, [text]), [:renumber("2", "3"), :renumber("3", "2"), update])
  expect first_text(amendment)
    == "Under section 3, 3 members may call a vote under section 2, and 2 may adjourn it."

  expect doubts_of(amendment) == []
}

test "the ends of a range follow their clauses, and so does each citation in a list" {
  text = "Sections 2 through 4 bind guests, and sections 1, 3, or 4 may be waived."
  edits: List<Edit> = [:add(:after("2"), Clause("3", "Text.")), sequence, update]
  amendment = amendment_of(sections(4, [text]), edits)
  expect first_text(amendment)
    == "Sections 2 through 5 bind guests, and sections 1, 4, or 5 may be waived."

  expect doubts_of(amendment) == ["1: 2 through 4, range_changed"]
}

test "“to” makes a range after a plural, and not otherwise" {
  text = "See §§ 2 to 4, and raise the fee in section 2 to 4 dollars."
  amendment = amendment_of(sections(4, [text]), [:remove("3"), sequence, update])
  expect first_text(amendment) == "See §§ 2 to 3, and raise the fee in section 2 to 4 dollars."
  expect doubts_of(amendment) == ["1: 2 to 4, range_changed"]
}

test "a rewritten clause, and a citation that another edit replaces, are passed over" {
  amendment = amendment_of(sections(4, ["See section 3 and section 4.", "See section 4."]), [
    :remove("3"),
    :replace("1", "section 3", "the Act"),
    :rewrite("2", "Read section 3 first."),
    sequence,
    update,
  ])

  expect "{amendment.amended}"
    == "1  See the Act and section 3.\n2  Read section 3 first.\n3  Text."

  expect doubts_of(amendment) == []
}

test "a citation follows each of its parts, in the document's own noun and style" {
  items = ["i", "ii", "iii", "iv"].map(number => Clause(number, "Text."))
  clauses =
    sections(2, ["See clause 3.1(iv)."]) + [Clause("3", "Text.", [Clause("1", "Text.", items)])]
  edits: List<Edit> = [
    :remove("2"),
    :remove("3.1(i)"),
    sequence,
    :number_subclauses("3.1", "i"),
    update,
  ]
  amendment = amendment_of(clauses, edits, Style { noun: :clause, dotted_levels: 2 })
  expect first_text(amendment) == "See clause 2.1(iii)."
  expect instructions_of(amendment)[1..] == [
    "Strike clause 2.",
    "Renumber clause 3 as 2, and its subclauses to match.",
    "Strike clause 3.1(i).",
    "Renumber clauses 3.1(ii) through 3.1(iv) as (i) through (iii).",
  ]
}

test "updated citations are combined like any replacement" {
  clauses = sections(3, ["Dues are set under section 3.", "Fines are set under section 3 too."])
  expect instructions_of(amendment_of(clauses, [:renumber("3", "4"), update])) == [
    "Throughout the document, strike “section 3” each place it appears and insert “section 4”.",
    "Renumber section 3 as 4.",
  ]
}

test "new words go in as typed, and a citation that's partly replaced is the caller's" {
  clauses = sections(1, ["See section 2(a), section 2(a) and § 2."])
    + [Clause("2", "Text.", [Clause("a", "Text.")])]

  amendment = amendment_of(clauses, [
    :renumber("2", "5"),
    :replace_nth("1", 1, "(a)", ""),
    :replace("1", "§", "section 2 or section"),
    :add(:end_of_document, Clause("6", "See section 2.")),
    update,
    update,
  ])

  expect first_text(amendment) == "See section 2, section 5(a) and section 2 or section 5."
  expect amendment.amended.clauses()[2].text == "See section 2."
}

test "a typeset citation is updated, and stays as typed if its clause keeps its number" {
  clauses = sections(3, ["See sec\u{ad}tions \u{200b}2 and 3\u{200b}."])
  expect first_text(amendment_of(clauses, [:renumber("3", "4"), update]))
    == "See sec\u{ad}tions \u{200b}2 and 4\u{200b}."
}

test "a bad number is blamed on its own clause, and not on one that cites it" {
  number = each("", " ", "(5)", "a  b")
  edits: List<Edit> = [:renumber("2", number), update]
  expect amendment_of(sections(2, ["See section 2."]), edits) fails EditError.bad_result(
    :bad_number(number)
  )
}

test "a doubtful reference has its clause's original citation, its typed words and one reason" {
  clauses = sections(2, ["Text.", "See §§ 1 and 9 of the Act, and § 9\u{200b}(z)."])
  expect doubts_of(amendment_of(clauses, [:remove("1"), sequence, update]))
    == ["2: 1, another_document", "2: 9, another_document", "2: 9\u{200b}(z), no_such_clause"]
}

// Sections 1 to 5, of which the last four have subsections (a) and (b).
fn listed_for(text: Str, edits: [Edit]) -> List<Text> {
  var clauses = sections(5, [text])
  for edit clause in clauses[1..] {
    clause.children = [Clause("a", "Text."), Clause("b", "Text.")]
  }

  doubts_of(amendment_of(clauses, edits.list() + [update]))
}

fn add(position: amendments.Position) -> Edit { :add(position, Clause("x", "Text.")) }

test "a range is listed just if a clause at its level comes or goes between its ends" {
  range = each("2 through 4", "4 through 2", "2 to 4")
  between: List<Edit> = [:remove("3"), add(:after("2")), add(:before("4"))]
  expect listed_for("See §§ {range}.", [each(between)]) == ["1: {range}, range_changed"]

  others: List<Edit> = [
    add(:before("2")),
    add(:after("4")),
    add(:end_of("3")),
    :remove("3(a)"),
    :remove("5"),
  ]
  expect listed_for("See §§ {range}.", [each(others)]) == []
}

test "a range of subclauses may run from one clause into another" {
  range = "2(b) through 4(a)"
  between: List<Edit> = [
    :remove("3"),
    add(:end_of("2")),
    add(:before("4(a)")),
    :add(:after("2"), Clause("x", "Text.", [Clause("a", "Text.")])),
  ]

  expect listed_for("See §§ {range}.", [each(between)]) == ["1: {range}, range_changed"]
  expect listed_for("See §§ {range}.", [add(each(:before("2(b)"), :after("4(a)"), :after("2")))])
    == []
}

test "a range is listed between its ends, unless one is passed over or isn't in this document" {
  removals: List<Edit> = [:remove("2"), :remove("3"), :remove("4")]
  expect listed_for("See §§ 2 through 4.", removals)
    == ["1: 2, removed", "1: 2 through 4, range_changed", "1: 4, removed"]

  expect listed_for("See §§ 2 through 4.", [:remove("3"), :replace("1", each("2", "4"), "5")]) == []
  expect listed_for("See §§ 2 through 9.", [:remove("3")]) == ["1: 9, no_such_clause"]
  expect listed_for("See §§ 2 through 4 of the Act.", [:remove("3")])
    == ["1: 2, another_document", "1: 4, another_document"]
}

// Returns what becomes of the text of 1(a), and then the list.
fn outcome_in_1a(text: Str, edits: [Edit]) -> List<Text> {
  var clauses = sections(3)
  clauses[0].children = [Clause("a", text, [Clause("i", "Text.")]), Clause("b", "Text.")]
  clauses[2].children = [Clause("a", "Text."), Clause("b", "Text.")]
  amendment = amendment_of(clauses, edits.list() + [update])
  [amendment.amended.clauses()[0].children[0].text] + doubts_of(amendment)
}

test "a short citation is listed if a nearer clause comes to have its number" {
  expect outcome_in_1a("See subsection (b).", [:add(:end_of("1(a)"), Clause("b", "Text."))])
    == ["See subsection (b).", "1(a): (b), loses_its_clause"]

  expect outcome_in_1a("See subsection (b).", [:renumber("1(b)", "i")])
    == ["See subsection (i).", "1(a): (b), loses_its_clause"]
}

test "a short citation is listed if the one before it comes to lead elsewhere" {
  text = "See sections 3(a) and (b)."
  edits: List<Edit> = [:remove("3(a)"), :number_subclauses("3", "a")]
  expect outcome_in_1a(text, edits) == ["See sections 3(a) and (a).", "1(a): 3(a), removed"]
  expect outcome_in_1a(text, edits + [:remove("2"), sequence])
    == ["See sections 3(a) and (a).", "1(a): 3(a), removed", "1(a): (b), loses_its_clause"]

  expect outcome_in_1a(text, [:replace("1", "3(a) and", "")])
    == ["See sections (b).", "1(a): (b), loses_its_clause"]

  expect outcome_in_1a(text, [:replace("1", "sections 3(a)", "the Act")])
    == ["See the Act and (b).", "1(a): (b), loses_its_clause"]
}

test "a short citation isn't listed if other edits leave it leading to its clause" {
  expect outcome_in_1a("See sections 3(a) and (b).", [
    :renumber("3", "40"),
    :replace("1", "3", "40"),
  ]) == ["See sections 40(a) and (b)."]

  expect outcome_in_1a("See subsection (b).", [
    :renumber("1(b)", "c"),
    :replace("1", "subsection", "item"),
  ]) == ["See item (c)."]
}

test "a new citation is spaced like any replacement" {
  edits: List<Edit> = [
    :renumber("2", "B"),
    :replace("1", "/", "\u{200b}"),
    :replace("1", "§", "this:"),
    update,
  ]
  expect first_text(amendment_of(sections(2, ["See §2/dues."]), edits))
    == "See this: B \u{200b}dues."
}

test "a short citation goes by the one before it, even if they no longer read as a cross-reference" {
  clauses = [
    Clause("I", "Text.", [Clause("a", "Text."), Clause("b", "See sections I(a) and (b).")]),
  ]

  expect doubts_of(amendment_of(clauses, [:remove("I(a)"), sequence, update]))
    == ["I(b): I(a), removed", "I(b): (b), loses_its_clause"]

  edits: List<Edit> = [:renumber("3", "4"), :replace("1", "sections", "items")]
  expect outcome_in_1a("See sections 3(a) and (b).", edits) == ["See items 4(a) and (b)."]
}

test "a citation that would be misread can be kept by replacing it with itself" {
  clauses = sections(2, ["See Civil Code section 2, and section 2."])
  edits: List<Edit> = [
    :renumber("2", "3"),
    :replace("1", "Code section 2", "Code section 2"),
    update,
  ]
  expect first_text(amendment_of(clauses, edits)) == "See Civil Code section 2, and section 3."
}

// Shifts six sections, the first of which has this text.
fn shifted(text: Str, others: [Edit] = []) -> Amendment {
  amendment_of(sections(6, [text]), shift + others.list())
}

test "a lone citation after a plural stays, and is listed whether or not its clause moves" {
  text = "See sections 4, 5, 6. See sections 1 & 3, §§ 3 – 5, and sections 4 (Dues) and 5 (Fees)."
  expect first_text(shifted(text)) == text
  expect doubts_of(shifted(text)) == ["4", "1", "3", "4"].map(words => "1: {words}, partly_read")
}

test "a citation that's passed over isn't listed as partly read, and still counts in its list" {
  text = "See sections 4, 5, 6, and see sections 2 and 3."
  amendment = shifted(text, [:replace("1", "4, 5, 6", "5, 6, 7")])
  expect first_text(amendment) == "See sections 5, 6, 7, and see sections 3 and 4."
  expect doubts_of(amendment) == []

  halved = shifted("See sections 2 and 3.", [:replace("1", "3", "9")])
  expect first_text(halved) == "See sections 3 and 9."
  expect doubts_of(halved) == []
}

test "of the reasons for listing, only citing another document comes ahead of being partly read" {
  amendment = shifted("See §§ 2 of the Act, §§ 9, §§ 4-6, §§ 3 and section(s) 2.", [:remove("3")])
  expect first_text(amendment) == "See §§ 2 of the Act, §§ 9, §§ 4-6, §§ 3 and section(s) 3."
  expect doubts_of(amendment)
    == ["1: 2, another_document", "1: 9, partly_read", "1: 4-6, partly_read", "1: 3, partly_read"]
}

test "a citation with a footnote's number names no clause" {
  amendment = shifted("See section 4², subsections (a) et seq., and section 5.")
  expect first_text(amendment) == "See section 4², subsections (a) et seq., and section 6."
  expect doubts_of(amendment) == ["1: 4², no_such_clause", "1: (a), partly_read"]
}

test "a citation that my edit points at another document is updated, and listed" {
  text = "A member may appeal under section 2 of these bylaws."
  pointed = shifted(text, [:replace("1", "these bylaws", "the Companies Act")])
  expect first_text(pointed) == "A member may appeal under section 3 of the Companies Act."
  expect doubts_of(pointed) == ["1: 2, loses_its_clause"]

  renamed = shifted(text, [:replace("1", "these bylaws", "this agreement")])
  expect first_text(renamed) == "A member may appeal under section 3 of this agreement."
  expect doubts_of(renamed) == []
}

test "a citation pointed at another document is listed, even if its number stays or its list changes" {
  expect doubts_of(shifted("See section 1 now.", [:replace("1", "now", "of the Act")]))
    == ["1: 1, loses_its_clause"]

  text = "See sections 2 and 3 of these bylaws."
  pointing = Edit.replace("1", "these bylaws", "the Act")
  reshaping = each(Edit.replace("1", "sections", "items"), Edit.replace("1", "and", "&"))
  expect doubts_of(shifted(text, [pointing, reshaping]))
    == ["1: 2, loses_its_clause", "1: 3, loses_its_clause"]

  expect doubts_of(shifted(text, [reshaping])) == []
}

// A list, the word or mark after its first citation, and its citations.
const lists: List<(Text, Text, List<Text>)> = [
  ("1 or 2", "or", ["1", "2"]),
  ("2 to 4", "to", ["2", "4"]),
  ("2–4", "–", ["2", "4"]),
  ("1, 2, and 3", ",", ["1", "2", "3"]),
  ("2 through 4 and 6", "through", ["2", "4", "6"]),
]

test "whatever else is edited, citations are listed just if they come to be of another document" {
  (list, joint, citations) = each(lists)
  was = each("of these bylaws", "hereof")
  elsewhere: List<Text> = ["of the Act", "OF thistles"]
  now = each(elsewhere + ["of this Act", "Of These rules", "offhand", ""])

  // These leave the cross-reference as it was, without its noun, in two pieces or partly replaced.
  noun = Edit.replace("1", "sections", each("items", ""))
  last = Edit.replace("1", citations[citations.size - 1], "9")
  reshapings: List<List<Edit>> = [
    [],
    [noun],
    [:replace_nth("1", 1, joint, "&")],
    [last],
    [noun, last],
  ]
  reshaping = each(reshapings)

  text = "The ﬁne’s in sections {list} {was}."
  amendment = shifted(text, reshaping + [:replace("1", was, now)])
  kept = citations.first_items(citations.size - reshaping.count(asked => asked == last))
  expect doubts_of(amendment)
    == if elsewhere.has(now) { kept.map(words => "1: {words}, loses_its_clause") } else { [] }
}

// Amends a garden club's bylaws, and prints the instructions and the result.

import amendments { Clause, Edit, Outline }

fn bylaws() -> Outline {
  Outline([
    Clause("1", "The name of the club is the Riverside Garden Club."),
    Clause("2", "Any person who lives in the town may become a member by:", [
      Clause("a", "applying in writing to the Chairman; and"),
      Clause("b", "paying the annual fee of $10, or the reduced fee of $5 for a student."),
    ]),
    Clause("3", "Meetings.", [
      Clause(
        "a",
        "The Chairman shall call each meeting on ten days' written notice to every member.",
      ),
      Clause("b", "Smoking is permitted during the reading of the minutes."),
      Clause("c", "Seven members, one of whom is the Chairman, make a quorum."),
    ]),
    Clause(
      "4",
      "The Chairman may spend up to $50 a month without a vote, and shall keep receipts.",
    ),
    Clause("5", "These bylaws may be amended by a vote of two thirds of the members present."),
  ])
}

fn main() {
  edits: List<Edit> = [
    :replace_throughout("Chairman", "Chair"),
    :replace("2", "lives in", "lives or works in"),
    :replace("2(b)", "$10", "$15"),
    :replace("3(a)", "ten days", "fourteen days"),
    :remove("3(b)"),
    :renumber("3(c)", "b"),
    :rewrite(
      "4",
      "The Treasurer may spend up to $200 a year on seeds, and shall publish receipts.",
    ),
    :add(:after("4"), Clause("5", "A member may borrow the club's tools for up to one week.")),
    :renumber("5", "6"),
    :replace("5", "present", ""),
  ]

  amendment = amendments.amend(bylaws(), edits)
  Console.print("{amendment}\n\nThe bylaws will then read:\n\n{amendment.amended}")
}

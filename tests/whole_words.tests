// A replacement changes only whole words, and a number or an address is one word.

import amendments { Clause, Edit }
import ./followed { amended, amendment_of }

test "replacing a number leaves the times and dates that have its digits" {
  text = "Give 30 days' notice of the 10:30 meeting on 6/30/2027."
  amendment = amendment_of([Clause("1", text)], [:replace_throughout("30", "45")])
  expect "{amendment.amended}" == "1  Give 45 days' notice of the 10:30 meeting on 6/30/2027."
  expect not "{amendment}".contains("each place it appears")
}

test "a fraction, an amount or an address doesn't make a replacement ambiguous" {
  text = "A 2/3 vote of the 3 officers sets $.50 a page for 50 pages "
    + "at club.org or club@example.org for the club."

  edits: List<Edit> = [
    :replace("1", "3", "5"),
    :replace("1", "50", "80"),
    :replace("1", "club", "society"),
  ]

  expect amended(text, edits)
    == "A 2/3 vote of the 5 officers sets $.50 a page for 80 pages "
      + "at club.org or club@example.org for the society."
}

test "a slash between letters still parts two words" {
  expect amended("Write and/or call.", [:replace("1", "or", "then")]) == "Write and/then call."
}

import ./outline { Clause, Style }

// The text is that of 3(a), which is 3.a if two levels are dotted.
fn document(text: Str, style: Style) -> Outline {
  Outline(
    [
      Clause("3", "", [
        Clause("a", text, [Clause("i", ""), Clause("c", "")]),
        Clause("b", "", [Clause("i", ""), Clause("ii", "")]),
        Clause("c", ""),
      ]),
      Clause("4", "", [Clause("b", "")]),
      Clause("IV", ""),
      Clause("É-1", ""),
    ],
    style,
  )
}

// The citations as they were typed. A bar parts two cross-references, and “..” two ends of a range.
fn cited(text: Str) -> Text {
  in_clause(document(text, Style {}), 2)
    .map(reference => {
      typed = reference.citations.map(
        each => "{if each.ends_range { ".." } else { "" }}{each.span.of(text)}"
      )
      typed.join(" ") + if reference.is_to_another_document { " elsewhere" } else { "" }
    })
    .join(" | ")
}

test cited {
  "§ 1, §2, §§ 3 and 4, §(a)"                          => "1 | 2 | 3 4 | (a)"
  "Section 1, SECTIONS 2, subsection 3, Subsections 4" => "1 | 2 | 3 | 4"
  "sub-section 1, section(s) 2, subsection(a)"         => "1 | 2 | (a)"
  "intersection 1, cross-section 2, sectional 3"       => ""
  "clause 1, section2, section, 3, this section"       => ""
  "This section applies, as does section IV."          => "IV"
  "section IV.2, section IVY, section iv, section V"   => "IV.2"
  "section 3(b)(ii), section 3 (b), section 3's"       => "3(b)(ii) | 3 | 3"
  "section 4,5, section 4-6, section 3A."              => "4,5 | 4-6 | 3A"
  "section 3(see below), section (as above), §()"      => "3"
  "sections 4 through 6, §§ 4–6, § 3(a)-(c)"           => "4 ..6 | 4 ..6 | 3(a) ..(c)"
  "section 4 through June, sections 4 to 6"            => "4 | 4 ..6"
  "§§4 to 6, SUBSECTIONS (a) TO (c), §§ 4 to June"     => "4 ..6 | (a) ..(c) | 4"
  "§§ 1 to 3, 5 to 6 and 7 to 9 of the Act"            => "1 ..3 5 ..6 7 ..9 elsewhere"
  "section 4 to 6, § 4 to 6, section(s) 4 to 6"        => "4 | 4 | 4"
  "§ 3 and 4 to 6, §§ 1 to 2 to 3, §§ 1 and § 2 to 3"  => "3 4 | 1 ..2 | 1 | 2"
  "§§ 4 and 5, §§ 4 or 5, §§ 4 AND 5"                  => "4 5 | 4 5 | 4 5"
  "§§ 4, 5 and 7; §§ 4, 5, 6, or 7"                    => "4 5 7 | 4 5 6 7"
  "§§ 1 through 3, 5 and 7 through 9"                  => "1 ..3 5 7 ..9"
  "§ 4, 5 days; § 4, and 5; § 4 and/or 5; § 4; 5"      => "4 | 4 | 4 | 4"
  "§§ 1 through 3, and 5; §§ 4, 5 and the rest"        => "1 ..3 | 4"
  "§§ 4 and 5 and 6; §§ 4 or 5, 6 or 7"                => "4 5 | 4 5"
  "§§ 3 and 4 of the Act, § 3 OF THE ACT"              => "3 4 elsewhere | 3 elsewhere"
  "§ 3 of this, § 3 Of These, § 3 offers, § 3, of"     => "3 | 3 | 3 | 3"
  "§ 3 of thistles, § 2, 3 of the members"             => "3 elsewhere | 2"
  "sec\u{ad}tion 3\u{200b}(b) o\u{ad}f the Act"        => "3\u{200b}(b) elsewhere"
}

fn named(text: Str, style: Style = Style {}) -> Text {
  outline = document(text, style)
  in_clause(outline, 2)
    .flat_map(reference => reference.citations)
    .map(each => if each.target is some(id) { outline.entries[id].citation } else { "?" })
    .join(" ")
}

test "a short citation is sought in its own clause, and then on up" {
  expect named("§ (i), § (c), § (b), § (a), § (ii), § (4)") == "3(a)(i) 3(a)(c) 3(b) 3(a) ? ?"
  expect named("§ (b)(ii), § (a)(ii)") == "3(b)(ii) ?"
}

test "in a list or range, a short citation takes the place of the last part of the one before" {
  expect named("§§ 4(a) and (b); §§ 3(b)(i) through (ii)") == "? 4(b) 3(b)(i) 3(b)(ii)"
  expect named("§§ (b) and (c); §§ (i) and (b); §§ (z) and (b)") == "3(b) 3(c) 3(a)(i) ? ? 3(b)"
  expect named("§§ 3(a), (b)(i) and (ii)") == "3(a) 3(b)(i) 3(b)(ii)"
  expect named("§§ 3, (b), (c), 4(z) and (b)") == "3 ? ? ? 4(b)"
}

test "a citation of another document names no clause of this one" {
  expect named("§§ 3 and 4 of the Act, §§ 3 and 4 of these bylaws") == "? ? 3 4"
}

test "a citation is in the document's own noun and style" {
  style = Style { noun: :rule, dotted_levels: 2 }
  expect named("Rules 3.b(i) and (ii), rule 3(b), subrule (b), section 3", style)
    == "3.b(i) 3.b(ii) ? ?"
}

expect named("section E\u{301}\u{2011}1 and section É-1") == "É-1 É-1"

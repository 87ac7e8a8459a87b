fn starts_of_words(text: Str, phrase: Str) -> List<Size> {
  find_words(text, phrase).map(span => span.start)
}

test starts_of_words {
  "the fee, the fees, the Fee", "fee"     => [4]
  "a written notice of ten days", "ten"   => [20]
  "five or twenty-five", "five"           => [0]
  "$10, $10.50 or $10,000.", "10"         => [1]
  "30, 10:30, 6/30 or $.30", "30"         => [0]
  "club.org, club@x or the club.", "club" => [24]
  "and/or, or:and", "or"                  => [4, 8]
  "$.50 or 1.50", ".50"                   => [1]
  "can or can't", "can"                   => [0]
  "a member's or member’s vote", "member" => [2, 14]
  "A MEMBER'S OR MEMBER’S", "MEMBER"      => [2, 14]
  "O'SHEA OR O’Shea", "O"                 => []
  "CAN OR CAN'T", "CAN"                   => [0]
  "a member's vote", "s"                  => []
  "a member's vote", "'s"                 => [8]
  "cafe\u{301} or cafe", "cafe"           => [10]
  "élan", "lan"                           => []
  "2, 2½, 2², ₂2, ½/2, 2\u{2044}3", "2"   => [0]
  "①2", "2"                               => [3]
  "a_b, _a_, a__b", "a"                   => [6, 10]
  "(www.x.org/a), a", "a"                 => [15]
  "(www.x.org/a/), a", "www.x.org/a"      => [1]
  "a:HTTP://a—a a", "a"                   => [0, 15]
  "awww.x/a, http:/a, ftp://a", "a"       => [7, 16, 25]
  "so so so", "so so"                     => [0, 3]
  "", "fee"                               => []
}

fn clear_count(text: Str, phrase: Str) -> Int? {
  (try clear_places(text, blurring.blur(text), phrase)).size
}

test clear_count {
  "the fee and the levy", "fee"     => 1
  "the fee and the levy", "the"     => 2
  "the fee and the levy", "dues"    => 0
  "the fee and the fees", "fee"     => none
  "The fee and the levy", "the"     => none
  "a café or a cafe\u{301}", "café" => none
  "so so so", "so so"               => none
  "the fee", ""                     => none
}

fn first_three(first: Str) -> Text? {
  var counter = try Counter.starting_at(first)
  List.filled_by(3, _ => counter.take_number()).join(" ")
}

test first_three {
  "1"   => "1 2 3"
  "0"   => "0 1 2"
  "008" => "008 009 010"
  "a"   => "a b c"
  "A"   => "A B C"
  "i"   => "i ii iii"
  "I"   => "I II III"
}

expect first_three(each("", "b", "aa", "ii", "V", "1a", "1.1", "-1", "+1", " 1", "(a)", "٣"))
  is none

fn after(counting: Counting, numbers: Str) -> Text {
  numbers.words().map(number => counting.next(number) else "-").join(" ")
}

expect after(:digits, "0 9 01 09 099 99 199 a 4A 1.1") == "1 10 02 10 100 100 200 - - -"
expect after(:digits, "9".repeat(30)) == "1{"0".repeat(30)}"
expect after(:letters, "a i z aa zz Y Z BB ab aA 1 é") == "b j aa bb aaa Z AA CC - - - -"
expect after(:roman, "i iii VIII xxxix mmmcmxcix iiii ic Ii a 1") == "ii iv IX xl mmmm - - - - -"
expect each(Counting.all).next("") is none

test "digits count as numbers do" (n: u32, width: u8) {
  expect Counting.digits.next(Int(n).zero_pad(width)) == (Int(n) + 1).zero_pad(width)
}

// Writes one decimal place, given its symbols for one, five and ten.
fn roman_place(digit: Int, one: Str, five: Str, ten: Str) -> Text {
  if digit == 9 { return "{one}{ten}" }
  if digit == 4 { "{one}{five}" } else { five.repeat(digit / 5) + one.repeat(digit % 5) }
}

test "Roman numerals count as numbers do" {
  var numeral = "I"
  for n in 1..=4100 {
    expect numeral
      == "M".repeat(n / 1000)
        + roman_place(n / 100 % 10, "C", "D", "M")
        + roman_place(n / 10 % 10, "X", "L", "C")
        + roman_place(n % 10, "I", "V", "X")

    numeral = Counting.roman.next(numeral) else "none"
  }
}

test numbers_through {
  "08", "10", 3 => ["08", "09", "10"]
  "i", "k", 3   => ["i", "j", "k"]
  "i", "iii", 3 => ["i", "ii", "iii"]
  "i", "iii", 4 => none
  "3", "1", 3   => none
  "1", "c", 3   => none
}

test "a Roman numeral that's also letters is never as far from another in both ways of counting" {
  both = "i ii iii v x xx xxx l c cc ccc d m mm mmm mmmm".words().list()
  leads = both.map(number => place_of(number, "i") - place_of(number, "a"))
  expect Set.of(leads).size == both.size
}

fn place_of(number: Str, first: Str) -> Int {
  var counter = Counter.starting_at(first) else panic("a list can start there")
  List.filled_by(4000, _ => counter.take_number()).find(number) else panic("it's in the list")
}

test is_sequence {
  [], "1"                 => true
  ["i", "ii", "iii"], "i" => true
  ["i", "j"], "i"         => false
  ["2", "3"], "1"         => false
  ["1", "2", "4"], "1"    => false
  ["1", "2", "2"], "1"    => false
}

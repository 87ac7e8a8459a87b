// How clause numbers count up by one.

// Some numbers fit two of these: after “i” comes “j” in letters, and “ii” in Roman numerals.
pub type Counting = digits | letters | roman

// Gives out a list's numbers in order.
pub type Counter { counting: Counting, upcoming: Text }

// Returns none unless a caller may start a list from this number.
pub fn Counter.starting_at(first: Str) -> Counter? {
  counting: Counting = match first {
    "a" | "A" => :letters
    "i" | "I" => :roman
    _ if is_digits(first) => :digits
    else => return none
  }

  Counter { counting, upcoming: first }
}

pub fn Counter.take_number(edit self) -> Text {
  next = @counting.next(@upcoming) else panic("a counter's number is one that it can count from")
  replace(edit @upcoming, next)
}

// Whether these are just the numbers that a list from `first` has, with no gap and no repeat.
pub fn is_sequence(numbers: [Text], first: Str) -> Bool {
  claim if result and not numbers.is_empty() {
    numbers[0] == first and any counting: Counting {
      every i in 1..numbers.size { counting.next(numbers[i - 1]) == numbers[i] }
    }
  }

  counter = Counter.starting_at(first) else return false
  for i, number in numbers {
    expected: Text? = if i == 0 { first } else { counter.counting.next(numbers[i - 1]) }
    if expected != number { return false }
  }

  true
}

// Returns none if the number isn't one that's counted this way.
pub fn Counting.next(self, number: Str) -> Text? {
  match self {
    :digits => if is_digits(number) { next_in_digits(number) } else { none }
    :letters => next_in_letters(number)
    :roman => next_in_roman(number)
  }
}

// The numbers from `first` to `last`, if some way of counting has just that many. No two ways have.
pub fn numbers_through(first: Str, last: Str, count: Size) -> List<Text>? {
  claim if result is some(numbers) {
    numbers.size == count and numbers.first() == first and numbers.last() == last
  }

  for counting in Counting.all {
    var numbers: List<Text> = [first]
    while numbers.size < count {
      numbers.push(counting.next(numbers[numbers.size - 1]) else break)
    }

    if numbers.size == count and numbers.last() == last { return numbers }
  }

  none
}

fn is_digits(number: Str) -> Bool {
  not number.is_empty() and number.bytes.all(c => c.is_digit())
}

// This works on the text, so that a number keeps its width and may be of any length.
fn next_in_digits(number: Str) -> Text {
  at = number.bytes.find_last_where(c => c != '9') else return "1{"0".repeat(number.size)}"
  "{number[..at]}{Char(number[at] + 1)}{"0".repeat(number.size - at - 1)}"
}

// After “z” come “aa” and “bb”.
fn next_in_letters(number: Str) -> Text? {
  letter = try number.bytes.first()
  if not letter.is_letter() or number.bytes.any(c => c != letter) { return none }
  match letter {
    'z' => "a".repeat(number.size + 1)
    'Z' => "A".repeat(number.size + 1)
    else => "{Char(letter + 1)}".repeat(number.size)
  }
}

const roman_symbols: List<(Text, Int)> = [
  ("m", 1000),
  ("cm", 900),
  ("d", 500),
  ("cd", 400),
  ("c", 100),
  ("xc", 90),
  ("l", 50),
  ("xl", 40),
  ("x", 10),
  ("ix", 9),
  ("v", 5),
  ("iv", 4),
  ("i", 1),
]

fn next_in_roman(number: Str) -> Text? {
  lower = number.lower_ascii()
  var rest = lower[..], value = 0
  for (symbol, worth) in roman_symbols {
    while rest.starts_with(symbol) {
      rest = rest[symbol.size..]
      value += worth
    }
  }

  if value == 0 { return none }
  if number == in_roman(value) { return in_roman(value + 1) }
  if number == in_roman(value).upper_ascii() { in_roman(value + 1).upper_ascii() } else { none }
}

fn in_roman(value: Int) -> Text {
  var numeral = "", left = value
  for (symbol, worth) in roman_symbols {
    numeral.add(symbol.repeat(left / worth))
    left %= worth
  }

  numeral
}

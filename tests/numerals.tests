// Lists of numbers as a person counts them out, with none of the package's code.

// No list in the tests is this long.
const longest = 39

fn letters() -> List<Text> {
  List.filled_by(longest, n => "abcdefghijklmnopqrstuvwxyz"[n % 26..n % 26 + 1].repeat(n / 26 + 1))
}

fn roman() -> List<Text> {
  units = ["", "i", "ii", "iii", "iv", "v", "vi", "vii", "viii", "ix"]
  List.filled_by(longest, n => "x".repeat((n + 1) / 10) + units[(n + 1) % 10])
}

// The numbers from this one on, in each way that it could be counted. Roman numerals come last.
pub fn ways_to_count(first: Str) -> List<List<Text>> {
  if first.to_int() is some(start) {
    return [List.filled_by(longest, n => (start + n).zero_pad(first.size))]
  }

  [letters(), roman()].filter_map(lower => {
    numbers = if first == first.lower_ascii() { lower } else { lower.map(n => n.upper_ascii()) }
    numbers[(try numbers.find(first))..].list()
  })
}

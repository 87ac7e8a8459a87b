test "each character that Unicode spells out as a fraction is a digit" {
  for code in 0..0x20000 {
    char = Char.of(u32(code)) else continue
    if char != '\u{2044}' and unicode.nfkd("{char}").contains("\u{2044}") { expect is_digit(char) }
  }
}

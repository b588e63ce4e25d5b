expect is_legible(each("Ann", " a ", "7", "?", "山田", "🦊"))

expect not is_legible(
  each("", " ", "\u{ad}", "\u{115f}", "\u{fe0f}", "\u{fffc}", "a\t", "a\u{2028}", "\u{2067}a")
)

test "the breaks and control characters are just those that Unicode calls so" {
  for code in 0..=0x10ffff {
    character = Char.of(code) else continue
    expect is_break_or_control(character)
      == (unicode.category(character) is :control | :line_separator | :paragraph_separator)
  }
}

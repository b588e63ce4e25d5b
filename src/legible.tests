expect is_legible(each("Ann", " a ", "7", "?", "山田", "🦊"))

expect not is_legible(
  each("", " ", "\u{ad}", "\u{115f}", "\u{fe0f}", "\u{fffc}", "a\t", "a\u{2028}", "\u{2067}a")
)

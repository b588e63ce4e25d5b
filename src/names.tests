import server/scenarios { anonymous, checkpoint }
import ./account { joined, mailed_code, signed_in }
import ./main { play }
import ./people

fn everyones_names() -> List<Text> {
  signed_in("admin").send(Server.people.list()).map(person => copy person.name)
}

table Unseen         | text: Str {
  nothing            | ""
  space              | " "
  no_break_space     | "\u{a0}"
  wide_space         | "\u{3000}"
  zero_width_space   | "\u{200b}"
  joiner             | "\u{200d}"
  soft_hyphen        | "\u{ad}"
  direction_mark     | "\u{200f}"
  variation_selector | "\u{fe0f}"
  hangul_filler      | "\u{3164}"
  blank_braille      | "\u{2800}"
  object_placeholder | "\u{fffc}"
  null_notehead      | "\u{1d159}"
  tag                | "\u{e0041}"
}

// `large` has a hole where something unseen may go. No two of these spell one another.
table Letter | small: Str | large: Str {
  a          | "a"        | "A_"
  cyrillic_a | "а"        | "А_"
  e          | "e"        | "_E"
  e_umlaut   | "ë"        | "E_\u{308}"
  sharp_s    | "ß"        | "S_S"
  sigma      | "ς"        | "Σ_"
  hyphen     | "-"        | "_-"
  two        | "2"        | "2_"
  mountain   | "山"       | "山_"
  fox        | "🦊"       | "🦊_"
}

test "names are the same just when their letters are, whatever the case and whatever doesn't show" (
  disguised: List<(Letter, Unseen)>,
  at: u8,
  replacement: Letter,
) {
  key = key_of(disguised.map(((letter, unseen)) => letter.large.replace("_", unseen.text)).join(""))
  letters = disguised.map(it => it.0)
  var others = copy letters
  if not others.is_empty() { others[Int(at) % others.size] = replacement }
  for candidate in [copy letters, others, letters + [replacement]] {
    expect (key_of(candidate.map(letter => Text(letter.small)).join("")) == key)
      == (candidate == letters)
  }
}

test "a visitor can't join under the admin's name" with scenarios {
  play(() => {
    (since, email) = (checkpoint(), "di@example.com")
    anonymous().send(Server.account.join("Admin", email, "a-password", none))
    code = mailed_code("di", since)
    expect anonymous().send(Server.account.join("Admin", email, "a-password", code)) fails e
      and e.kind is :invalid
    expect everyones_names() == ["Admin"]
  })
}

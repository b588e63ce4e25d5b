test "a chain is 4 to 48 of the letters O and W" {
  expect is_chain(each("OWWO", "WWWW", "O".repeat(48)))
  expect not is_chain(each("", "OWO", "OWXO", "owwo", "OW WO", "ÖÖÖÖ", "O".repeat(49)))
}

test "a contact needs two oily beads that are an odd number of steps apart, and at least three" {
  expect can_make_contact(each("OWWO", "OWWWWO", "WOWWOW"))
  expect not can_make_contact(each("WWWW", "OOWW", "OOOW", "OWOWOWO"))
}

expect reversed("OOWOW") == "WOWOO"
expect tidied(" hp-PH ow é") == "OWWOOW"
expect switched("OWWO", 0) == "WWWO" and switched("OWWO", 2) == "OWOO"

// How the page writes a count of contacts, and a change in one.

pub fn contacts_text(count: Int) -> Text { count.with_noun("contact", "contacts") }

pub fn gain_text(gain: Int) -> Text {
  if gain > 0 { "+{gain}" } else if gain < 0 { "−{-gain}" } else { "±0" }
}

// How long a puzzle stays open.
pub table Run | label: Str                  | length: Duration? {
  open_ended  | "Until it's closed by hand" | none
  hour        | "For an hour"               | some(1h)
  day         | "For a day"                 | some(24h)
  week        | "For a week"                | some(168h)
  four_weeks  | "For four weeks"            | some(672h)
}

pub fn Run.end(self, start: Moment) -> Moment? { @length.map(length => start + length) }

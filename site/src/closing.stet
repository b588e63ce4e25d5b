import widgets/relative_time { RelativeTime }
import ../../src/puzzles { Summary }

// Says whether a puzzle is open, and for how long.
pub view ClosingBadge(puzzle: Summary) {
  match puzzle.closes_at {
    none => <span class="badge success">"Open"</span>
    some(end) if puzzle.is_open => <span class="badge warning">
      <span>"Closes " <RelativeTime at={end}/></span>
    </span>
    some(_) => <span class="badge">"Closed"</span>
  }
}

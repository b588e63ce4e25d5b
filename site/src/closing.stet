import widgets/relative_time { RelativeTime }
import ../../share/runs { Run }
import ../../src/puzzles { Summary }

// Says whether a puzzle is open, and for how long.
pub view ClosingBadge(puzzle: Summary) {
  match puzzle.closes_at {
    none => <span class="badge success">"Open"</span>
    some(end) if puzzle.is_open => <span class="badge warning">
      <span>"Closes " <RelativeTime at={end}/></span>
    </span>
    some(_) => <span class="badge">"Closed"</span>
  }
}

// A form's field for how long a puzzle stays open.
pub view RunField(label: Str, ...select) {
  <label>
    {label}
    <select ...>
      for run in Run.all { <option value={run}>{run.label}</option> }
    </select>
  </label>
}

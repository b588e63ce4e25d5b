import avatar { Avatar }
import extra/data_table
import ../../src/ranking { Standing }
import ./words { Words }

const columns = [
  data_table.column("name", "Player"),
  data_table.column("points", "Points", numeric: true),
  data_table.column("stepping_stones", "Stepping stones", numeric: true),
  data_table.column("records", "Records set", numeric: true),
  data_table.column("shapes", "Shapes found", numeric: true),
]

// The rows come in order of their places.
pub view StandingsTable(standings: List<Standing>) {
  live table = data_table.table(standings, row => row.player_id, columns)

  <data_table.Table
    table={@table}
    label="Standings"
    empty="Nobody has published a shape in someone else's puzzle yet."
    class="standings"
  >
    view cell(row, field) {
      if field == "name" {
        <span class="player">
          <span class="place">"{row.place}"</span>
          <Avatar name={row.name} aria-hidden="true"/>
          <Words class="name" text={row.name}/>
          if row.is_host {
            <span class="badge">"Host"</span>
          } else if row.is_poster {
            <span class="badge">"First host"</span>
          }
        </span>
      } else {
        <span class="figure" class.points={field == "points"}>{@table.cell_text(row, field)}</span>
      }
    }
  </data_table.Table>
  if @table.page_count > 1 { <data_table.Footer table={@table}/> }
  <p class="muted footnote">
    "A record earns a point for each contact by which it beat the best. Points, records and shapes are yours for good, whichever branch leads later. A stepping stone is a step on the road to the best that earned no points."
  </p>
}

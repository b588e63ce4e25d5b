// Everyone's credit, over all the puzzles.
import widgets/relative_time { RelativeTime }
import ../../src/standings { Record }
import ./counts { contacts_text }
import ./layout { Shell }
import ./pictures { ShapePicture }
import ./standings_table { StandingsTable }
import ./words { Words }

view StandingsScreen() at "/standings" in Shell {
  live everyone = await Server.standings.overall()
  live records = await Server.standings.latest_records()

  <title>"Standings"</title>
  <hgroup>
    <h1>"Standings"</h1>
    <p>
      "Everyone's credit, added up over all the puzzles. What you publish in a puzzle that you posted counts only in that puzzle, and adds nothing here."
    </p>
  </hgroup>
  <div class="with-sidebar">
    <div class="card stack"><StandingsTable standings={@everyone}/></div>
    <div class="card stack">
      <h2>"Latest records"</h2>
      if @records.is_empty() { <p class="empty">"The first contact will set one."</p> }
      <ul class="list records">
        for record in @records key (record.puzzle_id, record.shape.number) {
          <RecordRow record={record}/>
        }
      </ul>
    </div>
  </div>
}

view RecordRow(record: Record) {
  <li>
    <span class="thumbnail"><ShapePicture chain={record.chain} path={record.shape.path}/></span>
    <div>
      <a href="/puzzles/{record.puzzle_id}?shape={record.shape.number}">
        "{contacts_text(record.shape.contacts)} in " <Words text={record.title}/>
      </a>
      <small>
        <Words text={record.shape.finder}/> ", "
        <RelativeTime at={record.shape.published_at} is_past={true}/>
      </small>
    </div>
  </li>
}

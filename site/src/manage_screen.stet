// Where a host edits, closes, reopens, hands over or removes a puzzle.
import calls
import editing { Draft }
import icons { Icon }
import locale
import router
import widgets/dialog
import widgets/toasts
import ../../share/direction { isolated }
import ../../src/hosting { Schedule }
import ../../src/puzzles { Summary }
import ./closing { RunField }
import ./hand_over_form { HandOverForm }
import ./layout { Field, Shell }
import ./words { Words }

view ManageScreen(id: Text) at "/puzzles/{id}/manage" in Shell {
  live puzzle = await Server.hosting.managed(id)
  live succession = await Server.hosting.succession(id)

  <title>"Manage {isolated(@puzzle.details.title)}"</title>
  <hgroup>
    <a class="back" href="/puzzles/{id}"><Icon name={icons.arrow_left}/>"Family tree"</a>
    <h1>"Manage " <Words text={@puzzle.details.title}/></h1>
  </hgroup>
  <div class="with-sidebar">
    <DetailsForm puzzle={@puzzle} key={id}/>
    <div class="stack">
      <ScheduleForm puzzle={@puzzle}/>
      <HandOverForm title={@puzzle.details.title} succession={@succession}/>
      if @puzzle.shape_count == 0 { <RemoveCard puzzle={@puzzle}/> }
    </div>
  </div>
}

view DetailsForm(puzzle: Summary) {
  var draft = Draft.of(puzzle.details)

  <form
    class="card"
    edits={edit @draft}
    key={puzzle.id}
    on.submit={
      await Server.hosting.update(puzzle.id, form)
      toasts.show("Saved.", kind: :success)
    }
  >
    <h2>"Details"</h2>
    <Field label="Title" value={edit @draft.title} dir="auto" required/>
    <div>
      <label>"Description" <textarea rows="3" value={edit @draft.description}></textarea></label>
    </div>
    <footer><button class="primary">"Save"</button></footer>
  </form>
}

view ScheduleForm(puzzle: Summary) {
  live decision = calls.deciding_on(Schedule { id: puzzle.id, closes_at: puzzle.closes_at })

  <form class="card" on.submit={await Server.hosting.keep_open(@decision.seen, form)}>
    <h2>"Closing time"</h2>
    <p role="status" class="schedule">
      match puzzle.closes_at {
        none => "It's open until you close it."
        some(end) if puzzle.is_open => "It closes on {locale.date_time(end)}."
        some(end) => "It closed on {locale.date_time(end)}."
      }
    </p>
    <RunField label="From now, keep it open" name="run"/>
    <footer>
      <button>
        if puzzle.is_open { "Set" } else { "Reopen" }
      </button>
      if puzzle.is_open {
        <button type="button" on.click={await Server.hosting.close(@decision.seen)}>
          "Close now"
        </button>
      }
    </footer>
  </form>
}

view RemoveCard(puzzle: Summary) {
  <div class="card stack">
    <h2>"Posted by mistake?"</h2>
    <p>"You can remove this puzzle until someone publishes a shape."</p>
    <button class="danger" on.click={await remove(puzzle.id, puzzle.details.title)}>
      "Remove puzzle"
    </button>
  </div>
}

fn remove(id: Text, title: Text) {
  if not await dialog.confirm("Remove {isolated(title)}?", accept: "Remove", is_destructive: true) {
    return
  }

  await Server.hosting.remove(id)
  router.push("/")
}

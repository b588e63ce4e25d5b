// Picks a puzzle's next host, and hands it to them.
import calls { Seen }
import router
import widgets/dialog
import widgets/toasts
import ../../share/direction { isolated }
import ../../src/hosting { Candidate, Succession, Tenure }
import ./words { Words }

// The screen follows other people's changes, so a pick keeps what was shown when it was made.
data Pick { candidate: Candidate, tenure: Tenure }

pub view HandOverForm(title: Str, succession: Succession) {
  var pick: Pick? = none

  // Someone who was picked stays listed, so that the server can say why they can't have it.
  live choices: List<Candidate> = match @pick {
    some(Pick { candidate, .. }) if not succession.candidates.any(it => it.id == candidate.id) =>
      succession.candidates + [copy candidate]
    else => succession.candidates
  }

  fn choose(id: Str) {
    candidate = @choices.first_where(it => it.id == id)
    @pick = candidate.map(it => Pick { candidate: it, tenure: succession.tenure })
  }

  fn confirm() {
    Pick { candidate, tenure } = copy (@pick else return)
    is_sure = await dialog.confirm(
      "Hand {isolated(title)} to {isolated(candidate.name)}?",
      detail: "{isolated(candidate.name)} ({candidate.email}) becomes its host at once. Only they or an admin can then manage it.",
      accept: "Hand it over",
    )

    if not is_sure { return }

    // allow(unchecked-edit): a refresh can't change the tenure, which was copied at the pick
    await Server.hosting.hand_over(Seen.of(tenure), candidate.id) catch e {
      @pick = none
      fail e
    }

    router.push("/puzzles/{tenure.id}")
    toasts.show("Handed over to {isolated(candidate.name)}.", kind: :success)
  }

  // A pick that came back after a reload would seem newer than it is, so it isn't stored.
  <form class="card hand-over" data-never-store="" on.submit={await confirm()}>
    <h2>"Host"</h2>
    <p role="status">"It's hosted by " <Words text={succession.host}/> "."</p>
    if @choices.is_empty() {
      <p class="muted">"There's no other host or admin to hand it to."</p>
    } else {
      <label>
        "New host"
        <select required value={@pick?.candidate.id else ""} on.change={choose(value)}>
          <option value="">"Pick someone"</option>
          for candidate in @choices {
            <option value={candidate.id} dir="auto">{candidate.name}</option>
          }
        </select>
      </label>
      <footer><button>"Hand over"</button></footer>
    }
  </form>
}

// Where a host strings a chain together, and posts it.
import calls
import drafts
import editing { Draft }
import router
import ../../share/chains
import ../../share/chains { Chain }
import ../../share/runs { Run }
import ../../src/classics { Classic }
import ../../src/puzzles { Details }
import ./closing { RunField }
import ./layout { Field, Shell }
import ./pictures

const only_beads = "Write out every bead as O or W, or as H or P."

// All that the form holds, so that what the buttons enter is kept as well as what's typed.
data Posting { typed_chain: Text = "", details: Details, run: Run = :open_ended }

view PostScreen() at "/post" in Shell {
  live unposted = await Server.classics.unposted()
  var draft = Draft<Posting>.blank()

  fn fill_in(classic: Classic) {
    @draft.typed_chain.set(classic.chain)
    @draft.details.title.set(classic.title)
    @draft.details.description.set(
      "A classic from the study of protein folding. The best known shape has {classic.best_known} contacts."
    )
  }

  <title>"Post a chain"</title>
  <h1>"Post a chain"</h1>
  <div class="with-sidebar">
    <form
      class="card"
      edits={edit @draft}
      key={1}
      on.submit={
        id = await post(form)
        form.reset()
        router.push("/puzzles/{id}")
      }
    >
      <ChainField typed={edit @draft.typed_chain}/>
      <Field label="Title" value={edit @draft.details.title} dir="auto" required/>
      <div>
        <label>
          "Description" <textarea rows="2" value={edit @draft.details.description}></textarea>
        </label>
      </div>
      <RunField label="Keep it open" value={edit @draft.run}/>
      <drafts.Autosave name="post"/>
      <footer><button class="primary">"Post"</button></footer>
    </form>
    if not @unposted.is_empty() {
      <div class="stack">
        <div class="card stack">
          <h2>"Or use a classic"</h2>
          <ul class="list">
            for classic in @unposted {
              <li>
                <div>
                  {classic.title} <small>
                    "{classic.chain.size} beads, best known {classic.best_known}"
                  </small>
                </div>
                <button aria-label="Use {classic.title}" on.click={fill_in(classic)}>"Use"</button>
              </li>
            }
          </ul>
        </div>
      </div>
    }
  </div>
}

fn post(posting: Posting) -> Text {
  await Server.puzzles.post(checked_chain(posting.typed_chain), posting.details, posting.run)
}

fn checked_chain(typed: Str) -> Chain {
  letters = chains.tidied(typed)
  if not chains.are_beads(letters) { fail calls.invalid(only_beads) }
  Chain.of(letters) else fail calls.invalid(
    "A chain needs {chains.fewest_beads} to {chains.most_beads} beads, and this has {letters.size}."
  )
}

// The chain can be typed, or built and changed by its beads.
view ChainField(edit typed: Draft<Text>) {
  live letters = chains.tidied(@typed.text())
  live is_readable = chains.are_beads(@letters)
  live chain: Text = if @is_readable { @letters } else { "" }
  live can_add = @is_readable and @chain.size < chains.most_beads

  <Field label="Chain" class="letters" autocomplete="off" spellcheck="false" value={edit @typed}/>
  <div class="stringing">
    <div class="bead-strip" role="group" aria-label="The chain's beads">
      if not @is_readable { <span class="danger">{only_beads}</span> }
      for bead in 0..min(@chain.size, chains.most_beads) {
        kind = pictures.kind_of(@chain, bead)
        <button
          type="button"
          class="plain bead-button {kind}"
          aria-label="Switch bead {bead + 1}, {kind}"
          on.click={@typed.set(chains.switched(@chain, bead))}
        >
          "{bead + 1}"
        </button>
      }
    </div>
    <div class="row">
      <button type="button" disabled={not @can_add} on.click={@typed.set("{@chain}O")}>
        <i class="swatch oily"></i>"Add oily"
      </button>
      <button type="button" disabled={not @can_add} on.click={@typed.set("{@chain}W")}>
        <i class="swatch watery"></i>"Add watery"
      </button>
      <button
        type="button"
        class="ghost"
        disabled={@chain.is_empty()}
        on.click={@typed.set(@chain[..@chain.size - 1])}
      >
        "Remove last"
      </button>
    </div>
    <small class="muted">
      "Use {chains.fewest_beads} to {chains.most_beads} beads, and click one to switch it. You can also type O and W, or paste a chain of H and P. It can't be changed once it's posted."
    </small>
  </div>
}

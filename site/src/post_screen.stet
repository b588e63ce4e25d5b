// Where a host strings a chain together, and posts it.
import calls
import router
import ../../share/chains
import ../../share/chains { Chain }
import ../../src/classics { Classic }
import ../../src/puzzles
import ./closing { RunField }
import ./layout { Field, Shell }
import ./pictures

const only_beads = "Write out every bead as O or W, or as H or P."

view PostScreen() at "/post" in Shell {
  live unposted = await Server.classics.unposted()
  var typed_chain = ""
  var title = ""
  var description = ""

  fn fill_in(classic: Classic) {
    @typed_chain = classic.chain
    @title = classic.title
    @description = "A classic from the study of protein folding. The best known shape has {classic.best_known} contacts."
  }

  <title>"Post a chain"</title>
  <h1>"Post a chain"</h1>
  <div class="with-sidebar">
    <form
      class="card"
      on.submit={
        id = await Server.puzzles.post(checked_chain(@typed_chain), form)
        router.push("/puzzles/{id}")
      }
    >
      <ChainField typed={edit @typed_chain}/>
      <Field label="Title" name="title" value={edit @title} required/>
      <div>
        <label>
          "Description" <textarea name="description" rows="2" value={edit @description}></textarea>
        </label>
      </div>
      <RunField label="Keep it open"/>
      <footer><button class="primary">"Post"</button></footer>
    </form>
    if not @unposted.is_empty() {
      <div class="stack">
        <div class="card stack">
          <h2>"Or use a classic"</h2>
          <ul class="list">
            for classic in @unposted {
              <li>
                <div>
                  {classic.title} <small>
                    "{classic.chain.size} beads, best known {classic.best_known}"
                  </small>
                </div>
                <button aria-label="Use {classic.title}" on.click={fill_in(classic)}>"Use"</button>
              </li>
            }
          </ul>
        </div>
      </div>
    }
  </div>
}

fn checked_chain(typed: Str) -> Chain {
  letters = chains.tidied(typed)
  if not chains.are_beads(letters) { fail calls.invalid(only_beads) }
  Chain.of(letters) else fail calls.invalid(
    "A chain needs {chains.fewest_beads} to {chains.most_beads} beads, and this has {letters.size}."
  )
}

// The chain can be typed, or built and changed by its beads.
view ChainField(edit typed: Text) {
  live letters = chains.tidied(@typed)
  live is_readable = chains.are_beads(@letters)
  live chain: Text = if @is_readable { @letters } else { "" }
  live can_add = @is_readable and @chain.size < chains.most_beads

  <Field label="Chain" class="letters" autocomplete="off" spellcheck="false" value={edit @typed}/>
  <div class="stringing">
    <div class="bead-strip" role="group" aria-label="The chain's beads">
      if not @is_readable { <span class="danger">{only_beads}</span> }
      for bead in 0..min(@chain.size, chains.most_beads) {
        kind = pictures.kind_of(@chain, bead)
        <button
          type="button"
          class="plain bead-button {kind}"
          aria-label="Switch bead {bead + 1}, {kind}"
          on.click={@typed = chains.switched(@chain, bead)}
        >
          "{bead + 1}"
        </button>
      }
    </div>
    <div class="row">
      <button type="button" disabled={not @can_add} on.click={@typed = "{@chain}O"}>
        <i class="swatch oily"></i>"Add oily"
      </button>
      <button type="button" disabled={not @can_add} on.click={@typed = "{@chain}W"}>
        <i class="swatch watery"></i>"Add watery"
      </button>
      <button
        type="button"
        class="ghost"
        disabled={@chain.is_empty()}
        on.click={@typed = @chain[..@chain.size - 1]}
      >
        "Remove last"
      </button>
    </div>
    <small class="muted">
      "Use {chains.fewest_beads} to {chains.most_beads} beads, and click one to switch it. You can also type O and W, or paste a chain of H and P. It can't be changed once it's posted."
    </small>
  </div>
}

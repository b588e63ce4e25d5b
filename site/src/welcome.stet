// What a visitor sees in place of any screen that needs an account.
import ../../share/family { published_fold }
import ./counts { contacts_text }
import ./help_screen { Rules }
import ./pictures { GlidingPicture, Legend }
import ./sign_in { SignInForm }

const sample_chain = "OWWOWWOWWO"
const sample_paths = ["EEEEEEEEE", "WSEEEEEEE", "WSEEEEENW", "WSESENEEN", "WSESENENW"]

pub view Welcome() {
  <main class="flow welcome">
    <div class="pitch">
      <div class="stack">
        <hgroup>
          <h1>"Fold the Bead Chain"</h1>
          <p>
            "Fold a toy protein together. Improve on anyone's shape, and share the credit for the best."
          </p>
        </hgroup>
        <SampleFolding/>
      </div>
      <SignInForm/>
    </div>
    <Rules/>
  </main>
}

// Folds a chain once, and rests on its best shape.
view SampleFolding() {
  var stage = 0
  live path = sample_paths[@stage]

  task fold {
    for next in 1..sample_paths.size {
      await sleep(1200ms)
      @stage = next
    }
  }

  <div class="sample">
    <strong>
      {contacts_text(published_fold(sample_chain, @path).contacts(sample_chain).size)}
    </strong>
    <div class="stage"><GlidingPicture chain={sample_chain} path={@path}/></div>
    <Legend/>
  </div>
}

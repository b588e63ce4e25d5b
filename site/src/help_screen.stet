// The rules, and a chain to practice on.
import ../../share/folds
import ./bench { bench }
import ./bench_controls { FoldingTable, KeyHelp }
import ./layout { Shell }
import ./pictures { Legend }

const practice_chain = "OWWOWWOWWO"
const most_contacts = 4

view HelpScreen(edit path: Text = "") at "/how-to-play" in Shell {
  live practice = bench(
    practice_chain,
    folds.straight(practice_chain).path(),
    @path,
    "",
    on.change: @path = value.path,
  )
  live count = @practice.contacts.size

  <div class="stack" on.keydown={@practice.press(event)}>
    <title>"How to play"</title>
    <h1>"How to play"</h1>
    <div class="with-sidebar">
      <FoldingTable chain={practice_chain} bench={@practice}/>
      <div class="stack">
        <div class="card stack">
          <p class="score"><strong>"{@count}"</strong> " of {most_contacts} contacts"</p>
          <p role="status">
            if @count == most_contacts {
              "That's as good as this chain gets. " <a href="/">"Try a real puzzle."</a>
            } else {
              "This chain is for practice. Pick a bead, and swing or pull until the oily ones meet."
            }
          </p>
          <Legend/>
        </div>
        <ul class="tips">
          <li>
            <strong>"Swing"</strong> " turns the shaded arm about the bead that you're holding."
          </li>
          <li><strong>"Flip"</strong> " mirrors that arm."</li>
          <li>
            <strong>"Pull"</strong>
            " a bead by dragging it to a diamond, or by picking the diamond. It goes to an empty diagonal cell beside one of its neighbors, and the chain follows only as far as it has to. From the straight chain, pull bead 2 up and to the left to make a contact."
          </li>
          <li><strong>"+1"</strong> " on a move means that it would gain a contact."</li>
        </ul>
        <KeyHelp/>
      </div>
    </div>
    <Rules/>
  </div>
}

pub view Rules() {
  <ol class="rules">
    <li>
      <h2>"Fold"</h2>
      "Oily beads like to huddle. Two that sit side by side, and aren't next to each other on the chain, make a contact."
    </li>
    <li>
      <h2>"Publish"</h2>
      "Start from anyone's shape. If you reach one that's new, it's yours for good. Turned and mirrored copies don't count."
    </li>
    <li>
      <h2>"Share the credit"</h2>
      "Publish a shape that beats the best, and earn a point for each contact that it's ahead by. You keep those for good, whichever branch leads later."
    </li>
  </ol>
}

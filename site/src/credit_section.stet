// The steps that led to a puzzle's best shape, and the credit that they earn.
import icons { Icon }
import ../../src/credit { Step }
import ../../src/families { Family }
import ./pictures { ShapePicture, contacts_text }
import ./standings_table { StandingsTable }

pub view CreditSection(chain: Str, family: Family, selected: Size, on.select: Size, on.replay) {
  <section>
    <header>
      <hgroup>
        <h2>"The road to the best"</h2>
        <p>"Each step earns a point for every contact that it added to this line."</p>
      </hgroup>
      if not family.steps.is_empty() {
        <button on.click={on.replay()}><Icon name={icons.play}/>"Replay"</button>
      }
    </header>
    if family.steps.is_empty() {
      <p class="empty">"Nobody has made a contact yet, so all the credit is still to be won."</p>
    }
    <ol class="road">
      for step in family.steps {
        <RoadStep
          chain={chain}
          family={family}
          step={step}
          is_selected={step.number == selected}
          on.pick={on.select(step.number)}
        />
      }
    </ol>
  </section>
  if not family.standings.is_empty() {
    <section>
      <h2>"Credit"</h2>
      <StandingsTable standings={family.standings}/>
    </section>
  }
}

view RoadStep(chain: Str, family: Family, step: Step, is_selected: Bool, on.pick) {
  live shape = family.shapes[step.number]

  <li>
    <button class="plain" aria-pressed={is_selected} on.click={on.pick()}>
      <span class="thumbnail"><ShapePicture chain={chain} path={@shape.path}/></span>
      <strong>{@shape.finder}</strong>
      <small>"#{@shape.number} · {contacts_text(@shape.contacts)}"</small>
      if step.points > 0 {
        <span class="badge success">{step.points.with_noun("point", "points")}</span>
      } else {
        <span class="badge">"Stepping stone"</span>
      }
    </button>
  </li>
}

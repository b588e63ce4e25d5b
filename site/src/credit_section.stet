// The steps that led to a puzzle's best shape, the records off that road, and the credit for both.
import icons { Icon }
import ../../src/credit { Award }
import ../../src/families { Family }
import ./counts { contacts_text }
import ./pictures { ShapePicture }
import ./standings_table { StandingsTable }
import ./words { Words }

// A longer road opens with just the steps that earned points.
const longest_whole_road = 40

pub view CreditSection(chain: Str, family: Family, selected: Size, on.select: Size, on.replay) {
  var shows_stones = false
  live is_long = family.steps.size > longest_whole_road
  live steps = family.steps.filter(step => step.points > 0 or @shows_stones or not @is_long)
  live stones = family.steps.count(step => step.points == 0)

  <section>
    <header>
      <hgroup>
        <h2>"The road to the best"</h2>
        <p>
          "A shape earns a point for each contact by which it beat the best when it was published."
        </p>
      </hgroup>
      if not family.steps.is_empty() {
        <button on.click={on.replay()}><Icon name={icons.play}/>"Replay"</button>
      }
    </header>
    if family.steps.is_empty() {
      <p class="empty">"Nobody has made a contact yet, so all the credit is still to be won."</p>
    }
    <ol class="road">
      for step in @steps {
        <AwardCard
          chain={chain}
          family={family}
          award={step}
          is_selected={step.number == selected}
          on.pick={on.select(step.number)}
        />
      }
    </ol>
    if @is_long {
      <p>
        <button on.click={@shows_stones = not @shows_stones}>
          if @shows_stones {
            "Hide the stepping stones"
          } else {
            "Show the {@stones.with_commas()} stepping stones too"
          }
        </button>
      </p>
    }
  </section>
  if not family.off_road.is_empty() {
    <section>
      <hgroup>
        <h2>"Records off the road"</h2>
        <p>"Another branch has taken the lead, but their finders keep these points for good."</p>
      </hgroup>
      <ul class="off-road">
        for record in family.off_road {
          <AwardCard
            chain={chain}
            family={family}
            award={record}
            is_selected={record.number == selected}
            on.pick={on.select(record.number)}
          />
        }
      </ul>
    </section>
  }
  if not family.standings.is_empty() {
    <section>
      <h2>"Credit"</h2>
      <StandingsTable standings={family.standings}/>
    </section>
  }
}

view AwardCard(chain: Str, family: Family, award: Award, is_selected: Bool, on.pick) {
  live shape = family.shapes[award.number]

  <li>
    <button class="plain" aria-pressed={is_selected} on.click={on.pick()}>
      <span class="thumbnail"><ShapePicture chain={chain} path={@shape.path}/></span>
      <strong><Words class="finder" text={@shape.finder}/></strong>
      <small>"#{@shape.number} · {contacts_text(@shape.contacts)}"</small>
      if award.points > 0 {
        <span class="badge success">{award.points.with_noun("point", "points")}</span>
      } else {
        <span class="badge">"Stepping stone"</span>
      }
    </button>
  </li>
}

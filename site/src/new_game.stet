// The dialog that sets up a game.
import widgets/dialog
import ./engine/opponent { Skill }
import ./rules/deck { Deck }
import ./rules/fleet { Player }
import ./scene/ship { Plan }
import ./session
import ./session/starting

table describe(ferry: Deck) -> Str {
  :puffin => "An open deck"
  :selkie => "One funnel"
  :fulmar => "Two funnels"
}

pub view NewGameDialog(on.close) {
  var chosen = session.setup

  <dialog.Dialog aria-label="New game" on.close={on.close()}>
    <form
      on.submit={
        starting.new_game(@chosen)
        on.close()
      }
    >
      <h2>"New game"</h2>
      <div class="ferries" role="group" aria-label="Ferry">
        for ferry in Deck.all {
          <button
            type="button"
            class="plain"
            aria-label={ferry.title()}
            aria-pressed={@chosen.deck == ferry}
            on.click={@chosen.deck = ferry}
          >
            <Plan ferry={ferry}/>
            <strong>{ferry.title()}</strong>
            <small>{describe(ferry)}</small>
          </button>
        }
      </div>
      <fieldset>
        <legend>"Your rival"</legend>
        <div class="segmented">
          for skill in Skill.all {
            <Option
              label={skill.title}
              is_on={@chosen.skill == skill}
              on.pick={@chosen.skill = skill}
            />
          }
          <Option label="A friend" is_on={@chosen.skill is none} on.pick={@chosen.skill = none}/>
        </div>
      </fieldset>
      <fieldset disabled={@chosen.skill is none}>
        <legend>"Your fleet"</legend>
        <div class="segmented">
          for side in Player.all {
            <Option
              label="{side.title}, loading {if side == :red { "first" } else { "last" }}"
              is_on={@chosen.side == side}
              on.pick={@chosen.side = side}
            />
          }
        </div>
      </fieldset>
      <footer>
        <button type="button" on.click={on.close()}>"Cancel"</button>
        <button class="primary">"Start loading"</button>
      </footer>
    </form>
  </dialog.Dialog>
}

view Option(label: Str, is_on: Bool, on.pick) {
  <button type="button" aria-pressed={is_on} on.click={on.pick()}>{label}</button>
}

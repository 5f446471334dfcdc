// Lists the real game and its tries.
import icons { Icon }
import ../rules/history { History }
import ../session
import ../session/switching
import ../words { verdict }
import ./comparison { first_difference, stop_of }
import ./games { Slot }
import ./try_words { game_name, stop_name }

pub view GameList() {
  <section id="game-list" class="game-list" aria-label="Games" tabindex="-1">
    <h3>"The real game and its tries"</h3>
    <ul>
      <Entry slot={none} history={session.games.real}/>
      for slot, kept in session.games.tries key slot {
        if kept is some(trial) { <Entry slot={slot} history={trial.history}/> }
      }
    </ul>
  </section>
}

view Entry(slot: Slot?, history: History) {
  live details = if slot is none { "" } else { difference(history) }

  <li>
    <button
      class="plain entry"
      aria-label="Go to {if slot is none { "the real game" } else { game_name(slot) }}"
      aria-description="{outcome(history)}. {@details}"
      aria-current={session.games.shown == slot}
      on.click={switching.go_to(slot)}
    >
      <strong>"{game_name(slot)}: "</strong>
      {outcome(history)}
      if slot is not none { <small class="muted">{@details}</small> }
    </button>
    if slot is some(doomed) {
      <button
        class="ghost icon"
        aria-label="Delete {game_name(doomed)}"
        data-tip="Delete"
        on.click={switching.delete_try(doomed)}
      >
        <Icon name={icons.trash_2}/>
      </button>
    }
  </li>
}

fn outcome(history: History) -> Text {
  if history.latest().phase == :over { verdict(history.latest()) } else { "unfinished" }
}

fn difference(tried: History) -> Text {
  if first_difference(session.games.real, tried) is some(index)
      and stop_of(tried, index) is some(stop) {
    return "{stop_name(stop)} on move {index + 1}"
  }

  if tried.latest().phase == :over { "No move differs" } else { "No move differs yet" }
}

// Steps through a finished game.
import icons { Icon }
import ../session

pub view Stepper() {
  live last = session.history.moves.size

  <div class="stepper">
    <button
      class="icon"
      aria-label="Previous move"
      disabled={session.destination == 0}
      on.click={session.show(session.destination - 1)}
    >
      <Icon name={icons.chevron_left}/>
    </button>
    <button
      class="icon"
      aria-label="Next move"
      disabled={session.destination == @last}
      on.click={session.replay(session.destination)}
    >
      <Icon name={icons.chevron_right}/>
    </button>
    <input
      type="range"
      aria-label="Move"
      min="0"
      max={@last}
      value={session.destination}
      on.input={session.show(value)}
    />
    <span class="count">"{session.destination} / {@last}"</span>
    <button class="small" disabled={session.destination == @last} on.click={session.play_on()}>
      "Play from here"
    </button>
  </div>
}

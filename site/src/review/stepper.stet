// Steps through a finished game.
import icons { Icon }
import ../session
import ../session/playback
import ../session/switching

pub view Stepper() {
  live last = session.history.moves.size

  <div class="stepper">
    <button
      class="icon"
      aria-label="Previous move"
      disabled={playback.destination == 0}
      on.click={playback.step_to(playback.destination - 1)}
    >
      <Icon name={icons.chevron_left}/>
    </button>
    <button
      class="icon"
      aria-label="Next move"
      disabled={playback.destination == @last}
      on.click={playback.replay(playback.destination)}
    >
      <Icon name={icons.chevron_right}/>
    </button>
    <input
      type="range"
      aria-label="Move"
      min="0"
      max={@last}
      value={playback.destination}
      on.input={playback.step_to(value)}
    />
    <span class="count">"{playback.destination} / {@last}"</span>
    <button
      class="small"
      disabled={playback.destination == @last}
      on.click={switching.play_from_here()}
    >
      "Play from here"
    </button>
  </div>
}

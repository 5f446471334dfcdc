// The unseen button that lies over a square of the deck.
import ../keys
import ../rules/deck { is_aboard }
import ../rules/fleet { name_of }
import ../rules/geometry { Square }
import ../session/playback
import ../words { column_name, square_name }
import ./controls

pub view SquareButton(square: Square) {
  live occupant = playback.game.position.layout.vehicle_on(square)
  live is_pickable = @occupant is some(vehicle) and controls.movable.has(vehicle)

  // A finger can't hover, so its first tap shows a parking place and its second takes it.
  var is_first_tap = false

  <rect
    id="square-{square.x}-{square.y}"
    class.pressable={@is_pickable or (controls.cursor == square and controls.aim is not none)}
    x={square.x * 100}
    y={square.y * 100}
    width="100"
    height="100"
    rx="10"
    role="button"
    tabindex={if controls.tab_stop == square { 0 } else { -1 }}
    aria-label={
      if is_aboard(square) { square_name(square) } else { "Ramp {column_name(square.x)}" }
    }
    aria-description={@occupant.map(name_of)}
    on.pointermove={if not event.touch { controls.point_at(square) }}
    on.pointerdown={
      @is_first_tap = event.touch and playback.game.phase == :loading and controls.cursor != square
    }
    on.click={
      // The second half of a double click would make the next move too. While loading it can't,
      // since the square is taken by then, and it may be a finger's second tap.
      if event.click_count > 1 and playback.game.phase != :loading { return }
      if @is_first_tap { controls.point_at(square) } else { controls.press(square) }
    }
    on.contextmenu.prevent={controls.rotate()}
    on.keydown={
      if event.key is not "Enter" | " " { return keys.press_on_square(event) }
      event.prevent_default()
      if event.repeat { return }
      if controls.cursor is some(aimed) { controls.press(aimed) } else { controls.point_at(square) }
    }
  />
}

// Ways to open the page.
import json
import test_tabs { BrowserTab, open_blank_tab, open_tab }
import ../../engine/opponent { Skill }
import ../../rules/deck { Deck }
import ../../rules/fleet { Player }
import ../../rules/game { Move }
import ../../rules/samples { game_f, game_s, written_moves }
import ../../setup { Setup }
import ../../tries/games { SavedTry }
import ./steps { move, new_game, play_from }

// Few frames make for quick tests.
pub fn open_page() -> BrowserTab {
  tab = open_tab("/")
  tab.set_frame_rate(5)
  tab
}

// The page as it first opens, on a touch screen.
pub fn open_touch_screen() -> BrowserTab {
  tab = open_blank_tab()
  tab.add_touch_screen()
  tab.visit("/")
  tab
}

// A game between two people, on the Puffin.
pub fn open_duel() -> BrowserTab {
  tab = open_page()
  new_game(tab, ["A friend"])
  tab
}

// Opens the page on a game that was saved after these moves, or on the first of its tries. With no
// `rival`, it's between friends.
pub fn open_saved(
  moves: [Move],
  ferry: Deck = :puffin,
  rival: Skill? = none,
  side: Player = :red,
  tries: List<SavedTry> = [],
) -> BrowserTab {
  var fields: List<Text> = [
    `"setup":` + json.encode(Setup { deck: ferry, skill: rival, side }),
    `"moves":` + json.encode(moves),
  ]

  if tries.first() is some(shown) {
    fields += [`"tries":` + json.encode(tries), `"shown":` + json.encode(shown.slot)]
  }

  tab = open_page()
  tab.store(:local, "game", "\{{fields.join(",")}}")
  tab.reload()
  tab.set_frame_rate(5)
  tab
}

// A try for each list of moves, which branches from the real game's start.
pub fn tries_of(lines: [List<Move>]) -> List<SavedTry> {
  List.filled_by(lines.size, slot => SavedTry { slot, start: 0, vehicle: none, moves: lines[slot] })
}

// Opens the page on a finished try. This many are kept, and each repeats the real game.
pub fn open_with_tries(game: Str, count: Size) -> BrowserTab {
  moves = written_moves(game)
  open_saved(moves, tries: tries_of(List.filled(count, moves)))
}

pub fn open_finished_try_of_f() -> BrowserTab {
  tab = open_saved(written_moves(game_f))
  play_from(tab, 13)
  move(tab, "Red car 4", "Ramp F")
  tab
}

pub fn open_finished_try_of_s() -> BrowserTab {
  tab = open_saved(written_moves(game_s))
  play_from(tab, 12)
  move(tab, "Blue car 5", "Ramp F")
  tab
}

// Every tab shows the same game.
import test_tabs { BrowserTab, becomes_true, css, wait }
import ../../rules/samples { full_load, game_t, random_history, written_moves }
import ../helpers/opening { open_page, open_saved }
import ../helpers/readings { comparison, fleet, heading, on_deck, try_mark }
import ../helpers/steps { finish_a_try_of_t, move }

with test_tabs

test "two tabs show one game, and their computers don't both add a move" {
  first = open_page()
  second = open_page()
  move(first, "Red car 4", "A1")
  wait(3s)
  move(second, "Red car 5", "A6")
  wait(3s)
  expect on_deck(first) == 4
  expect fleet(first, "red") == "quay, quay, quay, A1–B1, A6–B6"
  expect fleet(second, "red") == fleet(first, "red")
    and fleet(second, "blue") == fleet(first, "blue")
}

test "a tab that was left open doesn't cut a drive short, or keep the computer's move to itself" {
  tab = open_saved(full_load()[..8], rival: :deckhand)
  open_page().hide()
  tab.click("D3")
  wait(700ms)
  expect heading(tab) == "Red trailer 1 is on its way"
  expect becomes_true(2s, () => heading(tab) == "Blue trailer 1 is on its way")
  wait(2s)
  expect tab.is_visible("The ramp is opening. Blue was last on, and so is due to move first.")
}

// Takes two hints, and returns each heading and notice that the tab shows meanwhile, in order.
fn sights_of_play(tab: BrowserTab) -> List<Text> {
  var sights = List<Text>()
  for _ in 0..2 {
    tab.click("Hint")
    tab.click(css(".prompt .primary"))
    for _ in 0..40 {
      for text in [heading(tab)] + tab.texts(css("[data-kind]")) {
        if not sights.has(text) { sights.push(text) }
      }

      wait(200ms)
    }
  }

  sights
}

test "at any stage of a game, a player sees the same with a second tab open as without" {
  set_time_limit(2m)
  history = random_history(:puffin, 1)
  count = each(0, 8, 30)
  side = history.moments[count].turn

  tab = open_saved(history.moves[..count], rival: :deckhand, side: side)
  alone = sights_of_play(tab)
  tab.close()
  expect alone.count(text => text.ends_with("is on its way")) >= 3

  again = open_saved(history.moves[..count], rival: :deckhand, side: side)
  other = open_page()
  if each(true, false) { other.hide() }
  expect sights_of_play(again) == alone
}

test "every tab follows the try, and the real game is as it was" {
  set_time_limit(2m)
  tab = open_saved(written_moves(game_t))
  review = tab.texts(css(".result, .stepper, .lane, .banner"))
  finish_a_try_of_t(tab)
  tab.reload()
  other = open_page()
  for each_tab in [tab, other] {
    expect try_mark(each_tab) == "Try 1" and heading(each_tab) == "Blue wins, 274 to 171"
    each_tab.click("Earnings")
  }

  other.click("Go to the real game")
  wait(100ms)
  for each_tab in [tab, other] {
    expect try_mark(each_tab) == "" and heading(each_tab) == "Blue wins, 263 to 143"
    expect each_tab.is_visible("16 / 16") and each_tab.is_disabled("Undo")
    expect each_tab.texts(css(".result, .stepper, .lane, .banner")) == review
    expect comparison(each_tab) == []
  }

  tab.click("Delete Try 1")
  other.click("Undo")
  wait(100ms)
  expect heading(tab) == "Red to move"
}

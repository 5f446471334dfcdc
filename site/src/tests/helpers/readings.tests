// What the page shows.
import test_tabs { BrowserTab, css, wait }

pub const empty_fleet = "quay, quay, quay, quay, quay"

// What the scoreboard says under each of a player's vehicles.
pub fn fleet(tab: BrowserTab, player: Str) -> Text {
  tab.texts(css(".dispatcher.{player} .fleet small")).join(", ")
}

pub fn picked(tab: BrowserTab) -> Text { tab.name_of(css(`.fleet [aria-pressed="true"]`)) }

pub fn scores(tab: BrowserTab) -> List<Text> { tab.texts(css(".score")) }

pub fn heading(tab: BrowserTab) -> Text { tab.texts(css(".prompt h2, .result h2")).join("") }

pub fn advice(tab: BrowserTab) -> Text { tab.texts(css(".prompt .advice")).join("") }

pub fn caption(tab: BrowserTab) -> Text { tab.texts(css(".caption")).join("") }

pub fn on_deck(tab: BrowserTab) -> Int { tab.count(css("[data-vehicle]")) }

pub fn is_marked(tab: BrowserTab, blocker: Str) -> Bool {
  tab.count(css("[data-blocker='{blocker}'] .clash")) > 0
}

// A vehicle's row in the chart of delays.
pub fn lane(tab: BrowserTab, vehicle: Str) -> List<Text> {
  tab.texts(css("[data-lane='{vehicle}'] > *"))
}

pub fn picked_bar(tab: BrowserTab) -> Text { tab.name_of(css(`.timeline [aria-pressed="true"]`)) }

pub fn findings(tab: BrowserTab) -> List<Text> { tab.texts(css(".findings h3, .findings li")) }

// Each row of the Parkings table, as its parking, "Held rival" and "Held own".
pub fn parking_rows(tab: BrowserTab) -> List<Text> {
  tab.click("Parkings")
  tab.texts(css("tbody td")).chunks(4).map(cells => cells[1..].join(" "))
}

// All that a parking's story says below its title.
pub fn story(tab: BrowserTab, parking: Str) -> List<Text> {
  tab.click("Parkings")
  tab.click(parking)
  wait(2s)
  tab.texts(css(".findings :is(p, h4, li)"))
}

// What the deck is marked as, which is nothing for the real game.
pub fn try_mark(tab: BrowserTab) -> Text { tab.texts(css(".try-mark")).join("") }

// Each line of the list of games.
pub fn listed_games(tab: BrowserTab) -> List<Text> { tab.texts(css(".game-list li")) }

pub fn comparison(tab: BrowserTab) -> List<Text> { tab.texts(css(".comparison > *")) }

// Game F is shown with this many tries, and is again after a reload.
pub fn expect_f_is_kept(tab: BrowserTab, tries: Int) {
  expect heading(tab) == "Blue wins, 276 to 260" and listed_games(tab).size == tries + 1
  tab.reload()
  expect heading(tab) == "Blue wins, 276 to 260" and listed_games(tab).size == tries + 1
}

// What the banner says of the most awkward parking.
pub fn banner_naming(tab: BrowserTab) -> List<Text> { tab.texts(css(".banner p, .banner button")) }

pub fn signboard(tab: BrowserTab) -> List<Text> { tab.texts(css(".signboard > *")) }

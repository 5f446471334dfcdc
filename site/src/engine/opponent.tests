import ../rules/deck { Deck }
import ../rules/poses { pose }
import ../rules/samples { full_load, played, wall, written_moves }
import ./loader { estimate }

fn duel(chart: Chart, start: Game, red: Skill, blue: Skill, luck: Size) -> Game {
  var game = start
  while choose_move(chart, game, if game.turn == :red { red } else { blue }, luck) is some(move) {
    game = game.after(move) else panic("the computer made an illegal move")
  }

  game
}

test "the estimate counts what's aboard by the race, and what's waiting at a late fare" {
  chart = Chart(:puffin)
  expect estimate(chart, played([])) == 0

  // The car leaves in the first round for 20 a square, where a waiting one counts 14.
  expect estimate(chart, played(full_load()[..1])) == 2 * (20 - 14)

  // This van lies across the ship, and needs a second round to get ashore.
  expect estimate(chart, played([:park(1, pose(1, 4, :south, 3))])) == 3 * (19 - 14)
}

test "the computer doesn't shut the queue out when it needn't" {
  game = played([:park(3, pose(1, 1, :east, 2)), :park(8, pose(1, 2, :east, 2))])
  skill = each(Skill.deckhand, Skill.bosun, Skill.captain)
  move = choose_move(Chart(:puffin), game, skill, each(0..3)) else panic("no move")
  next = game.after(move) else panic("an illegal move")
  expect not next.position.layout.places.has(:shut_out)
}

test "a wall at the stern doesn't win between equals" {
  ferry = each(Deck.puffin, Deck.selkie, Deck.fulmar)
  end = duel(Chart(ferry), played(written_moves(wall), ferry), :bosun, :bosun, 0)
  expect end.phase == :over and end.winner() != :red
}

test "the computer plays legally to the end, and the bosun outscores the deckhand" {
  set_time_limit(2m)
  var bosun_lead = 0
  for ferry in Deck.all {
    chart = Chart(ferry)
    for luck in 0..2 {
      first = duel(chart, Game(ferry), :bosun, :deckhand, luck)
      second = duel(chart, Game(ferry), :deckhand, :bosun, luck)
      expect first.phase == :over and second.phase == :over
      bosun_lead += first.score(:red)
        - first.score(:blue)
        + second.score(:blue)
        - second.score(:red)
    }
  }

  expect bosun_lead > 0
}

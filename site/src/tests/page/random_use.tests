// Clicks and keys at random.
import test_tabs { css, wait }
import ../../rules/samples { full_load, random_history }
import ../helpers/opening { open_saved, tries_of }

with test_tabs

test "random clicks and keys never break the page, at any stage of a game" {
  set_time_limit(3m)
  moves = each(full_load()[..3], full_load()[..], random_history(:puffin, 0).moves[..])
  tab = open_saved(moves, rival: :deckhand)
  for _ in 0..4 {
    tab.run_random_steps(15)
    wait(2s)
  }

  expect tab.texts(css("h1")) == ["Last On, First Off"]
}

test "random clicks and keys never break the page in a try" {
  set_time_limit(3m)
  real = random_history(:puffin, 0).moves
  tab = open_saved(real, rival: :deckhand, tries: tries_of([
    real[..each(3, real.size)],
    full_load(),
  ]))
  for _ in 0..4 {
    tab.run_random_steps(15)
    wait(2s)
  }

  expect tab.texts(css("h1")) == ["Last On, First Off"]
}

// How the page names a wait's rounds.
import ./waits { Wait }

pub fn round_noun(count: Size) -> Str {
  if count == 1 { "round" } else { "rounds" }
}

// A wait's rounds, as in "4" or "6–8".
pub fn round_numbers(wait: Wait) -> Text {
  if wait.delays.size == 1 {
    "{wait.first_round()}"
  } else {
    "{wait.first_round()}–{wait.last_round()}"
  }
}

// A wait's rounds, as in "round 4" or "rounds 6–8".
pub fn rounds_name(wait: Wait) -> Text { "{round_noun(wait.delays.size)} {round_numbers(wait)}" }

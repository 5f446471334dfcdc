// What's chosen before a game starts.
import json { Json }
import ./engine/opponent { Skill }
import ./rules/deck { Deck }
import ./rules/fleet { Player }

// With no `skill`, two people share the page. Otherwise the person plays `side`. The `seed` varies
// the computer's parking from game to game.
pub data Setup is Json { deck: Deck = :puffin, skill: Skill?, side: Player = :red, seed: u16 = 0 }

pub fn Setup.computer_for(self, player: Player) -> Skill? {
  if player == @side { none } else { @skill }
}

// Who's behind a color, if that needs saying.
pub fn Setup.role_of(self, player: Player) -> Str? {
  skill = try @skill
  if player == @side { "You" } else { skill.title }
}

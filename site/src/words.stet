// Phrases that several screens use.
import locale
import ../../share/creatures { Creature }
import ../../share/settings { Settings }
import ../../src/players { Player }

pub fn game_title(players: [Player]) -> Text {
  host = players.first_where(player => player.is_host) else panic("a host never leaves")
  "{host.name}'s game"
}

pub fn settings_summary(settings: Settings) -> Text {
  settings.round_count.with_noun("round", "rounds")
}

pub fn seat_note(player: Player, me: Creature) -> Str {
  if player.creature == me {
    return if player.is_host { "You, the host" } else { "You" }
  }

  if player.is_host { return "Host" }
  if player.is_computer { "Computer" } else { "Ready" }
}

pub fn name(players: [Player], creature: Creature) -> Text {
  players.first_where(player => player.creature == creature)?.name else creature.label
}

// As in "Ann, Bo, and Cy".
pub fn names(players: [Player], creatures: [Creature]) -> Text {
  locale.list(creatures.map(creature => name(players, creature)))
}

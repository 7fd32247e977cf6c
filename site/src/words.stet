// Phrases that several screens use.
import locale
import ../../share/creatures { Creature }
import ../../share/feeding { Feeding }
import ../../share/settings { Settings }
import ../../src/players { Player }
import ./roster

pub fn game_title(players: [Player]) -> Text {
  host = players.first_where(player => player.is_host) else panic("a host never leaves")
  "{host.name}'s game"
}

pub fn settings_summary(settings: Settings) -> Text {
  rounds = settings.round_count.with_noun("round", "rounds")
  "{rounds} · {settings.patience.label} for each move · {settings.weather.label} weather"
}

pub const weather_hint =
  "Light drops one flake for each player, Heavy two and Blizzard three. Changing mixes them."

pub fn name(players: [Player], creature: Creature) -> Text {
  roster.find(players, creature)?.name else creature.label
}

// As in "Ann, Bo, and Cy".
pub fn names(players: [Player], creatures: [Creature]) -> Text {
  locale.list(creatures.map(creature => name(players, creature)))
}

// What becomes of the pieces that the next diver passes over.
pub fn what_follows(feeding: Feeding) -> Str {
  if feeding.meals.size + 1 == feeding.divers.size {
    return "What's left will settle on the seabed."
  }

  if feeding.clumps_next() {
    return "What's left will clump in pairs, from the left, and sink."
  }

  "The next creature at this depth picks from what's left."
}

pub fn recap(players: [Player], feeding: Feeding) -> Text {
  most = feeding.meals.map(meal => meal.value).max() else 0
  feasters = feeding.meals.filter(meal => meal.value == most).map(meal => meal.creature)
  hungry = feeding.divers[feeding.meals.size..].map(diver => diver.creature)
  feast = "{names(players, feasters)} had the biggest meal, worth {most}."
  if hungry.is_empty() { feast } else { "{feast} {names(players, hungry)} went hungry." }
}

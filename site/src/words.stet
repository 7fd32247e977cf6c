// Phrases that several screens use.
import locale
import ../../share/creatures { Creature }
import ../../share/depths { Depth }
import ../../share/feeding { Feeding }
import ../../share/settings { Settings }
import ../../src/game_view { GameView }
import ../../src/players { Player }
import ../../src/tally { Tally }

pub fn game_title(players: [Player]) -> Text {
  host = players.first_where(player => player.is_host) else panic("a host never leaves")
  "{host.name}'s game"
}

pub fn settings_summary(settings: Settings) -> Text {
  rounds = settings.round_count.with_noun("round", "rounds")
  "{rounds} · {settings.patience.label} for each move · {settings.weather.label} weather"
}

pub const weather_hint =
  "Light drops one flake for each player, Heavy two and Blizzard three. Changing mixes them."

pub fn seat_note(player: Player, me: Creature) -> Str {
  if player.creature == me {
    return if player.is_host { "You, the host" } else { "You" }
  }

  if player.is_host { return "Host" }
  if player.is_computer { "Computer" } else { "Ready" }
}

pub fn who_plays(game: GameView, creature: Creature) -> Str {
  if creature == game.me { return "you" }
  if game.players.any(it => it.creature == creature and it.is_away) { return "away" }
  if game.players.any(it => it.creature == creature and it.is_computer) { "computer" } else { "" }
}

pub fn name(players: [Player], creature: Creature) -> Text {
  players.first_where(player => player.creature == creature)?.name else creature.label
}

// As in "Ann, Bo, and Cy".
pub fn names(players: [Player], creatures: [Creature]) -> Text {
  locale.list(creatures.map(creature => name(players, creature)))
}

// As in ["Sunlight 2", "Trench 1", "Stand-in 2"].
pub fn tally_entries(tally: Tally) -> List<Text> {
  var entries = List<Text>()
  for depth in Depth.all {
    count = tally.own_depths.count(it => it == depth)
    if count > 0 { entries.push("{depth.label} {count}") }
  }

  if tally.stand_ins > 0 { entries.push("Stand-in {tally.stand_ins}") }
  entries
}

// What becomes of the pieces that the next diver passes over.
pub fn what_follows(feeding: Feeding) -> Str {
  if feeding.meals.size + 1 == feeding.divers.size {
    return "What's left will settle on the seabed."
  }

  if feeding.clumps_next() {
    return "What's left will clump in pairs, from the left, and sink."
  }

  "The next creature at this depth picks from what's left."
}

pub fn recap(players: [Player], feeding: Feeding) -> Text {
  most = feeding.meals.map(meal => meal.value).max() else 0
  feasters = feeding.meals.filter(meal => meal.value == most).map(meal => meal.creature)
  hungry = feeding.divers[feeding.meals.size..].map(diver => diver.creature)
  feast = "{names(players, feasters)} had the biggest meal, worth {most}."
  if hungry.is_empty() { feast } else { "{feast} {names(players, hungry)} went hungry." }
}

pub fn verdict(players: [Player], winners: [Creature], me: Creature) -> Text {
  if winners == [me] { return "You're the biggest eater!" }
  who = names(players, winners)
  if winners.size == 1 { "{who} is the biggest eater!" } else { "{who} share the win!" }
}

// There are at most eight places.
pub table ordinal(place: Int) -> Text {
  1    => "1st"
  2    => "2nd"
  3    => "3rd"
  else => "{place}th"
}

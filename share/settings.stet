// What the host chooses for a game.
import ./weather { Weather }

pub const min_players = 2
pub const max_rounds = 12

pub type RoundCount = Int where 1 <= it <= max_rounds, "Choose from 1 to 12 rounds."

// How long a move may take before the others can have the computer make it.
pub table Patience | limit: Duration | label: Str {
  brisk            | 2m              | "2 minutes"
  relaxed          | 15m             | "15 minutes"
  daily            | 24h             | "a day"
}

// A game from before there was weather is read as Light, so that default has to stay.
pub data Settings {
  round_count: RoundCount,
  patience: Patience = :brisk,
  weather: Weather = :light,
}

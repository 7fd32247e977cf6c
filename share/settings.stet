// What the host chooses for a game.

pub const min_players = 2
pub const max_rounds = 12

pub type RoundCount = Int where 1 <= it <= max_rounds, "Choose from 1 to 12 rounds."

pub data Settings { round_count: RoundCount }

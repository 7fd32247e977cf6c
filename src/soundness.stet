// What's true of any one saved game. `State.invariants` checks it, and many proofs start from it.
// fair_play.stet says how a game may change.
import ../share/as_told
import ../share/creatures { Creature }
import ../share/round { rotated }
import ../share/weather { Snow }
import ./game { Game, Seat }

pub spec fn is_sound(game: Game) -> Bool {
  has_fair_rounds(game) and is_well_seated(game) and follows_forecast(game)
}

// ## Seats

// Nobody has two seats, the host has one, and nobody plays alone.
pub fn is_well_seated(game: Game) -> Bool {
  seats = game.seats
  (every i in 0..seats.size {
    every j in 0..i {
      seats[i].user_id is none or seats[i].user_id != seats[j].user_id
    }
  })
    and seats.any(seat => seat.user_id == game.host_id)
    and (game.rounds.is_empty() or seats.size >= 2)
}

// ## Rounds

// Each player has a creature of their own and one place in each round. A round only begins once the
// one before is over, with the order moved on by one.
pub spec fn has_fair_rounds(game: Game) -> Bool {
  (seats, rounds) = (game.seats, game.rounds)
  (every i in 0..seats.size {
    every j in 0..i { seats[i].creature != seats[j].creature }
  })
    and (every round in rounds { has_everyone(round.order, seats) })
    and (every i in 1..rounds.size {
      as_told.is_played_out(rounds[i - 1])
        and as_told.moves_on(rounds[i - 1].order, rounds[i].order)
    })
}

// The same rule as code that can run. It replays each round with the game's own code, where
// `has_fair_rounds` goes by as_told.stet. The claim checks one against the other, so keep them
// apart.
pub fn has_fair_rounds_by_replay(game: Game) -> Bool {
  claim result == has_fair_rounds(game)

  (seats, rounds) = (game.seats, game.rounds)
  (every i in 0..seats.size {
    every j in 0..i { seats[i].creature != seats[j].creature }
  })
    and rounds.all(round => has_everyone(round.order, seats))
    and (every i in 1..rounds.size {
      rounds[i - 1].is_over() and rounds[i].order == rotated(rounds[i - 1].order)
    })
}

fn has_everyone(order: [Creature], seats: [Seat]) -> Bool {
  order.size == seats.size
    and seats.all(seat => order.has(seat.creature))
    and order.all(creature => seats.any(seat => seat.creature == creature))
}

// No game ends early or goes on for too long: it's over just when as many rounds as the host chose
// have been played out.
pub proof fn ends_after_its_rounds(game: Game) {
  require has_fair_rounds(game)
  claim game.is_played_out()
    == (game.rounds.size == game.settings.round_count
      and (every round in game.rounds { as_told.is_played_out(round) }))
}

// ## Weather

// The forecast is one that the weather allows, and every row is of the kind that it gave.
pub fn follows_forecast(game: Game) -> Bool {
  drawn = game.drawn_snow
  is_drawn = game.has_started() and game.settings.weather is :changing
  drawn.size == (if is_drawn { game.settings.round_count } else { 0 })
    and goes_in_threes(drawn)
    and (every i in 0..game.rounds.size {
      is_row_of(game.snow_in(i), game.rounds[i].flakes.size, game.seats.size)
    })
}

// No kind comes twice in rounds 1 to 3, or in 4 to 6, and so on.
pub fn goes_in_threes(forecast: [Snow]) -> Bool {
  every i in 0..forecast.size {
    every j in 0..i { i / 3 != j / 3 or forecast[i] != forecast[j] }
  }
}

// This has its own numbers, so that it would notice a slip in `Snow.flakes_each`.
pub fn is_row_of(snow: Snow, flake_count: Size, player_count: Size) -> Bool {
  least = match snow {
    :light => player_count
    :heavy => 2 * player_count
    :blizzard => 3 * player_count
  }

  least <= flake_count <= least + 3
}

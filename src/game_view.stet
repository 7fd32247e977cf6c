// A game as one of its players sees it.
import server/backend { Now, User }
import ../share/creatures { Creature }
import ../share/depths { Depth }
import ../share/round { Round }
import ../share/settings { Settings }
import ../share/weather { Snow }
import ./access
import ./players
import ./players { Player }
import ./referee
import ./state { State }
import ./tally
import ./tally { Tally }

pub data GameView {
  id: Text,
  code: Text,
  settings: Settings,
  players: List<Player>,
  me: Creature,
  is_host: Bool,
  is_over: Bool,
  forecast: List<Snow>,  // for every round, once the game has started
  rounds: List<Round>,
  tallies: List<Tally>,
  my_depth: Depth?,         // in the latest round
  awaited: List<Creature>,  // those whose move it is
  may_hurry: Bool,          // whether this player can now go on without them
  rematch_code: Text?,
}

export query show(user: User, db: State, now: Now, id: Text) -> GameView {
  claim succeeds == (db.games.row(id) is some(saved) and access.is_in(saved, user))

  // The page works the standings out from these.
  claim if succeeds and db.games.row(id) is some(saved) {
    result.rounds == saved.rounds
      and result.players.map(it => it.creature) == saved.seats.map(it => it.creature)
      and result.is_over == saved.is_played_out()
  }

  // Every player is sent the same forecast, which has all of the game's rounds from the start.
  claim if succeeds and db.games.row(id) is some(saved) {
    result.settings == saved.settings and result.forecast == saved.forecast()
  }

  // Every player is sent the same tallies, one for each seat.
  claim if succeeds and db.games.row(id) is some(saved) {
    result.tallies.size == saved.seats.size
      and (every i, seat in saved.seats {
        tally.is_tally_of(result.tallies[i], db, id, saved, seat)
      })
  }

  // A hurry is offered just when there's someone to hurry and `absence.hurry` would accept it.
  claim if succeeds and db.games.row(id) is some(saved) {
    result.may_hurry
      == ((any creature: Creature { referee.is_waiting_for(db, id, saved, creature) })
        and referee.may_hurry(db, id, saved, user, now))
  }

  (game, seat) = access.game(db, user, id)
  awaited = referee.awaited(db, id, game)
  is_waiting = not awaited.is_empty() and not awaited.has(seat.creature) and not seat.is_away
  GameView {
    id,
    code: game.code,
    settings: game.settings,
    players: players.in_game(db, game),
    me: seat.creature,
    is_host: access.is_host(user, game),
    is_over: game.is_over(),
    forecast: game.forecast(),
    rounds: game.rounds,
    tallies: tally.in_game(db, id, game),
    my_depth: access.own_depth(db, user, id, game),
    awaited,
    may_hurry: is_waiting and now >= game.patient_until(awaited),
    rematch_code: access.rematch_code(db, user, game),
  }
}

// Moves a game along between the players' own moves.
import random { Rng }
import server/backend { Tx, User }
import ../share/as_told
import ../share/creatures { Creature }
import ../share/depths { Depth }
import ../share/round { Round, rotated }
import ./access
import ./computer
import ./fair_play
import ./game { Game }
import ./luck
import ./soundness
import ./state { State }

// The players whom the game is waiting for.
pub fn awaited(db: State, id: Str, game: Game) -> List<Creature> {
  claim every creature: Creature {
    result.has(creature) == is_waiting_for(db, id, game, creature)
  }

  round = game.rounds.last() else return []
  if round.picker() is some(picker) { return [picker] }
  if round.is_over() { return [] }

  // Looking the seals up in a `map`, and not in the `filter`, lets secrecy.stet be proved.
  sealed = game.seats.map(seat => (seat, access.has_sealed(db, id, game, seat)))
  sealed
    .filter(((seat, is_done)) => seat.is_present() and not is_done)
    .map(((seat, _)) => seat.creature)
}

// Does everything that needs nobody, and saves the game once it's waiting for someone or is over.
pub fn play_on(edit db: State, edit tx: Tx, id: Str, take game: Game) {
  claim identical(db.seals, old db.seals) and identical(db.names, old db.names)
  claim db.games.differs_only_at(old db.games, id)
  claim db.games.row(id) is some(saved)
    and plays_fair(db, id, game, saved)
    and is_at_rest(db, id, saved)

  // The clock starts afresh if the game moves on, and otherwise nothing changes.
  claim if db.games.row(id) is some(saved) {
    if is_at_rest(old db, id, game) {
      identical(saved, game)
    } else {
      is_further(saved, game) and saved.moved_at == tx.now
    }
  }

  // This only helps to prove `State.rules` of its callers.
  claim if (old db).is_valid()
      and soundness.is_sound(game)
      and (game.has_started() or game.seats.size >= 2) {
    db.is_valid()
  }

  spec given = game
  var rng = luck.fresh(edit tx), played = game
  while step(db, id, edit played, edit rng) {
    invariant plays_fair(db, id, given, played)
    invariant identical(played, given)
      or (not is_at_rest(db, id, given) and is_further(played, given) and played.moved_at == tx.now)

    played.moved_at = tx.now
  }

  db.games.put(id, played)
}

// Returns false if there's nothing to do.
fn step(db: State, id: Str, edit game: Game, edit rng: Rng) -> Bool {
  claim result == not is_at_rest(db, id, old game)
  claim if result { is_further(game, old game) } else { identical(game, old game) }
  claim plays_fair(db, id, old game, game)

  if game.is_over() { return false }
  if game.rounds.last() is some(round) and not round.is_over() {
    if round.is_sealed() { return reveal_depths(db, id, edit game, rng.next()) }
    return eat_unasked(edit game)
  }

  begin_round(edit game, edit rng)
  true
}

fn begin_round(edit game: Game, edit rng: Rng) {
  claim game.rounds.last() is some(round)
    and soundness.is_row_of(game.snow_in(game.rounds.size - 1), round.flakes.size, round.order.size)
    and round.flakes.all(flake => 1 <= flake <= 9)

  order = match game.rounds.last() {
    some(previous) => rotated(previous.order)
    none => luck.first_order(game.seats.map(seat => seat.creature), edit rng)
  }

  if not game.has_started() and game.settings.weather is :changing {
    game.drawn_snow = luck.changing_snow(game.settings.round_count, edit rng)
  }

  flakes = luck.snowfall(game.snow_in(game.rounds.size), order.size, edit rng)
  game.rounds.push(Round { flakes, order })
}

// The computer makes its choices here, so it has no depth to keep secret. Its seed is drawn before
// the seals are opened, and main.stet claims that nothing else opens them.
fn reveal_depths(db: State, id: Str, edit game: Game, seed: u64) -> Bool {
  require game.rounds.last() is some(sealed_round) and not sealed_round.order.is_empty()
  spec was = old game
  spec latest = was.rounds.size - 1
  spec shown = was.rounds[latest]
  claim result == access.is_everyone_ready(db, id, was)
  claim if not result { identical(game, was) }

  // A creature is at the depth that its player sealed. If there's no such seal, it's where the
  // computer puts it from what everyone can see, whatever is in the other seals.
  claim if result {
    game.rounds.size == was.rounds.size
      and game.rounds[latest].depths.size == shown.order.size
      and every i in 0..shown.order.size {
        (creature, depth) = (shown.order[i], game.rounds[latest].depths[i])
        number = was.rounds.size
        (any seat in was.seats {
          seat.creature == creature and access.in_seal(db, id, number, seat) == depth
        })
          or ((every seat in was.seats {
            seat.creature != creature or access.in_seal(db, id, number, seat) is none
          }) and depth == computer.choose_depth(shown, creature, seed))
      }
  }

  sealed = access.open_seals(db, id, game) else return false
  edit round = game.rounds[game.rounds.size - 1]
  var depths = List<Depth>()
  for creature in round.order {
    depths.push(sealed.get(creature) else computer.choose_depth(round, creature, seed))
  }

  round.depths = depths
  true
}

// Takes a piece for the computer, or for someone who has only one to choose from.
fn eat_unasked(edit game: Game) -> Bool {
  // It takes the biggest piece.
  claim if result and (old game).rounds.last() is some(was) {
    offered = as_told.row_at(was, was.picks.size)
    game.rounds.last()?.picks.last() is some(position)
      and offered.get(position) is some(taken)
      and offered.all(piece => piece <= taken)
  }

  latest = game.rounds.size - 1
  feeding = game.rounds[latest].feeding()
  eater = feeding.next() else return false
  if feeding.row.size > 1 and game.is_present(eater.creature) { return false }
  game.rounds[latest].picks.push(computer.choose_piece(feeding.row))
  true
}

// ## The words that the claims use

// Either it's this creature's turn to eat, or its player is here and has yet to seal a depth.
pub spec fn is_waiting_for(db: State, id: Str, game: Game, creature: Creature) -> Bool {
  round = game.rounds.last() else return false
  if round.depths.size > 0 { return as_told.picker(round) == creature }
  any seat in game.seats {
    seat.creature == creature
      and not seat.is_away
      and seat.user_id is some(user_id)
      and db.seals.row((id, game.rounds.size, user_id)) is none
  }
}

// The user is here and waiting, and everyone whom the game is waiting for is out of time. The
// claims on `absence.hurry` and on the screen's button both go by this.
pub spec fn may_hurry(db: State, id: Str, game: Game, user: User, time: Moment) -> Bool {
  game.seat_of(user.id) is some(mine)
    and not mine.is_away
    and not is_waiting_for(db, id, game, mine.creature)
    and time >= game.moved_at + game.settings.patience.limit
    and (every creature: Creature {
      if is_waiting_for(db, id, game, creature) { not game.is_just_back(creature, time) }
    })
}

// The game is over, or it's waiting for a person who is here and has a choice to make.
pub spec fn is_at_rest(db: State, id: Str, game: Game) -> Bool {
  round = game.rounds.last() else return false
  if round.depths.is_empty() { return not access.is_everyone_ready(db, id, game) }
  eater = as_told.picker(round) else return game.rounds.size == game.settings.round_count
  as_told.row_at(round, round.picks.size).size > 1
    and (any seat in game.seats {
      seat.creature == eater and seat.user_id is not none and not seat.is_away
    })
}

// How far a game has got: its rounds, and then the reveal and the picks in the latest.
spec fn progress(game: Game) -> (Int, Int) {
  round = game.rounds.last() else return (0, 0)
  (game.rounds.size, round.depths.size + round.picks.size)
}

spec fn is_further(now: Game, was: Game) -> Bool {
  (a, b) = (progress(now), progress(was))
  a.0 > b.0 or (a.0 == b.0 and a.1 > b.1)
}

// What lets `State.rules` be proved of every mutation that calls the referee.
spec fn plays_fair(db: State, id: Str, was: Game, now: Game) -> Bool {
  has_same_setup(now, was)
    and fair_play.keeps_moves(was, now)
    and if soundness.has_fair_rounds(was) {
      soundness.has_fair_rounds(now)
        and fair_play.has_own_picks(was, now, none)
        and (not soundness.follows_forecast(was) or soundness.follows_forecast(now))
        and if state.has_own_seals(db.seals) { reveals_as_sealed(db, id, was, now) }
    }
}

// Only the rounds and the clock may differ, and a game that starts gets its forecast.
spec fn has_same_setup(now: Game, was: Game) -> Bool {
  identical(now.host_id, was.host_id)
    and identical(now.code, was.code)
    and identical(now.settings, was.settings)
    and identical(now.seats, was.seats)
    and identical(now.removed_ids, was.removed_ids)
    and identical(now.saved_arrivals, was.saved_arrivals)
    and identical(now.rematch_code, was.rematch_code)
    and identical(now.returns, was.returns)
    and (not was.has_started() or identical(now.drawn_snow, was.drawn_snow))
}

// In each round that has been revealed since, every person is at the depth that they sealed.
pub spec fn reveals_as_sealed(db: State, id: Str, was: Game, now: Game) -> Bool {
  every i in 0..now.rounds.size {
    if not now.rounds[i].is_sealed() and was.rounds.get(i)?.is_sealed() != false {
      every seat in now.seats {
        seat.user_id is none
          or fair_play.is_at(now.rounds[i], seat, access.in_seal(db, id, i + 1, seat))
      }
    }
  }
}

// The rule that depths are revealed as they were sealed, said of one game. The proof of
// `State.rules` can't see through `play_on` to that, so each mutation that calls it claims this as
// a step.
pub spec fn goes_by_seals(before: State, after: State, id: Str) -> Bool {
  if before.is_valid() and before.games.row(id) is some(was) {
    after.games.row(id) is some(now) and reveals_as_sealed(after, id, was, now)
  }
}

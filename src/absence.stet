// The computer stands in for a player who is away, so that nobody can hold a game up for good.
import calls
import server/backend { Tx, User }
import ../share/creatures { Creature }
import ./access
import ./fair_play
import ./game { Return, Seat }
import ./referee
import ./state { State }

// If nobody else is here, the computer plays the game to its end at once. That can't be undone, so
// the player has to have agreed that it `may_finish`.
export mutation step_away(user: User, edit db: State, edit tx: Tx, id: Text, may_finish: Bool) {
  claim if succeeds and (old db).is_valid() { sets_own_seat(old db, db, user, id, true) }

  // This only helps to prove `State.rules`.
  claim if succeeds { referee.goes_by_seals(old db, db, id) }

  (found, seat) = access.game(db, user, id)
  found.check_under_way()
  var game = found
  game.set_away([seat.creature], true)
  if not may_finish and not game.seats.any(it => it.is_present()) {
    fail calls.invalid("Everyone else has stepped away, so this would end the game.")
  }

  referee.play_on(edit db, edit tx, id, game)
}

// Someone who has a depth to choose gets the whole patience for it, but only once in a round, or
// they could stall the game by stepping away and coming back.
export mutation come_back(user: User, edit db: State, edit tx: Tx, id: Text) {
  claim succeeds
    == (old db.games.row(id) is some(was)
      and access.is_in(was, user)
      and was.has_started()
      and not was.is_played_out())
  claim if succeeds and (old db).is_valid() { sets_own_seat(old db, db, user, id, false) }

  // Nobody loses time by it, and nobody gains any but the user, who gains at most one patience.
  claim if succeeds and old db.games.row(id) is some(was) and db.games.row(id) is some(now) {
    every creature: Creature {
      (before, after) = (was.patient_until([creature]), now.patient_until([creature]))
      after == before
        or (was.seat_of(user.id)?.creature == creature
          and before < after <= tx.now + was.settings.patience.limit)
    }
  }

  (found, seat) = access.game(db, user, id)
  found.check_under_way()
  var game = found
  game.set_away([seat.creature], false)
  has_to_choose = found.is_choosing() and not access.has_sealed(db, id, found, seat)
  if seat.is_away and has_to_choose and found.returned_at(seat.creature) is none {
    game.returns[seat.creature] = Return { round_number: found.rounds.size, at: tx.now }
  }

  db.games.put(id, game)
}

// The user is now away, or here, and every other seat is as it was.
spec fn sets_own_seat(before: State, after: State, user: User, id: Str, is_away: Bool) -> Bool {
  was = before.games.row(id) else return false
  now = after.games.row(id) else return false
  now.seats.size == was.seats.size
    and (every i, seat in was.seats {
      now.seats[i] == if seat.user_id == user.id { Seat { ..seat, is_away } } else { seat }
    })
}

// Has the computer stand in for whoever has kept the game waiting for too long. The user's screen
// may be out of date, so they say which round they mean, and whom it `named` as late.
export mutation hurry(
  user: User,
  edit db: State,
  edit tx: Tx,
  id: Text,
  round_number: Int,
  named: List<Creature>,
) {
  claim succeeds
    == (old db.games.row(id) is some(was)
      and was.has_started()
      and not was.is_played_out()
      and round_number == was.rounds.size
      and (every creature: Creature {
        if referee.is_waiting_for(old db, id, was, creature) { named.has(creature) }
      })
      and referee.may_hurry(old db, id, was, user, tx.now))

  // Just those whom the game was waiting for are sent away.
  claim if succeeds and old db.games.row(id) is some(was) {
    db.games.row(id) is some(now)
      and now.seats.size == was.seats.size
      and every i, seat in was.seats {
        now.seats[i] == Seat {
          ..seat,
          is_away: seat.is_away or referee.is_waiting_for(old db, id, was, seat.creature),
        }
      }
  }

  // The game then goes on by the seals, and nobody who is still here has a piece chosen for them.
  // These two only help to prove `State.rules`.
  claim if succeeds { referee.goes_by_seals(old db, db, id) }
  claim if succeeds and (old db).is_valid() and db.games.row(id) is some(now) {
    fair_play.has_own_picks((old db).games.row(id), now, none)
  }

  (found, seat) = access.game_to_move_in(db, user, id)
  found.check_in_round(round_number)
  late = referee.awaited(db, id, found)
  if late.has(seat.creature) { fail calls.invalid("The game is waiting for you.") }
  if not late.all(creature => named.has(creature)) {
    fail calls.invalid("The game is now waiting for someone else, so nobody was hurried.")
  }

  if tx.now < found.patient_until(late) {
    fail calls.invalid("They still have time. Each move may take {found.settings.patience.label}.")
  }

  var game = found
  game.set_away(late, true)
  referee.play_on(edit db, edit tx, id, game)
}

// The moves that players make. Each names its round, so that one from a screen that's out of date
// can't count in the next.
import calls
import calls { Seen }
import server/backend { Tx, User }
import server/private_rows { Private }
import ../share/as_told
import ../share/depths { Depth }
import ../share/round { Round }
import ../share/settings { min_players }
import ./access
import ./fair_play
import ./players
import ./players { Who }
import ./referee
import ./soundness
import ./state { Seal, State }

// People come and go until now, so this checks whom the host saw, in seating order.
export mutation start(user: User, edit db: State, edit tx: Tx, id: Text, seen: Seen<List<Who>>) {
  spec was = old db.games.row(id)
  claim succeeds
    == (was is some(lobby)
      and lobby.host_id == user.id
      and lobby.seat_of(user.id) is not none
      and lobby.rounds.is_empty()
      and lobby.seats.size >= 2
      and seen.value == players.who_is_in(lobby))
  claim if succeeds { db.games.row(id)?.has_started() == true }

  // This only helps to prove `State.rules`. Nobody has sealed yet, but that proof can't assume so.
  claim if succeeds { referee.goes_by_seals(old db, db, id) }

  game = access.hosted_lobby(db, user, id)
  seen.check_unchanged(
    players.who_is_in(game),
    "Someone has just joined or left. Check who is here, and start again.",
  )
  if game.seats.size < min_players {
    fail calls.invalid("Invite a friend or add a computer player first.")
  }

  referee.play_on(edit db, edit tx, id, game)
}

export mutation seal(
  user: User,
  edit db: State,
  edit tx: Tx,
  id: Text,
  round_number: Int,
  depth: Depth,
) {
  spec sealed_at = (id, round_number, user.id)
  claim succeeds
    == (round_to_move_in(old db, user, id, round_number) is some(round)
      and round.depths.is_empty()
      and (old db).seals.row(sealed_at) is none)
  claim if succeeds { db.seals.row(sealed_at) == Private(user.id, Seal { depth }) }
  claim db.seals.differs_only_at(old db.seals, sealed_at)

  // This only helps to prove `State.rules`.
  claim if succeeds { referee.goes_by_seals(old db, db, id) }

  (game, _) = access.game_to_move_in(db, user, id)
  game.check_in_round(round_number)
  key = (copy id, round_number, copy user.id)
  if db.seals.has(key) {
    fail calls.invalid("You've already sealed your depth for this round.")
  }

  // Someone who was away at the reveal has no seal, and may have come back since.
  if not game.rounds[round_number - 1].is_sealed() {
    fail calls.invalid("The depths have already been revealed.")
  }

  db.seals.insert(key, Private(user.id, Seal { depth }))
  referee.play_on(edit db, edit tx, id, game)
}

// `position` counts from 0, along the pieces that are left.
export mutation eat(
  user: User,
  edit db: State,
  edit tx: Tx,
  id: Text,
  round_number: Int,
  position: Int,
) {
  spec was = round_to_move_in(old db, user, id, round_number)
  spec mine = (old db).games.row(id)?.seat_of(user.id)?.creature
  claim succeeds
    == (was is some(round)
      and as_told.picker(round) == mine
      and 0 <= position < as_told.row_at(round, round.picks.size).size)

  // The piece that was asked for is the next pick, in the round that it was meant for.
  claim if succeeds and was is some(round) {
    db.games.row(id)?.rounds.get(round_number - 1)?.picks.get(round.picks.size) == position
  }

  // These three only help to prove `State.rules`.
  claim if succeeds { referee.goes_by_seals(old db, db, id) }
  claim state.stays_valid(old db, db)
  claim if succeeds and (old db).is_valid() and db.games.row(id) is some(now) {
    fair_play.has_own_picks((old db).games.row(id), now, user.id)
  }

  (found, seat) = access.game_to_move_in(db, user, id)
  found.check_in_round(round_number)
  spec was_sound = soundness.is_sound(found)
  prove if db.is_valid() { was_sound }
  spec before = found
  var game = found
  game.rounds[round_number - 1].pick(seat.creature, position)
  game.moved_at = tx.now
  prove game.has_started() and if was_sound { soundness.is_sound(game) }
  prove fair_play.has_own_picks(before, game, user.id)
  referee.play_on(edit db, edit tx, id, game)
}

// The round with this number, if it's the one being played and the user is there to play it.
spec fn round_to_move_in(db: State, user: User, id: Str, round_number: Int) -> Round? {
  game = try db.games.row(id)
  is_here = game.seat_of(user.id)?.is_away == false
  if is_here and round_number == game.rounds.size and not game.is_played_out() {
    game.rounds.last()
  } else {
    none
  }
}

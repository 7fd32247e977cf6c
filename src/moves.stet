// The moves that players make. Each names its round, so that one from a screen that's out of date
// can't count in the next.
import calls
import server/backend { Tx, User }
import server/private_rows { Private }
import ../share/depths { Depth }
import ../share/settings { min_players }
import ./access
import ./game { Game }
import ./referee
import ./state { Seal, State }

export mutation start(user: User, edit db: State, edit tx: Tx, id: Text) {
  game = access.hosted_lobby(db, user, id)
  if game.seats.size < min_players {
    fail calls.invalid("Invite a friend or add a computer player first.")
  }

  referee.play_on(edit db, edit tx, id, game)
}

export mutation seal(
  user: User,
  edit db: State,
  edit tx: Tx,
  id: Text,
  round_number: Int,
  depth: Depth,
) {
  (game, _) = access.game_to_move_in(db, user, id)
  check_in_round(game, round_number)
  key = (copy id, round_number, copy user.id)
  if db.seals.has(key) {
    fail calls.invalid("You've already sealed your depth for this round.")
  }

  // Someone who was away at the reveal has no seal, and may have come back since.
  if not game.rounds[round_number - 1].is_sealed() {
    fail calls.invalid("The depths have already been revealed.")
  }

  db.seals.insert(key, Private(user.id, Seal { depth }))
  referee.play_on(edit db, edit tx, id, game)
}

// `position` counts from 0, along the pieces that are left.
export mutation eat(
  user: User,
  edit db: State,
  edit tx: Tx,
  id: Text,
  round_number: Int,
  position: Int,
) {
  (found, seat) = access.game_to_move_in(db, user, id)
  check_in_round(found, round_number)
  var game = found
  game.rounds[round_number - 1].pick(seat.creature, position)
  game.moved_at = tx.now
  referee.play_on(edit db, edit tx, id, game)
}

fn check_in_round(game: Game, round_number: Int) {
  if round_number != game.rounds.size {
    fail calls.invalid(
      "That move was for round {round_number}, but this is round {game.rounds.size}."
    )
  }
}

// Arranging the seats before a game starts.
import calls
import calls { Seen }
import server/backend { User }
import ../share/creatures { Creature }
import ./access
import ./game { Game }
import ./players
import ./players { Player }
import ./soundness
import ./state { State }

export mutation choose_creature(user: User, edit db: State, id: Text, creature: Creature) {
  var game = access.lobby(db, user, id)
  if game.seats.any(seat => seat.creature == creature and seat.user_id != user.id) {
    fail calls.invalid("Someone else has just taken the {creature.name}.")
  }

  spec others = game.seats.filter(it => it.user_id != user.id)
  for edit seat in game.seats {
    invariant game.seats.filter(it => it.user_id != user.id) == others

    if seat.user_id == user.id { seat.creature = creature }
  }

  db.games.put(id, game)
}

export mutation add_computer(user: User, edit db: State, id: Text) {
  var game = access.hosted_lobby(db, user, id)
  game.add_seat(none)
  db.games.put(id, game)
}

// Creatures change hands, so this checks that the seat still has the `Who` that the host saw.
export mutation remove(user: User, edit db: State, id: Text, seen: Seen<Player>) {
  // Only the player whom the call names loses their seat, and nobody else is barred.
  claim if succeeds and old db.games.row(id) is some(was) {
    db.games.row(id) is some(now)
      and (any i, seat in was.seats {
        players.who_has(was, seat) == seen.value.who
          and now.seats == was.seats[..i] + was.seats[i + 1..]
          and now.removed_ids.all(it => was.removed_ids.has(it) or seat.user_id == it)
      })
  }

  var game = access.hosted_lobby(db, user, id)
  position = game.seats.find_where(seat => seat.creature == seen.value.creature)
    else fail calls.invalid("That player has left, or changed creatures.")
  seen.check_unchanged(players.in_seat(db, game, game.seats[position]))
  removed = game.seats[position]
  give_up_seat(edit game, position)
  if removed.user_id is some(removed_id) { game.removed_ids.push(removed_id) }
  db.games.put(id, game)
}

// The only way that a seat goes, whether its player leaves or the host removes them. Their creature
// is then free for anyone, but their `Who` never is: the arrivals are saved first, or everyone who
// came later would move up a place.
pub fn give_up_seat(edit game: Game, position: Size) {
  require position < game.seats.size

  // This only helps to prove `State.rules` of its callers.
  claim if soundness.is_sound(old game) and not (old game).has_started() {
    soundness.is_sound(game)
  }

  access.check_may_give_up(game, game.seats[position])
  game.saved_arrivals = game.arrivals()
  _ = game.seats.remove(position)
}

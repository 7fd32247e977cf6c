// Arranging the seats before a game starts.
import calls
import calls { Seen }
import server/backend { User }
import ../share/creatures { Creature }
import ./access
import ./players
import ./players { Player }
import ./state { State }

export mutation choose_creature(user: User, edit db: State, id: Text, creature: Creature) {
  var game = access.lobby(db, user, id)
  if game.seats.any(seat => seat.creature == creature and seat.user_id != user.id) {
    fail calls.invalid("Someone else has just taken the {creature.name}.")
  }

  spec others = game.seats.filter(it => it.user_id != user.id)
  for edit seat in game.seats {
    invariant game.seats.filter(it => it.user_id != user.id) == others

    if seat.user_id == user.id { seat.creature = creature }
  }

  db.games.put(id, game)
}

export mutation add_computer(user: User, edit db: State, id: Text) {
  var game = access.hosted_lobby(db, user, id)
  game.add_seat(none)
  db.games.put(id, game)
}

// Creatures change hands, so this checks that it's still the player whom the host saw.
export mutation remove(user: User, edit db: State, id: Text, seen: Seen<Player>) {
  claim if (old db).is_valid() { db.is_valid() }

  // Only the player whom the call names loses their seat, and nobody else is barred.
  claim if succeeds and old db.games.row(id) is some(was) {
    db.games.row(id) is some(now)
      and (any i, seat in was.seats {
        players.who_has(was, seat) == seen.value.who
          and now.seats == was.seats[..i] + was.seats[i + 1..]
          and now.removed_ids.all(it => was.removed_ids.has(it) or seat.user_id == it)
      })
  }

  var game = access.hosted_lobby(db, user, id)
  position = game.seats.find_where(seat => seat.creature == seen.value.creature)
    else fail calls.invalid("That player has left, or changed creatures.")
  seen.check_unchanged(players.in_seat(db, game, game.seats[position]))
  game.save_arrivals()
  if game.seats.remove(position).user_id is some(removed_id) {
    if removed_id == user.id {
      fail calls.invalid("You're the host. Cancel the game instead.")
    }

    game.removed_ids.push(removed_id)
  }

  db.games.put(id, game)
}

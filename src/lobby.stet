// Gathering the players for a game.
import calls
import server/backend { Tx, User }
import ../share/settings { Settings }
import ./access
import ./game { Game }
import ./luck
import ./players
import ./players { Player }
import ./state { State }

// Returns the new game's id.
export mutation host(user: User, edit db: State, edit tx: Tx, settings: Settings) -> Text {
  access.check_room_for_game(db, user)
  code = unused_code(db, edit tx)
  var game = Game { host_id: user.id, code, settings, moved_at: tx.now }
  game.add_seat(user.id)
  id = tx.new_id()
  db.games.insert(id, game)
  id
}

fn unused_code(db: State, edit tx: Tx) -> Text {
  var rng = luck.fresh(edit tx)
  loop {
    code = luck.join_code(edit rng)
    if db.games.find(it => it.code, code) is none { return code }
  }
}

pub type Invitation = open(Lobby) | already_in(game_id: Text)
pub data Lobby { settings: Settings, players: List<Player> }

export query invitation(user: User, db: State, code: Text) -> Invitation {
  (id, game) = access.game_by_code(db, user, code)
  if game.seat_of(user.id) is not none { return :already_in(id) }
  :open(Lobby { settings: game.settings, players: players.in_game(db, game) })
}

// Returns the game's id. Joining a second time changes nothing.
export mutation join(user: User, edit db: State, code: Text) -> Text {
  (id, found) = access.game_by_code(db, user, code)
  if found.seat_of(user.id) is not none { return id }
  access.check_room_for_game(db, user)
  var game = found
  game.add_seat(user.id)
  db.games.put(id, game)
  id
}

export mutation leave(user: User, edit db: State, id: Text) {
  var game = access.lobby(db, user, id)
  if access.is_host(user, game) {
    fail calls.invalid("You're the host. Cancel the game instead.")
  }

  game.seats.retain(seat => seat.user_id != user.id)
  db.games.put(id, game)
}

export mutation cancel(user: User, edit db: State, id: Text) {
  _ = access.hosted_lobby(db, user, id)
  db.games.remove(id)
}

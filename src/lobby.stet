// Gathering the players for a game.
import calls
import server/backend { Tx, User }
import ../share/settings { Settings }
import ../share/weather { Weather }
import ./access
import ./game { Game, Seat }
import ./luck
import ./players
import ./players { Player }
import ./seating
import ./soundness
import ./state { Games, State }

// Returns the new game's id.
export mutation host(user: User, edit db: State, edit tx: Tx, settings: Settings) -> Text {
  game = new_game(db, edit tx, user, settings)
  id = tx.new_id()
  db.games.insert(id, game)
  id
}

// Hosts a game with the same settings and computer players, which the others are then offered. If
// one of them got there first and has a place for the user, this joins theirs. Returns its id.
export mutation play_again(user: User, edit db: State, edit tx: Tx, id: Text) -> Text {
  (ended, seat) = access.game(db, user, id)
  if not ended.is_over() { fail calls.invalid("That game isn't over yet.") }
  if access.rematch_code(db, user, ended) is some(code) { return take_seat(edit db, user, code) }

  var game = new_game(db, edit tx, user, ended.settings)
  seat_as_before(edit game, ended, seat)
  if access.may_offer_rematch(db, ended) {
    db.games.put(id, Game { ..ended, rematch_code: game.code })
  }

  rematch_id = tx.new_id()
  db.games.insert(rematch_id, game)
  rematch_id
}

// The host of a rematch keeps their creature, and so does each computer player.
fn seat_as_before(edit rematch: Game, ended: Game, host: Seat) {
  proved require rematch.seats.size == 1 and not rematch.has_started()
  claim identical(rematch, Game { ..old rematch, seats: rematch.seats })
  claim rematch.seats
    == [Seat { ..(old rematch).seats[0], creature: host.creature }]
      + ended.seats.filter(it => it.user_id is none)

  // This only helps to prove `State.rules` of `play_again`.
  claim if soundness.is_sound(old rematch)
      and soundness.is_sound(ended)
      and ended.seats.has(host)
      and host.user_id is not none {
    soundness.is_sound(rematch)
  }

  rematch.seats[0].creature = host.creature
  rematch.seats.extend(ended.seats.filter(it => it.user_id is none))
}

fn new_game(db: State, edit tx: Tx, user: User, settings: Settings) -> Game {
  access.check_room_for_game(db, user)
  code = unused_code(db.games, edit tx)
  var game = Game { host_id: user.id, code, settings, moved_at: tx.now }
  game.add_seat(user.id)
  game
}

fn unused_code(games: Games, edit tx: Tx) -> Text {
  var rng = luck.fresh(edit tx)
  loop {
    code = luck.join_code(edit rng)
    if games.find(it => it.code, code) is none { return code }
  }
}

export mutation set_weather(user: User, edit db: State, id: Text, weather: Weather) {
  spec was = old db.games.row(id)
  claim succeeds
    == (was is some(lobby)
      and lobby.host_id == user.id
      and access.is_in(lobby, user)
      and lobby.rounds.is_empty())

  // Nothing else changes with it.
  claim if succeeds and was is some(lobby) {
    identical(
      db.games.row(id),
      some(Game { ..lobby, settings: Settings { ..lobby.settings, weather } }),
    )
  }

  claim db.games.differs_only_at(old db.games, id)
  claim identical(db.seals, old db.seals) and identical(db.names, old db.names)

  var game = access.hosted_lobby(db, user, id)
  game.settings.weather = weather
  db.games.put(id, game)
}

pub type GameInvitation = open(Lobby) | already_in(game_id: Text)
pub data Lobby { settings: Settings, players: List<Player> }

export query invitation(user: User, db: State, code: Text) -> GameInvitation {
  (id, game) = access.game_by_code(db, user, code)
  if game.seat_of(user.id) is not none { return :already_in(id) }
  :open(Lobby { settings: game.settings, players: players.in_game(db, game) })
}

// Returns the game's id. Joining a second time changes nothing.
export mutation join(user: User, edit db: State, code: Text) -> Text {
  take_seat(edit db, user, code)
}

fn take_seat(edit db: State, user: User, code: Str) -> Text {
  // This only helps to prove `State.rules` of `play_again`.
  claim state.stays_valid(old db, db)

  (id, found) = access.game_by_code(db, user, code)
  if found.seat_of(user.id) is not none { return id }
  access.check_room_for_game(db, user)
  var game = found
  game.add_seat(user.id)
  db.games.put(id, game)
  id
}

export mutation leave(user: User, edit db: State, id: Text) {
  var game = access.lobby(db, user, id)
  seating.give_up_seat(edit game, access.own_position(user, game))
  db.games.put(id, game)
}

export mutation cancel(user: User, edit db: State, id: Text) {
  _ = access.hosted_lobby(db, user, id)
  db.games.remove(id)
}

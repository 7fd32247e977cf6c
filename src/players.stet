// What's shown of the players in a game. Their account ids stay on the server.
import ../share/creatures { Creature }
import ./account
import ./game { Game, Seat }
import ./state { State }

pub data Player {
  key creature: Creature,
  name: Text,
  is_computer: Bool,
  is_host: Bool,
  is_away: Bool = false,
}

pub fn in_seat(db: State, game: Game, seat: Seat) -> Player {
  Player {
    creature: seat.creature,
    name: if seat.user_id is some(id) { account.name_of(db, id) } else { seat.creature.nickname },
    is_computer: seat.user_id is none,
    is_host: seat.user_id == game.host_id,
    is_away: seat.is_away,
  }
}

pub fn in_game(db: State, game: Game) -> List<Player> {
  game.seats.map(seat => in_seat(db, game, seat))
}

pub fn names(db: State, game: Game) -> List<Text> { in_game(db, game).map(player => player.name) }

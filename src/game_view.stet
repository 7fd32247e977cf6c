// A game as one of its players sees it.
import server/backend { User }
import ../share/creatures { Creature }
import ../share/settings { Settings }
import ./access
import ./players
import ./players { Player }
import ./state { State }

pub data GameView {
  id: Text,
  code: Text,
  settings: Settings,
  players: List<Player>,
  me: Creature,
  is_host: Bool,
}

export query show(user: User, db: State, id: Text) -> GameView {
  (game, seat) = access.game(db, user, id)
  GameView {
    id,
    code: game.code,
    settings: game.settings,
    players: players.in_game(db, game),
    me: seat.creature,
    is_host: access.is_host(user, game),
  }
}

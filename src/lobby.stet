// Gathering the players for a game.
import server/backend { Tx, User }
import ../share/settings { Settings }
import ./game { Game, Seat }
import ./state { State }

// Returns the new game's id.
export mutation host(user: User, edit db: State, edit tx: Tx, settings: Settings) -> Text {
  id = tx.new_id()
  seat = Seat { user_id: user.id, creature: :jellyfish }
  db.games.insert(id, Game { host_id: user.id, settings, seats: [seat], moved_at: tx.now })
  id
}

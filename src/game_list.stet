// The list of a player's games.
import server/backend { User }
import ./access
import ./account
import ./state { State }

pub data ListedGame { key id: Text, host_name: Text, round_count: Int, moved_at: Moment }

// Gives the newest first.
export query unfinished(user: User, db: State) -> List<ListedGame> {
  access.unfinished_games(db, user).reversed().map(((id, game)) => ListedGame {
    id,
    host_name: account.name_of(db, game.host_id),
    round_count: game.settings.round_count,
    moved_at: game.moved_at,
  })
}

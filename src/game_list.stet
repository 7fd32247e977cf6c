// The lists of a player's games.
import server/backend { User }
import ../share/as_told
import ./access
import ./game { Game }
import ./players
import ./players { Player }
import ./referee
import ./state { State }

pub type Progress =
  | gathering
  | playing(round_number: Int, is_my_move: Bool)
  | finished(place: Int, eaten: Int)

pub data ListedGame {
  key id: Text,
  players: List<Player>,
  round_count: Int,
  progress: Progress,
  moved_at: Moment,
}

// `older` is what to pass as `before` for the next page, if there is one.
pub data History { played: Int, won: Int, games: List<ListedGame>, older: Text? }

const page_size = 10

// Gives those that are waiting for the user first, and otherwise the newest.
export query unfinished(user: User, db: State) -> List<ListedGame> {
  claim if succeeds {
    every item in result {
      db.games.row(item.id) is some(saved) and access.is_in(saved, user)
    }
  }

  newest_first = access.unfinished_games(db, user).reversed()
  my_moves_first(newest_first.map(((id, game)) => listed(db, user, id, game)))
}

fn my_moves_first(games: [ListedGame]) -> List<ListedGame> {
  games.sorted_by(game => game.progress is not :playing(_, true))
}

// Gives the newest first.
export query history(user: User, db: State, before: Text?) -> History {
  claim if succeeds {
    every item in result.games {
      db.games.row(item.id) is some(saved) and access.is_in(saved, user)
    }
  }

  (played, won) = access.record(db, user)
  page = access.finished_games(db, user, before else "", page_size)
  History {
    played,
    won,
    games: page.items.map(((id, game)) => listed(db, user, id, game)),
    older: page.next,
  }
}

fn listed(db: State, user: User, id: Text, game: Game) -> ListedGame {
  ListedGame {
    id,
    players: players.in_game(db, game),
    round_count: game.settings.round_count,
    progress: progress(db, user, id, game),
    moved_at: game.moved_at,
  }
}

fn progress(db: State, user: User, id: Str, game: Game) -> Progress {
  claim (result is :finished(_, _)) == game.is_played_out()
  claim if result is :finished(place, eaten) and game.seat_of(user.id) is some(seat) {
    eaten == as_told.total(game.rounds, seat.creature)
      and (place == 1) == game.is_won_by(seat.creature)
  }

  if not game.has_started() { return :gathering }
  me = game.seat_of(user.id)?.creature else panic("only the user's own games are listed")
  if not game.is_over() {
    return :playing(game.rounds.size, referee.awaited(db, id, game).has(me))
  }

  mine =
    game.standings().first_where(it => it.creature == me) else panic("each seat has a standing")
  :finished(mine.place, mine.total)
}

// A list of games, each of which says how it stands.
import widgets/relative_time { RelativeTime }
import ../../src/game_list { ListedGame }
import ./creature_art { Portrait }
import ./words

pub view GameRows(games: List<ListedGame>) {
  <ul class="games">
    for game in games {
      <li>
        <a class="card" href="/games/{game.id}">
          <div class="about">
            <strong>{words.game_title(game.players)}</strong>
            <small class="muted">
              "{game.players.map(player => player.name).join(", ")} · "
              <RelativeTime at={game.moved_at} is_past={true}/>
            </small>
          </div>
          <div class="crowd">
            for player in game.players { <Portrait creature={player.creature}/> }
          </div>
          <ProgressBadge game={game}/>
        </a>
      </li>
    }
  </ul>
}

view ProgressBadge(game: ListedGame) {
  match game.progress {
    :gathering => <span class="badge">"Gathering"</span>
    :playing(_, true) => <span class="badge primary">"Your move"</span>
    :playing(number, false) => <span class="badge">"Round {number} of {game.round_count}"</span>
    :finished(1, eaten) => <span class="badge success">"Won with {eaten}"</span>
    :finished(place, eaten) => <span class="badge">"{ordinal(place)} with {eaten}"</span>
  }
}

// There are at most eight places.
table ordinal(place: Int) -> Text {
  1    => "1st"
  2    => "2nd"
  3    => "3rd"
  else => "{place}th"
}

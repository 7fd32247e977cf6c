// A game that has started.
import ../../share/scores
import ../../src/game_view { GameView }
import ./result_view { ResultView }
import ./round_view { RoundView }
import ./standings_view { StandingsView }
import ./words

pub view PlayView(game: GameView) {
  live title = words.game_title(game.players)
  live standings = scores.standings(game.players.map(player => player.creature), game.rounds)

  <title>
    {if game.awaited.has(game.me) { "Your move · {@title}" } else { @title }}
  </title>
  if game.is_over {
    <ResultView game={game} standings={@standings}/>
  } else {
    <h1 class="sr-only">{@title}</h1>
  }
  <div class="with-sidebar">
    <RoundView game={game}/>
    <aside class="stack"><StandingsView game={game} standings={@standings}/></aside>
  </div>
}

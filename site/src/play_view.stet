// A game that has started.
import ../../src/game_view { GameView }
import ./choosing_view { ChoosingView }
import ./posted_order { PostedOrder }
import ./words

pub view PlayView(game: GameView) {
  live shown = game.rounds.size
  live round = game.rounds[@shown - 1]
  live title = words.game_title(game.players)

  <title>
    {if game.awaited.has(game.me) { "Your move · {@title}" } else { @title }}
  </title>
  <div class="with-sidebar">
    <div class="round">
      <h1>"Round {@shown} of {game.settings.round_count}"</h1>
      <PostedOrder game={game} round={@round}/>
      if @round.is_sealed() {
        <ChoosingView key={@shown} game={game} round={@round} number={@shown}/>
      }
    </div>
  </div>
}

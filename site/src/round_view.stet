// One round of a game, with tabs to look back at the others.
import icons { Icon }
import widgets/tabs
import ../../src/game_view { GameView }
import ./choosing_view { ChoosingView }
import ./feeding_view { FeedingView }
import ./posted_order { PostedOrder }

pub view RoundView(game: GameView) {
  // A round that ends stays on the screen until the player moves on, so they can see how it went.
  var shown = first_shown(game)
  live latest = game.rounds.size
  live round = game.rounds[@shown - 1]

  <div class="round">
    <header>
      <h2>"Round {@shown} of {game.settings.round_count}"</h2>
      <tabs.Tabs
        id="rounds"
        aria-label="Rounds"
        items={List.filled_by(@latest, i => i + 1)}
        selected={@shown}
        on.select={@shown = value}
      >
        view label(number) { "{number}" }
      </tabs.Tabs>
    </header>
    <tabs.Panel id="rounds" class="round">
      <PostedOrder game={game} round={@round}/>
      if @round.is_sealed() {
        <ChoosingView key={@shown} game={game} round={@round} number={@shown}/>
      } else {
        <FeedingView key={@shown} game={game} feeding={@round.feeding()} number={@shown}>
          if @shown < @latest {
            <button class="primary" on.click={@shown = @latest}>
              "On to round {@latest}"
              <Icon name={icons.arrow_right}/>
            </button>
          } else {
            <button class="primary" on.click={Window.scroll_to("result")}>"See who won"</button>
          }
        </FeedingView>
      }
    </tabs.Panel>
  </div>
}

// Someone who comes back between rounds may not have seen how the last one ended.
fn first_shown(game: GameView) -> Int {
  is_between_rounds = game.rounds.last()?.is_sealed() == true and game.my_depth is none
  if is_between_rounds { max(game.rounds.size - 1, 1) } else { game.rounds.size }
}

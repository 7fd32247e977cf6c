// A game that has started. It has a tab for each round, and one for the result.
import icons { Icon }
import widgets/tabs
import ../../share/scores
import ../../src/game_view { GameView }
import ./absence_views { AwayNotice, StepAway, am_away }
import ./choosing_view { ChoosingView }
import ./feeding_view { FeedingView }
import ./forecast_view { ForecastView, SnowBadge, SteadyForecast }
import ./posted_order { PostedOrder }
import ./result_view { ResultView }
import ./standings_view { StandingsView }
import ./words

type Stage = round(number: Int) | result

pub view PlayView(game: GameView) {
  // A round that ends stays on the screen until the player moves on, so they can see how it went.
  var shown = first_shown(game)
  live title = words.game_title(game.players)
  live standings = scores.standings(game.players.map(player => player.creature), game.rounds)

  <title>
    {if game.awaited.has(game.me) { "Your move · {@title}" } else { @title }}
  </title>
  <div class="with-sidebar">
    <div class="stage">
      <StageTabs game={game} shown={edit @shown}/>
      if game.settings.weather.steady is some(snow) {
        <SteadyForecast snow={snow}/>
      } else {
        <ForecastView
          forecast={game.forecast}
          current={if @shown is :round(number) { some(number) } else { none }}
        />
      }
      if am_away(game) and not game.is_over { <AwayNotice game={game}/> }
      <tabs.Panel id="stages" class="stage">
        match @shown {
          :round(number) => <RoundView
            key={number}
            game={game}
            number={number}
            on.next={
              @shown = latest(game)
              Window.scroll_into_view("stage-tabs")
            }
          />
          :result => <ResultView game={game} standings={@standings}/>
        }
      </tabs.Panel>
    </div>
    <aside class="stack">
      <StandingsView game={game} standings={@standings}/>
      if not am_away(game) and not game.is_over { <StepAway game={game}/> }
    </aside>
  </div>
}

view StageTabs(game: GameView, edit shown: Stage) {
  live all = stages(game.settings.round_count)
  live reached = @all.find(latest(game)) else 0

  <header id="stage-tabs">
    <div class="row">
      <h1>
        if @shown is :round(number) {
          "Round {number} of {game.settings.round_count}"
        } else {
          {words.game_title(game.players)}
        }
      </h1>
      if @shown is :round(number) { <SnowBadge snow={game.forecast[number - 1]}/> }
    </div>
    <tabs.Tabs
      id="stages"
      aria-label="Rounds"
      items={@all}
      disabled={List.filled_by(@all.size, i => i).filter(i => i > @reached)}
      selected={@shown}
      on.select={@shown = value}
    >
      view label(stage) {
        if stage is :round(number) { "{number}" } else { "Result" }
      }
    </tabs.Tabs>
  </header>
}

view RoundView(game: GameView, number: Int, on.next) {
  live round = game.rounds[number - 1]

  <PostedOrder game={game} round={@round}/>
  if @round.is_sealed() {
    <ChoosingView game={game} round={@round} number={number}/>
  } else {
    <FeedingView game={game} feeding={@round.feeding()} number={number}>
      <button class="primary" on.click={on.next()}>
        if game.is_over { "See who won" } else { "On to round {game.rounds.size}" }
        <Icon name={icons.arrow_right}/>
      </button>
    </FeedingView>
  }
}

fn stages(round_count: Size) -> List<Stage> {
  var all = List.filled_by(round_count, i => Stage.round(i + 1))
  all.push(:result)
  all
}

fn latest(game: GameView) -> Stage {
  if game.is_over { :result } else { :round(game.rounds.size) }
}

// Someone who comes back between rounds may not have seen how the last one ended.
fn first_shown(game: GameView) -> Stage {
  is_between_rounds = game.rounds.last()?.is_sealed() == true and game.my_depth is none
  if is_between_rounds { :round(max(game.rounds.size - 1, 1)) } else { latest(game) }
}

// Stepping away from a game, coming back, and going on without someone who is late.
import icons { Icon }
import widgets/dialog
import ../../src/absence
import ../../src/game_view { GameView }
import ./roster
import ./words

pub fn am_away(game: GameView) -> Bool { roster.find(game.players, game.me)?.is_away == true }

pub view AwayNotice(game: GameView) {
  <div id="away-notice" class="alert row" role="status">
    <span>"The computer is playing for you."</span>
    <button class="primary end" on.click={await Server.absence.come_back(game.id)}>
      "Take over again"
    </button>
  </div>
}

pub view StepAway(game: GameView) {
  fn step_away() {
    is_last = game.players.count(player => not player.is_computer and not player.is_away) == 1
    detail = "Nobody else is here, so the computer will play all the rounds that are left."
    if is_last
        and not await dialog.confirm(
          "End the game?",
          detail,
          accept: "End it",
          is_destructive: true,
        ) {
      return
    }

    await Server.absence.step_away(game.id, is_last)
    Window.scroll_into_view("away-notice")
  }

  <div class="card stack">
    <p class="muted">
      "If a move takes more than {game.settings.patience.label}, the others can have the computer stand in."
    </p>
    <button on.click={await step_away()}><Icon name={icons.bot}/>"Let it play for me"</button>
  </div>
}

pub view HurryButton(game: GameView) {
  if game.may_hurry {
    <button on.click={await hurry_if_confirmed(copy game)}>"Go on without them"</button>
  }
}

// The game may move on under the question, so this keeps it as it was when the button was pressed.
fn hurry_if_confirmed(take shown: GameView) {
  if await dialog.confirm(
    "Go on without {words.names(shown.players, shown.awaited)}?",
    "The computer will play for them until they come back, and its moves can't be undone.",
    accept: "Go on",
    decline: "Keep waiting",
    is_destructive: true,
  ) {
    await Server.absence.hurry(shown.id, shown.rounds.size, shown.awaited)
  }
}

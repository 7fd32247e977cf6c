// One game, from its lobby to its result.
import tab
import ../../src/game_view
import ./layout { PlayerLayout }
import ./lobby_view { LobbyView }
import ./play_view { PlayView }

view GameScreen(id: Text) at "/games/{id}" in PlayerLayout {
  live game = await Server.game_view.show(id)

  // Following changes rests in a hidden tab, which is where "Your move" in the title matters.
  task keep_title_fresh {
    run while not tab.visible and not @game.is_over

    loop {
      await sleep(15s)
      Server.refresh()
    }
  }

  // The line that brings changes can die with no sign, as when the device sleeps, and that would
  // hold up "Go on without them" for half a minute.
  task keep_screen_fresh {
    run while tab.visible and tab.online and not @game.is_over

    loop {
      await sleep(3s)
      Server.refresh()
    }
  }

  if @game.rounds.is_empty() { <LobbyView game={@game}/> } else { <PlayView game={@game}/> }
}

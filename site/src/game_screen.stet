// One game, from its lobby to its result.
import tab
import ../../src/game_view
import ./layout { PlayerLayout }
import ./lobby_view { LobbyView }
import ./play_view { PlayView }

view GameScreen(id: Text) at "/games/{id}" in PlayerLayout {
  live game = await Server.game_view.show(id)

  // Following changes isn't enough. It rests in a hidden tab, which is where "Your move" in the
  // title matters. In a tab that's showing, its line can die with no sign, as when the device
  // sleeps, and that would hold up "Go on without them" for half a minute.
  task keep_fresh {
    run while not @game.is_over and (tab.online or not tab.visible)
    restart on tab.visible

    loop {
      await sleep(if tab.visible { 3s } else { 15s })
      Server.refresh()
    }
  }

  if @game.rounds.is_empty() { <LobbyView game={@game}/> } else { <PlayView game={@game}/> }
}

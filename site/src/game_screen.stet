// One game, from its lobby to its result.
import ../../src/game_view
import ./layout { PlayerLayout }
import ./lobby_view { LobbyView }

view GameScreen(id: Text) at "/games/{id}" in PlayerLayout {
  live game = await Server.game_view.show(id)

  <LobbyView game={@game}/>
}

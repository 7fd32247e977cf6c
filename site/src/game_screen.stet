// One game, from its lobby to its result.
import ../../src/game_view
import ./layout { PlayerLayout }
import ./lobby_view { LobbyView }
import ./play_view { PlayView }

view GameScreen(id: Text) at "/games/{id}" in PlayerLayout {
  live game = await Server.game_view.show(id)

  if @game.rounds.is_empty() { <LobbyView game={@game}/> } else { <PlayView game={@game}/> }
}

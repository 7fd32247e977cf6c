// Steps that many scenes take.
import server/scenarios { TestClient }
import ../share/settings { RoundCount, Settings }
import ./game_view { GameView }
import ./lobby

pub fn view_of(player: TestClient, id: Str) -> GameView { player.send(Server.game_view.show(id)) }

// Returns the id of a game that the guests have joined.
pub fn hosted_by(host: TestClient, guests: [TestClient] = [], round_count: RoundCount = 2) -> Text {
  id = host.send(Server.lobby.host(Settings { round_count }))
  for guest in guests { _ = guest.send(Server.lobby.join(view_of(host, id).code)) }
  id
}

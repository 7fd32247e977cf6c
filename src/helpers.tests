// Steps that many scenes take.
import calls { Seen }
import test_tabs { BrowserTab, css }
import server/scenarios { TestClient, kill, start, wait }
import ../share/depths { Depth }
import ../share/settings { RoundCount, Settings }
import ../share/weather { Weather }
import ./absence
import ./game_view { GameView }
import ./lobby
import ./moves
import ./players { Who }
import ./seating

pub fn restart(stopped_for: Duration = 0s) {
  kill()
  if stopped_for > 0s { wait(stopped_for) }
  start([])
}

pub fn view_of(player: TestClient, id: Str) -> GameView { player.send(Server.game_view.show(id)) }

pub fn is_seated(player: TestClient, id: Str) -> Bool {
  player.post_call(Server.game_view.show(id)).status() == 200
}

// The names of those whom the computer is standing in for.
pub fn away(game: GameView) -> List<Text> {
  game.players.filter(it => it.is_away).map(it => it.name)
}

// Returns the id of a game that the guests have joined.
pub fn hosted_by(
  host: TestClient,
  guests: [TestClient] = [],
  round_count: RoundCount = 2,
  weather: Weather = :light,
) -> Text {
  id = host.send(Server.lobby.host(Settings { round_count, weather }))
  for guest in guests { _ = guest.send(Server.lobby.join(view_of(host, id).code)) }
  id
}

// Removes whoever is in this seat, counting from 0, on a screen that's up to date.
pub fn remove_player(host: TestClient, id: Str, seat: Int) {
  host.send(Server.seating.remove(id, Seen.of(view_of(host, id).players[seat])))
}

// What Start sends from a screen that shows this game.
pub fn who_is_shown(game: GameView) -> Seen<List<Who>> { Seen.of(game.players.map(it => it.who)) }

// Presses Start on a screen that's up to date.
pub fn start_game(player: TestClient, id: Str) {
  player.send(Server.moves.start(id, who_is_shown(view_of(player, id))))
}

// Starts a game that the first of the players hosts, and returns its id.
pub fn started_by(
  players: [TestClient],
  round_count: RoundCount = 2,
  weather: Weather = :light,
) -> Text {
  id = hosted_by(players[0], players[1..], round_count, weather)
  start_game(players[0], id)
  id
}

// Starts a game in which the host is the only person, and returns its id.
pub fn started_with_computers(host: TestClient, count: Size, round_count: RoundCount) -> Text {
  id = hosted_by(host, round_count: round_count)
  for _ in 0..count { host.send(Server.seating.add_computer(id)) }
  start_game(host, id)
  id
}

// The player whose turn it is to eat, if anyone's.
pub fn picker(players: [TestClient], id: Str) -> TestClient? {
  creature = try view_of(players[0], id).rounds.last()?.picker()
  copy players.first_where(player => view_of(player, id).me == creature)
}

// Each player seals their depth, and then takes the leftmost piece.
pub fn play_round(players: [TestClient], id: Str, depths: [Depth]) {
  number = view_of(players[0], id).rounds.size
  for i, player in players { player.send(Server.moves.seal(id, number, depths[i])) }
  while picker(players, id) is some(eater) { eater.send(Server.moves.eat(id, number, 0)) }
}

// Everyone steps away, so the computer plays what's left.
pub fn finish(players: [TestClient], id: Str) {
  for player in players { player.send(Server.absence.step_away(id, true)) }
}

// ## Through the page

pub const hurry_button = "Go on without them"

// The question that's open, if there is one.
pub fn asked(tab: BrowserTab) -> List<Text> { tab.texts(css("dialog h2")) }

// Presses a button, and then whatever is at the same spot 0.6 seconds later.
pub fn press_twice(tab: BrowserTab, button: Str) {
  tab.hover(button)
  for _ in 0..2 {
    tab.pointer_down()
    tab.pointer_up()
    wait(600ms)
  }
}

// Presses a button, and has others act while that is on its way. Returns the game as it was just
// before the press arrived, and just after.
pub fn press_late(
  player: TestClient,
  tab: BrowserTab,
  id: Str,
  button: Str,
  meanwhile: fn(),
) -> (GameView, GameView) {
  tab.set_network(:late_request(1s))
  tab.click(button)
  meanwhile()
  before = view_of(player, id)
  wait(5s)
  (before, view_of(player, id))
}

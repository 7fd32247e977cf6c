// Some buttons decide something about other people, and can't be undone. These scenes press each of
// them, and have the others act while the press is on its way. Add any new one here.
import test_tabs { BrowserTab, css }
import server/scenarios { TestClient, wait }
import ./absence
import ./account { joined, joined_as }
import ./game_view { GameView }
import ./helpers { away, hosted_by, is_seated, started_by, view_of }
import ./lobby
import ./main { play }
import ./moves
import ./seating

with scenarios, test_tabs

// Ann presses the button. Each scene tries every pair of these acts, by any of the other three.
type InLobby = leave | join | change_creature
type InGame = seal | step_away | come_back

fn four_players() -> List<TestClient> { ["ann", "bo", "cy", "di"].map(name => joined(name)) }

// The lobby's scenes go by people's accounts, so it's the same to them if everyone is called bo.
fn four_in_lobby(are_namesakes: Bool) -> List<TestClient> {
  ["ann", "bo", "cy", "di"].map(it => joined_as(if are_namesakes { "bo" } else { it }, it))
}

// Returns the game as it was just before the press arrived, and just after.
fn press(
  ann: TestClient,
  tab: BrowserTab,
  id: Str,
  button: Str,
  meanwhile: fn(),
) -> (GameView, GameView) {
  tab.set_network(:late_request(1s))
  tab.click(button)
  meanwhile()
  before = view_of(ann, id)
  wait(5s)
  (before, view_of(ann, id))
}

fn act_in_lobby(player: TestClient, game: GameView, act: InLobby) {
  match act {
    :leave => _ = player.post_call(Server.lobby.leave(game.id))
    :join => _ = player.post_call(Server.lobby.join(game.code))
    :change_creature => _ = player.post_call(Server.seating.choose_creature(game.id, :snail))
  }
}

test "a game only starts with the very people whom its host was shown" {
  acts = [(each(1..=3), InLobby.all[each(0..3)]), (each(1..=3), InLobby.all[each(0..3)])]
  are_namesakes = each(false, true)
  play(() => {
    everyone = four_in_lobby(are_namesakes)
    id = hosted_by(everyone[0], everyone[1..3])
    (tab, lobby) = (everyone[0].open_tab("/games/{id}"), view_of(everyone[0], id))
    var seated: List<Int> = [0, 1, 2]
    (_, after) = press(everyone[0], tab, id, "Start the game", () => {
      for (who, act) in acts {
        act_in_lobby(everyone[who], lobby, act)
        if act is :leave { seated.retain(it => it != who) }
        if act is :join and not seated.has(who) { seated.push(who) }
      }
    })

    expect after.rounds.size == if seated == [0, 1, 2] { 1 } else { 0 }
    expect tab.screen().contains("Someone has just joined or left.") == after.rounds.is_empty()
  })
}

test "the host only removes the very person whom they were asked about" {
  acts = [(each(1..=3), InLobby.all[each(0..3)]), (each(1..=3), InLobby.all[each(0..3)])]
  are_namesakes = each(false, true)
  play(() => {
    everyone = four_in_lobby(are_namesakes)
    id = hosted_by(everyone[0], everyone[1..3])
    (tab, lobby) = (everyone[0].open_tab("/games/{id}"), view_of(everyone[0], id))
    tab.click(css(".seats .creature-anglerfish button"))
    var expected = List<Bool>(), is_removed = false
    (before, after) = press(everyone[0], tab, id, "Remove", () => {
      for (who, act) in acts { act_in_lobby(everyone[who], lobby, act) }
      expected = everyone.map(it => is_seated(it, id))
      is_removed = expected[1] and view_of(everyone[1], id).me == :anglerfish
    })

    if is_removed { expected[1] = false }
    expect everyone.map(it => is_seated(it, id)) == expected
    expect after.players == before.players.filter(it => it != lobby.players[1])
    is_barred = everyone.map(it => it.post_call(Server.lobby.join(lobby.code)).status() != 200)
    expect is_barred == [false, is_removed, false, false]
  })
}

test "going on without someone only sends away those who were named" {
  acts = [(each(1..=3), InGame.all[each(0..3)]), (each(1..=3), InGame.all[each(0..3)])]
  play(() => {
    everyone = four_players()
    id = started_by(everyone)
    everyone[0].send(Server.moves.seal(id, 1, :sunlight))
    everyone[3].send(Server.absence.step_away(id, false))
    wait(2m)
    tab = everyone[0].open_tab("/games/{id}")
    expect tab.is_visible("Waiting for bo and cy")
    tab.click("Go on without them")
    (before, after) = press(everyone[0], tab, id, "Go on", () => {
      for (who, act) in acts {
        _ = everyone[who].post_call(match act {
          :seal => Server.moves.seal(id, 1, :abyss)
          :step_away => Server.absence.step_away(id, false)
          :come_back => Server.absence.come_back(id)
        })
      }
    })

    late = before.players.filter(it => before.awaited.has(it.creature)).map(it => it.name)
    is_just_back = acts[0].1 is :step_away and acts[1] == (acts[0].0, :come_back)
    if late.all(name => name == "bo" or name == "cy") and not is_just_back {
      expect away(after) == (away(before) + late).sorted()
    } else {
      expect after == before
    }
  })
}

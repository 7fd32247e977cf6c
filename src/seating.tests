import tasks
import test_tabs { css }
import server/scenarios { TestClient, becomes_true }
import ./account { joined, joined_as }
import ./game_view { GameView }
import ./helpers { asked, hosted_by, is_seated, press_late, remove_player, view_of }
import ./lobby
import ./main { play }

with scenarios

fn names_in(player: TestClient, id: Str) -> List<Text> {
  view_of(player, id).players.map(it => it.name)
}

test "when two players reach for one creature, only one gets it" {
  play(() => {
    both = [joined("ann"), joined("bo")]
    id = hosted_by(both[0], both[1..])
    replies = tasks.map_index(2, i => both[i].post_call(Server.seating.choose_creature(id, :eel)))
    expect replies.count(reply => reply.contains("Someone else has just taken the eel.")) == 1
    expect both.count(player => view_of(player, id).me == :eel) == 1
  })
}

test "only the host adds computer players and removes anyone" {
  play(() => {
    (ann, bo) = (joined("ann"), joined("bo"))
    id = hosted_by(ann, [copy bo])
    expect bo.send(Server.seating.add_computer(id)) fails e and e.kind is :forbidden
    ann.send(Server.seating.add_computer(id))
    expect names_in(bo, id) == ["ann", "bo", "Pinch"]

    removing = Server.seating.remove(id, Seen.of(view_of(ann, id).players[2]))
    expect bo.send(removing) fails e and e.kind is :forbidden
    ann.send(removing)
    expect remove_player(ann, id, 0) fails e and e.message.contains("Cancel the game")
    expect names_in(bo, id) == ["ann", "bo"]
  })
}

test "someone who has been removed can't see the game or come back" {
  play(() => {
    (ann, bo) = (joined("ann"), joined("bo"))
    id = hosted_by(ann, [copy bo])
    game = view_of(ann, id)
    ann.send(Server.seating.remove(id, Seen.of(game.players[1])))
    expect view_of(bo, id) fails e and e.kind is :not_found
    expect bo.send(Server.lobby.join(game.code)) fails e and e.message.contains("has removed you")
  })
}

test "a host whose screen is out of date doesn't remove the wrong player" {
  play(() => {
    (ann, bo, cy) = (joined("ann"), joined("bo"), joined("cy"))
    id = hosted_by(ann, [copy bo])
    game = view_of(ann, id)
    bo.send(Server.lobby.leave(id))
    _ = cy.send(Server.lobby.join(game.code))
    expect ann.send(Server.seating.remove(id, Seen.of(game.players[1]))) fails e
      and e.message.contains("changed since you saw it")
    expect names_in(ann, id) == ["ann", "cy"]
  })
}

// ## Through the page

test "the lobby shows the players as they come, change creatures and go" with test_tabs {
  play(() => {
    (ann, bo) = (joined("ann"), joined("bo"))
    id = hosted_by(ann, [copy bo])
    (host, guest) = (ann.open_tab("/games/{id}"), bo.open_tab("/games/{id}"))
    host.click("Add a computer player")
    guest.click("Snail")
    expect becomes_true(5s, () => host.is_disabled("Snail") and host.is_enabled("Anglerfish"))
    expect guest.texts(css(".seats strong")) == ["ann", "bo", "Pinch"]
    expect guest.texts(css(".seats small")) == ["Host", "You", "Computer"]
    expect not guest.is_visible("Add a computer player") and not guest.is_visible("Remove Pinch")

    host.click("Remove bo")
    host.click("Remove")
    expect host.texts(css(".seats strong")) == ["ann", "Pinch"]
    expect becomes_true(5s, () => guest.has_text(css("h1"), "You aren't in that game."))
  })
}

test "someone who finds a game full gets the seat that its host then frees" with test_tabs {
  play(() => {
    ann = joined_as("Ann", "ann")
    id = hosted_by(ann)
    for _ in 0..7 { ann.send(Server.seating.add_computer(id)) }
    (host, cy) = (ann.open_tab("/games/{id}"), joined_as("Cy", "cy"))
    guest = cy.open_tab("/join/{view_of(ann, id).code}")
    expect guest.texts(css(".invitation li"))
      == ["Ann", "Lumen", "Pinch", "Dumbo", "Gulper", "Inky", "Twinkle", "Dawdle"]
    guest.click("Dive in")
    expect guest.is_visible("That game is full. It has room for 8 players.")

    host.click("Remove Pinch")
    expect asked(host) == [] and not names_in(ann, id).has("Pinch")
    guest.click("Dive in")
    expect view_of(cy, id).me == :crab
    expect guest.texts(css(".seats strong"))
      == ["Ann", "Lumen", "Dumbo", "Gulper", "Inky", "Twinkle", "Dawdle", "Cy"]
  })
}

test "a guest leaves, and then the host cancels the game" with test_tabs {
  play(() => {
    (ann, bo) = (joined("ann"), joined("bo"))
    id = hosted_by(ann, [copy bo])
    (host, guest) = (ann.open_tab("/games/{id}"), bo.open_tab("/games/{id}"))
    guest.click("Leave")
    expect guest.address() == "/" and names_in(ann, id) == ["ann"]
    host.click("Cancel game")
    host.click("Cancel it")
    expect host.address() == "/" and host.count(css(".games li")) == 0
  })
}

// ## While the host's press is on its way
// Start and Remove decide about other people, and can't be undone. Ann presses one, and each test
// tries every pair of these acts, by any of the other three.

type Act = leave | join | change_creature

fn any_two_acts() -> [(Int, Act); 2] {
  [(each(1..=3), Act.all[each(0..3)]), (each(1..=3), Act.all[each(0..3)])]
}

// These scenes go by people's accounts, so it's the same to them if everyone is called bo.
fn four_in_lobby(are_namesakes: Bool) -> List<TestClient> {
  ["ann", "bo", "cy", "di"].map(it => joined_as(if are_namesakes { "bo" } else { it }, it))
}

fn act_in_lobby(player: TestClient, game: GameView, act: Act) {
  match act {
    :leave => _ = player.post_call(Server.lobby.leave(game.id))
    :join => _ = player.post_call(Server.lobby.join(game.code))
    :change_creature => _ = player.post_call(Server.seating.choose_creature(game.id, :snail))
  }
}

test "a game only starts with the very people whom its host was shown" with test_tabs {
  acts = any_two_acts()
  are_namesakes = each(false, true)
  play(() => {
    everyone = four_in_lobby(are_namesakes)
    id = hosted_by(everyone[0], everyone[1..3])
    (tab, lobby) = (everyone[0].open_tab("/games/{id}"), view_of(everyone[0], id))
    var seated: List<Int> = [0, 1, 2]
    (_, after) = press_late(everyone[0], tab, id, "Start the game", () => {
      for (who, act) in acts {
        act_in_lobby(everyone[who], lobby, act)
        if act is :leave { seated.retain(it => it != who) }
        if act is :join and not seated.has(who) { seated.push(who) }
      }
    })

    expect after.rounds.size == if seated == [0, 1, 2] { 1 } else { 0 }
    expect tab.screen().contains("Someone has just joined or left.") == after.rounds.is_empty()
  })
}

test "the host only removes the very person whom they were asked about" with test_tabs {
  acts = any_two_acts()
  are_namesakes = each(false, true)
  play(() => {
    everyone = four_in_lobby(are_namesakes)
    id = hosted_by(everyone[0], everyone[1..3])
    (tab, lobby) = (everyone[0].open_tab("/games/{id}"), view_of(everyone[0], id))
    tab.click(css(".seats .creature-anglerfish button"))
    var expected = List<Bool>(), is_removed = false
    (before, after) = press_late(everyone[0], tab, id, "Remove", () => {
      for (who, act) in acts { act_in_lobby(everyone[who], lobby, act) }
      expected = everyone.map(it => is_seated(it, id))
      is_removed = expected[1] and view_of(everyone[1], id).me == :anglerfish
    })

    if is_removed { expected[1] = false }
    expect everyone.map(it => is_seated(it, id)) == expected
    expect after.players == before.players.filter(it => it != lobby.players[1])
    is_barred = everyone.map(it => it.post_call(Server.lobby.join(lobby.code)).status() != 200)
    expect is_barred == [false, is_removed, false, false]
  })
}

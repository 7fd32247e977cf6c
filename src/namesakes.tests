// Start and Remove tell apart people who have the same name.
import test_tabs { BrowserTab, css }
import server/scenarios { TestClient, becomes_true, wait }
import ../share/creatures { Creature }
import ./account { joined, joined_as }
import ./game_list
import ./helpers { hosted_by, is_seated, view_of, who_is_shown }
import ./lobby
import ./main { play }
import ./moves
import ./older_data { before_renaming, before_weather, play_with_data }
import ./seating

with scenarios, test_tabs

// Two accounts are both named Sam, and the first is in Ann's lobby as the anglerfish.
type Room { ann: TestClient, sams: [TestClient; 2], id: Text, code: Text, tab: BrowserTab }

fn Room.new() -> Room {
  (ann, sams) = (joined("ann"), [joined_as("Sam", "sam1"), joined_as("Sam", "sam2")])
  id = hosted_by(ann, sams[..1])
  Room { ann, sams, id, code: view_of(ann, id).code, tab: ann.open_tab("/games/{id}") }
}

fn Room.join(self, sam: Int) { _ = @sams[sam].send(Server.lobby.join(@code)) }

fn Room.swap_sams(self) {
  @sams[0].send(Server.lobby.leave(@id))
  @join(1)
}

fn Room.seated_sams(self) -> List<Bool> { @sams.map(sam => is_seated(sam, @id)) }

fn Room.has_started(self) -> Bool { not view_of(@ann, @id).rounds.is_empty() }

test "a Remove that was meant for one Sam doesn't remove the other, who can then be removed alone" {
  play(() => {
    room = Room()
    room.tab.click("Remove Sam")
    room.tab.set_network(:late_request(1s))
    room.tab.click("Remove")
    room.swap_sams()
    wait(5s)
    expect room.seated_sams() == [false, true] and view_of(room.sams[1], room.id).me == :anglerfish
    expect room.tab.screen().contains("changed since you saw it")

    room.join(0)
    wait(2s)
    room.tab.click(css(".seats .creature-anglerfish button"))
    room.tab.click("Remove")
    expect room.seated_sams() == [true, false]
    expect room.join(1) fails e and e.message == "The host has removed you from that game."
    room.sams[0].send(Server.lobby.leave(room.id))
    room.join(0)
  })
}

test "nobody is removed if the Sams swap while the question is open" {
  sees_swap = each(true, false)
  play(() => {
    room = Room()
    room.tab.click("Remove Sam")
    if not sees_swap { room.tab.set_network(:offline) }
    room.swap_sams()
    wait(2s)
    if room.tab.count(css("dialog")) > 0 { room.tab.click("Remove") }
    room.tab.set_network(:ok)
    wait(10s)
    expect room.seated_sams() == [false, true]
    room.join(0)
  })
}

test "a game doesn't start with a Sam whom the host never saw" {
  creature = each(Creature.anglerfish, :snail)
  play(() => {
    room = Room()
    room.tab.set_network(:late_request(1s))
    room.tab.click("Start the game")
    room.swap_sams()
    room.sams[1].send(Server.seating.choose_creature(room.id, creature))
    wait(5s)
    expect not room.has_started()
    expect room.tab.is_visible(
      "Someone has just joined or left. Check who is here, and start again."
    )
    room.tab.click("Start the game")
    expect room.has_started() and room.seated_sams() == [false, true]
  })
}

test "a Sam who only changes creature doesn't stop a start" {
  play(() => {
    room = Room()
    room.tab.set_network(:late_request(1s))
    room.tab.click("Start the game")
    room.sams[0].send(Server.seating.choose_creature(room.id, :snail))
    expect not room.has_started() and becomes_true(5s, () => room.has_started())
  })
}

test "what tells the Sams apart says nothing of their accounts" {
  play(() => {
    room = Room()
    other = hosted_by(room.ann, room.sams[1..])
    expect view_of(room.ann, other).players == view_of(room.ann, room.id).players
  })
}

test "in a lobby that an older version saved, a newcomer isn't mistaken for the guest whose seat they take" {
  play_with_data(before_weather, (ann, bo) => {
    id = copy ann.send(Server.game_list.unfinished())[0].id
    (shown, namesake) = (view_of(ann, id), joined_as("bo", "other-bo"))
    bo.send(Server.lobby.leave(id))
    _ = namesake.send(Server.lobby.join(shown.code))
    starting = Server.moves.start(id, who_is_shown(shown))
    expect ann.send(starting) fails e and e.message.starts_with("Someone has just joined or left.")

    namesake.send(Server.lobby.leave(id))
    _ = bo.send(Server.lobby.join(shown.code))
    ann.send(starting)
  })
}

test "a lobby that someone left on an older version still knows who came when" {
  play_with_data(before_renaming, (ann, bo) => {
    id = copy ann.send(Server.game_list.unfinished())[0].id
    for player in [joined("di"), bo] { _ = player.send(Server.lobby.join(view_of(ann, id).code)) }
    expect view_of(ann, id).players.map(it => (it.name, it.who))
      == [("ann", :person(0)), ("cy", :person(2)), ("di", :person(3)), ("bo", :person(1))]
  })
}

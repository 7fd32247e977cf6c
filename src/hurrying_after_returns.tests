// A player who comes back gets time to choose a depth. The patience is 2 minutes, and a comment
// such as 3:00 is the time since the round began. Ann keeps one screen open throughout.
import tasks
import test_tabs { BrowserTab }
import server/scenarios { TestClient, becomes_true, wait }
import ../share/scores
import ./absence
import ./account { joined }
import ./game_list
import ./helpers { away, hurry_button, restart, started_by, view_of }
import ./main { play }
import ./moves
import ./older_data { before_returns, play_with_data }

with scenarios, test_tabs

// A game, as the player who is kept waiting sees it.
type Waiter { player: TestClient, id: Text, tab: BrowserTab }

fn Waiter.new(player: TestClient, id: Str) -> Waiter {
  Waiter { player, id, tab: player.open_tab("/games/{id}") }
}

fn Waiter.expect_refused(self) {
  expect not @tab.is_visible(hurry_button)
  game = view_of(@player, @id)
  expect @player.send(Server.absence.hurry(@id, game.rounds.size, game.awaited)) fails e
    and e.message == "They still have time. Each move may take 2 minutes."
  expect view_of(@player, @id) == game
}

// Presses the button, and returns the names of those who are then away.
fn Waiter.hurry(self) -> List<Text> {
  expect view_of(@player, @id).may_hurry and becomes_true(5s, () => @tab.is_visible(hurry_button))
  @tab.click(hurry_button)
  @tab.click("Go on")
  away(view_of(@player, @id))
}

// Expects the time to run out just as this wait ends.
fn Waiter.hurry_after(self, time: Duration) -> List<Text> {
  wait(time - 2s)
  @expect_refused()
  wait(2s)
  @hurry()
}

fn step_away(player: TestClient, id: Str) { player.send(Server.absence.step_away(id, false)) }

fn come_back(player: TestClient, id: Str) { player.send(Server.absence.come_back(id)) }

test "someone who comes back has the whole patience, in each round and across a restart" {
  restarts = each(false, true)
  play(() => {
    (ann, bo) = (joined("ann"), joined("bo"))
    id = started_by([copy ann, copy bo])
    waiter = Waiter(ann, id)
    step_away(bo, id)
    for number in 1..=2 {
      wait(3m)
      come_back(bo, id)
      ann.send(Server.moves.seal(id, number, :sunlight))
      wait(1s)  // 3:01
      expect waiter.tab.is_visible("Waiting for bo")
      waiter.expect_refused()
      wait(59s)  // 4:00
      if restarts { restart() }
      expect waiter.hurry_after(1m) == ["bo"]  // 5:00

      if number == 1 {
        if view_of(ann, id).rounds.size == 1 { ann.send(Server.moves.eat(id, 1, 0)) }
        wait(100ms)
        waiter.tab.click("On to round 2")
      }
    }
  })
}

test "a return holds up every hurry, but only until that player has sealed or is away again" {
  bo_seals = each(true, false)
  play(() => {
    (ann, bo, cy) = (joined("ann"), joined("bo"), joined("cy"))
    id = started_by([copy ann, copy bo, copy cy])
    waiter = Waiter(ann, id)
    step_away(bo, id)
    wait(10s)
    ann.send(Server.moves.seal(id, 1, :trench))
    wait(110s)  // 2:00
    expect becomes_true(500ms, () => waiter.tab.is_visible(hurry_button))
    wait(1m)  // 3:00
    come_back(bo, id)
    expect becomes_true(500ms, () => not waiter.tab.is_visible(hurry_button))
    wait(10s)  // 3:10
    expect waiter.tab.is_visible("Waiting for bo and cy")
    waiter.expect_refused()
    wait(20s)  // 3:30
    if bo_seals { bo.send(Server.moves.seal(id, 1, :abyss)) } else { step_away(bo, id) }
    expect waiter.hurry() == if bo_seals { ["cy"] } else { ["bo", "cy"] }
  })
}

test "a second return in a round adds no time, and takes none away" {
  restarts = each(false, true)
  play(() => {
    (ann, bo) = (joined("ann"), joined("bo"))
    id = started_by([copy ann, copy bo])
    waiter = Waiter(ann, id)
    step_away(bo, id)
    wait(1m)
    come_back(bo, id)
    wait(30s)  // 1:30
    step_away(bo, id)
    wait(30s)  // 2:00
    if restarts { restart() }
    wait(30s)  // 2:30
    come_back(bo, id)
    wait(10s)  // 2:40
    ann.send(Server.moves.seal(id, 1, :trench))
    expect waiter.hurry_after(20s) == ["bo"]  // 3:00
  })
}

test "a hurry waits for the last of those who came back, whichever seat is theirs" {
  (first, second) = each((1, 2), (2, 1))
  play(() => {
    everyone = [joined("ann"), joined("bo"), joined("cy")]
    id = started_by(everyone)
    waiter = Waiter(everyone[0], id)
    for player in everyone[1..] { step_away(player, id) }
    wait(1m)
    come_back(everyone[first], id)
    wait(90s)  // 2:30
    come_back(everyone[second], id)
    wait(10s)  // 2:40
    everyone[0].send(Server.moves.seal(id, 1, :trench))
    expect waiter.hurry_after(110s) == ["bo", "cy"]  // 4:30
  })
}

test "asking to come back when already here gains no time" {
  play(() => {
    (ann, bo) = (joined("ann"), joined("bo"))
    id = started_by([copy ann, copy bo])
    waiter = Waiter(ann, id)
    wait(110s)
    come_back(bo, id)
    wait(5s)  // 1:55
    ann.send(Server.moves.seal(id, 1, :trench))
    expect waiter.hurry_after(5s) == ["bo"]  // 2:00
  })
}

test "asking to come back when already here doesn't use the time up" {
  play(() => {
    (ann, bo) = (joined("ann"), joined("bo"))
    id = started_by([copy ann, copy bo])
    waiter = Waiter(ann, id)
    wait(10s)
    come_back(bo, id)
    wait(10s)  // 0:20
    step_away(bo, id)
    wait(40s)  // 1:00
    come_back(bo, id)
    ann.send(Server.moves.seal(id, 1, :trench))
    expect waiter.hurry_after(2m) == ["bo"]  // 3:00
  })
}

test "a return during the feeding lengthens nobody's turn" {
  play(() => {
    (ann, bo, cy) = (joined("ann"), joined("bo"), joined("cy"))
    id = started_by([copy ann, copy bo, copy cy])
    waiter = Waiter(ann, id)
    step_away(bo, id)
    wait(10s)
    ann.send(Server.moves.seal(id, 1, :trench))
    wait(10s)  // 0:20
    cy.send(Server.moves.seal(id, 1, :sunlight))
    expect view_of(ann, id).awaited == [:crab]
    wait(100s)  // 2:00
    come_back(bo, id)
    expect waiter.hurry_after(20s) == ["cy"]  // 2:20
  })
}

test "when a player comes back just as they're hurried, they aren't sent away" {
  return_goes_first = each(true, false)
  play(() => {
    (ann, bo, cy) = (joined("ann"), joined("bo"), joined("cy"))
    id = started_by([copy ann, copy bo, copy cy])
    step_away(bo, id)
    ann.send(Server.moves.seal(id, 1, :trench))
    wait(3m)
    replies = tasks.map_index(2, i => {
      if (i == 0) == return_goes_first {
        bo.post_call(Server.absence.come_back(id))
      } else {
        ann.post_call(Server.absence.hurry(id, 1, [:anglerfish, :crab]))
      }
    })

    was_refused = replies.any(reply => reply.contains("They still have time"))
    expect replies.map(reply => reply.status()).sorted()
      == [200, if was_refused { 400 } else { 200 }]
    game = view_of(ann, id)
    expect game.players.map(it => it.is_away) == [false, false, not was_refused]
    expect game.rounds[0].is_sealed() == was_refused
  })
}

test "a game from before this rule carries on, as if nobody had come back in its round" {
  play_with_data(before_returns, after: 0s, (ann, bo) => {
    id = copy ann.send(Server.game_list.unfinished())[0].id
    game = view_of(ann, id)
    expect game.rounds.map(it => it.flakes) == [[2, 2, 3, 4, 3], [7, 1, 3, 5]]
    expect scores.standings([:jellyfish, :anglerfish], game.rounds)
        .map(it => (it.creature, it.total))
      == [(:anglerfish, 5), (:jellyfish, 2)]
    expect game.players.map(it => it.is_away) == [false, true]

    wait(10m)
    come_back(bo, id)
    ann.send(Server.moves.seal(id, 2, :sunlight))
    expect Waiter(ann, id).hurry_after(2m) == ["bo"]  // 12:00
  })
}

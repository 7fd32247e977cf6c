// Going on without a player who is late. hurrying_after_returns.tests has the time that coming back
// gains, and hurrying_on_devices.tests has when the button comes.
import tasks
import test_tabs { BrowserTab, css }
import server/scenarios { TestClient, becomes_true, wait }
import ../share/depths { Depth }
import ../share/feeding { Diver }
import ../share/settings { Patience, Settings }
import ./absence
import ./account { joined, signed_in }
import ./game_view { GameView }
import ./helpers {
  asked, away, hurry_button, play_round, press_late, press_twice, restart, start_game, started_by,
  view_of,
}
import ./lobby
import ./main { play }
import ./moves

with scenarios

test "a late player can be hurried once the patience has run out, and not before" {
  play(() => {
    (ann, bo, cy) = (joined("ann"), joined("bo"), joined("cy"))
    id = started_by([copy ann, copy bo, copy cy])
    bo.send(Server.moves.seal(id, 1, :sunlight))
    cy.send(Server.moves.seal(id, 1, :abyss))
    wait(115s)
    expect bo.send(Server.absence.hurry(id, 1, [:jellyfish])) fails e
      and e.message == "They still have time. Each move may take 2 minutes."

    restart()
    wait(5s)
    expect ann.send(Server.absence.hurry(id, 1, [:jellyfish])) fails e
      and e.message.contains("waiting for you")
    expect joined("di").send(Server.absence.hurry(id, 1, [:jellyfish])) fails e
      and e.kind is :not_found
    bo.send(Server.absence.hurry(id, 1, [:jellyfish]))
    game = view_of(ann, id)
    expect game.players.map(it => it.is_away) == [true, false, false]
    expect game.rounds[0].feeding().divers.has(Diver { creature: :crab, depth: :abyss })
    expect ann.send(Server.moves.seal(id, 1, :trench)) fails e
      and e.message.contains("playing for you")
  })
}

test "each patience that a host can choose lasts as long as it says" {
  (patience, limit) = each((Patience.brisk, 2m), (Patience.relaxed, 15m), (Patience.daily, 24h))
  play(() => {
    (ann, bo) = (joined("ann"), joined("bo"))
    id = ann.send(Server.lobby.host(Settings { round_count: 1, patience }))
    _ = bo.send(Server.lobby.join(view_of(ann, id).code))
    wait(1h)  // Time in the lobby doesn't count.
    start_game(ann, id)
    ann.send(Server.moves.seal(id, 1, :abyss))
    wait(limit - 2s)
    expect ann.send(Server.absence.hurry(id, 1, [:anglerfish])) fails e
      and e.message.contains("still have time")
    wait(2s)
    ann.send(Server.absence.hurry(id, 1, [:anglerfish]))
    expect view_of(bo, id).players.map(it => it.is_away) == [false, true]
  })
}

test "each turn has its own time, so two presses at once hurry only one player" {
  play(() => {
    everyone = [joined("ann"), joined("bo"), joined("cy"), joined("di")]
    id = started_by(everyone)
    wait(10m)
    for i, depth in [Depth.sunlight, :twilight, :trench, :trench] {
      everyone[i].send(Server.moves.seal(id, 1, depth))
    }

    expect everyone[2].send(Server.absence.hurry(id, 1, [:jellyfish])) fails e
      and e.message.contains("still have time")
    wait(2m)
    _ = tasks.map_index(2, i => everyone[2 + i].post_call(Server.absence.hurry(id, 1, [
      :jellyfish, :anglerfish,
    ])))
    game = view_of(everyone[0], id)
    expect game.players.map(it => it.is_away) == [true, false, false, false]
    expect game.rounds[0].feeding().meals.map(it => it.value)
      == [game.rounds[0].flakes.max() else 0]
  })
}

test "when a late player moves just as they're hurried, exactly one of the two counts" {
  late_goes_first = each(true, false)
  play(() => {
    (ann, bo) = (joined("ann"), joined("bo"))
    id = started_by([copy ann, copy bo])
    ann.send(Server.moves.seal(id, 1, :sunlight))
    bo.send(Server.moves.seal(id, 1, :sunlight))
    is_anns_turn = view_of(ann, id).awaited == [:jellyfish]
    (late, waiting) = if is_anns_turn { (ann, bo) } else { (bo, ann) }
    late_creature = view_of(late, id).me
    wait(2m)
    replies = tasks.map_index(2, i => {
      if (i == 0) == late_goes_first {
        late.post_call(Server.moves.eat(id, 1, 1))
      } else {
        waiting.post_call(Server.absence.hurry(id, 1, [late_creature]))
      }
    })

    expect replies.map(reply => reply.status()).sorted() == [200, 400]
    has_eaten = replies[if late_goes_first { 0 } else { 1 }].status() == 200
    game = view_of(late, id)
    expect game.players.filter(it => it.is_away).map(it => it.creature)
      == if has_eaten { [] } else { [game.me] }
    flakes = game.rounds[0].flakes
    expect game.rounds[0].feeding().eaten_by(game.me)
      == if has_eaten { flakes[1] } else { flakes.max() else 0 }
  })
}

test "a hurry that was meant for one round doesn't count in the next" {
  play(() => {
    both = [joined("ann"), joined("bo")]
    id = started_by(both)
    play_round(both, id, [:sunlight, :abyss])
    both[0].send(Server.moves.seal(id, 2, :sunlight))
    wait(2m)
    expect both[0].send(Server.absence.hurry(id, 1, [:anglerfish])) fails e
      and e.message == "That move was for round 1, but this is round 2."
    expect not view_of(both[1], id).players[1].is_away
  })
}

// ## The button and its question

test "the page offers to go on without a late player, who can then take over again" with test_tabs {
  play(() => {
    (ann, bo) = (joined("ann"), joined("bo"))
    id = started_by([copy ann, copy bo, joined("cy")])
    signed_in("cy").send(Server.moves.seal(id, 1, :trench))
    (prompt, late) = (ann.open_tab("/games/{id}"), bo.open_tab("/games/{id}"))
    prompt.click("Sunlight")
    prompt.click("Seal it")
    wait(110s)
    expect not prompt.is_visible(hurry_button)
    wait(15s)
    expect not late.is_visible(hurry_button)
    prompt.click(hurry_button)
    prompt.click("Go on")
    expect prompt.is_visible("Take a piece") and prompt.texts(css(".standings small")).has("away")

    expect becomes_true(5s, () => late.is_visible("The computer is playing for you."))
    late.click("Take over again")
    expect not view_of(ann, id).players[1].is_away and not late.is_visible(hurry_button)
  })
}

test "going on without one player doesn't send away another, who has just come back"
    with test_tabs {
  play(() => {
    (ann, bo, cy) = (joined("ann"), joined("bo"), joined("cy"))
    id = started_by([copy ann, copy bo, copy cy])
    cy.send(Server.absence.step_away(id, false))
    ann.send(Server.moves.seal(id, 1, :trench))
    tab = ann.open_tab("/games/{id}")
    wait(3m)
    expect tab.is_visible("Waiting for bo")
    tab.set_network(:late_request(1s), only: "/_calls/absence/hurry")
    tab.click(hurry_button)
    tab.click("Go on")
    cy.send(Server.absence.come_back(id))
    bo.send(Server.moves.seal(id, 1, :sunlight))
    wait(5s)
    expect not view_of(cy, id).players[2].is_away
    expect tab.screen().contains("now waiting for someone else, so nobody was hurried")
  })
}

test "a second press of Seal it hurries nobody, and a hurry asks about those who are still late"
    with test_tabs {
  set_time_limit(2m)
  play(() => {
    (ann, bo) = (joined("ann"), joined("bo"))
    id = started_by([copy ann, copy bo, joined("cy")])
    wait(130s)
    tab = ann.open_tab("/games/{id}")
    tab.resize(1280, 800)
    tab.click("Sunlight")
    _ = tab.bounding_box("Seal it")  // Only Chromium knows what's at a spot.
    press_twice(tab, "Seal it")
    expect view_of(ann, id).my_depth == :sunlight and away(view_of(ann, id)) == []
    expect asked(tab) == ["Go on without bo and cy?"]
    tab.click("Keep waiting")

    bo.send(Server.moves.seal(id, 1, :trench))
    wait(1s)
    tab.click(hurry_button)
    expect asked(tab) == ["Go on without cy?"]
    tab.click("Go on")
    expect away(view_of(ann, id)) == ["cy"]
    expect ["jellyfish", "anglerfish", "crab"].flat_map(
      it => tab.texts(css(".creature-{it} .tally"))
    ) == ["Sunlight 1", "Trench 1", "Stand-in 1"]
  })
}

test "a question from an earlier round has gone, or else agreeing to it sends nobody away"
    with test_tabs {
  is_cut_off = each(false, true)
  play(() => {
    (ann, bo) = (joined("ann"), joined("bo"))
    id = started_by([copy ann, copy bo])
    ann.send(Server.moves.seal(id, 1, :sunlight))
    wait(2m)
    tab = ann.open_tab("/games/{id}")
    tab.click(hurry_button)
    expect asked(tab) == ["Go on without bo?"]
    if is_cut_off { tab.set_network(:offline) }

    bo.send(Server.moves.seal(id, 1, :trench))
    ann.send(Server.moves.eat(id, 1, 0))
    if view_of(bo, id).rounds.size == 1 { bo.send(Server.moves.eat(id, 1, 0)) }
    ann.send(Server.moves.seal(id, 2, :sunlight))
    wait(130s)
    if is_cut_off {
      tab.click("Go on")
      tab.set_network(:ok)
      expect becomes_true(10s, () => tab.screen().contains("That move was for round 1"))
    }

    expect asked(tab) == [] and away(view_of(ann, id)) == []
  })
}

// ## While the others act
// Ann is asked about Bo and Cy, and Di is away. Each test tries every pair of these acts, by any of
// those three.

type Act = seal | step_away | come_back

fn any_two_acts() -> [(Int, Act); 2] {
  [(each(1..=3), Act.all[each(0..3)]), (each(1..=3), Act.all[each(0..3)])]
}

type Scene { everyone: List<TestClient>, id: Text, tab: BrowserTab }

// Leaves the question open on Ann's screen.
fn Scene.new(have_all_returned: Bool) -> Scene {
  everyone = ["ann", "bo", "cy", "di"].map(name => joined(name))
  id = started_by(everyone)
  everyone[0].send(Server.moves.seal(id, 1, :sunlight))
  if have_all_returned {
    for player in everyone[1..] {
      player.send(Server.absence.step_away(id, false))
      player.send(Server.absence.come_back(id))
    }
  }

  everyone[3].send(Server.absence.step_away(id, false))
  wait(2m)
  tab = everyone[0].open_tab("/games/{id}")
  expect tab.is_visible("Waiting for bo and cy")
  tab.click(hurry_button)
  expect away(view_of(everyone[0], id)) == ["di"] and asked(tab) == ["Go on without bo and cy?"]
  Scene { everyone, id, tab }
}

fn Scene.game(self) -> GameView { view_of(@everyone[0], @id) }

fn Scene.act(self, acts: [(Int, Act)]) {
  for (who, act) in acts {
    _ = @everyone[who].post_call(match act {
      :seal => Server.moves.seal(@id, 1, :abyss)
      :step_away => Server.absence.step_away(@id, false)
      :come_back => Server.absence.come_back(@id)
    })
  }
}

// Those who are late are sent away if Ann was asked about them all. Otherwise nothing changes.
fn expect_outcome(before: GameView, after: GameView, may_go_on: Bool) {
  late = before.players.filter(it => before.awaited.has(it.creature)).map(it => it.name)
  if may_go_on and late.all(name => name == "bo" or name == "cy") {
    expect away(after) == (away(before) + late).sorted()
  } else {
    expect after == before
  }
}

// They act while the question is open.
test "a player is only hurried after a yes to a question that names them" with test_tabs {
  (acts, agrees) = (any_two_acts(), each(true, false))
  play(() => {
    // With their first returns used up, a later one leaves the question open.
    scene = Scene(have_all_returned: true)
    scene.act(acts)
    wait(1s)
    before = scene.game()
    is_open = before.rounds[0].is_sealed()  // A reveal takes the question away.
    expect asked(scene.tab).is_empty() != is_open
    if is_open {
      scene.tab.click(if agrees { "Go on" } else { "Keep waiting" })
    }

    expect_outcome(before, scene.game(), is_open and agrees)
  })
}

// They act while her yes is on its way.
test "going on without someone only sends away those who were named" with test_tabs {
  acts = any_two_acts()
  play(() => {
    scene = Scene(have_all_returned: false)
    (before, after) =
      press_late(scene.everyone[0], scene.tab, scene.id, "Go on", () => scene.act(acts))
    is_just_back = acts[0].1 is :step_away and acts[1] == (acts[0].0, :come_back)
    expect_outcome(before, after, not is_just_back)
  })
}

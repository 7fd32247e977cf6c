import tasks
import test_tabs { css }
import server/scenarios { becomes_true, wait }
import ../share/depths { Depth }
import ../share/feeding { Diver }
import ../share/settings { Patience, Settings }
import ./account { joined, signed_in }
import ./helpers { hosted_by, play_round, restart, start_game, started_by, view_of }
import ./lobby
import ./main { play }
import ./moves

with scenarios

test "a late player can be hurried once the patience has run out, and not before" {
  play(() => {
    (ann, bo, cy) = (joined("ann"), joined("bo"), joined("cy"))
    id = started_by([copy ann, copy bo, copy cy])
    bo.send(Server.moves.seal(id, 1, :sunlight))
    cy.send(Server.moves.seal(id, 1, :abyss))
    wait(115s)
    expect bo.send(Server.absence.hurry(id, 1, [:jellyfish])) fails e
      and e.message == "They still have time. Each move may take 2 minutes."

    restart()
    wait(5s)
    expect ann.send(Server.absence.hurry(id, 1, [:jellyfish])) fails e
      and e.message.contains("waiting for you")
    expect joined("di").send(Server.absence.hurry(id, 1, [:jellyfish])) fails e
      and e.kind is :not_found
    bo.send(Server.absence.hurry(id, 1, [:jellyfish]))
    game = view_of(ann, id)
    expect game.players.map(it => it.is_away) == [true, false, false]
    expect game.rounds[0].feeding().divers.has(Diver { creature: :crab, depth: :abyss })
    expect ann.send(Server.moves.seal(id, 1, :trench)) fails e
      and e.message.contains("playing for you")
  })
}

test "each patience that a host can choose lasts as long as it says" {
  (patience, limit) = each((Patience.brisk, 2m), (Patience.relaxed, 15m), (Patience.daily, 24h))
  play(() => {
    (ann, bo) = (joined("ann"), joined("bo"))
    id = ann.send(Server.lobby.host(Settings { round_count: 1, patience }))
    _ = bo.send(Server.lobby.join(view_of(ann, id).code))
    wait(1h)  // Time in the lobby doesn't count.
    start_game(ann, id)
    ann.send(Server.moves.seal(id, 1, :abyss))
    wait(limit - 2s)
    expect ann.send(Server.absence.hurry(id, 1, [:anglerfish])) fails e
      and e.message.contains("still have time")
    wait(2s)
    ann.send(Server.absence.hurry(id, 1, [:anglerfish]))
    expect view_of(bo, id).players.map(it => it.is_away) == [false, true]
  })
}

test "each turn has its own time, so two presses at once hurry only one player" {
  play(() => {
    everyone = [joined("ann"), joined("bo"), joined("cy"), joined("di")]
    id = started_by(everyone)
    wait(10m)
    for i, depth in [Depth.sunlight, :twilight, :trench, :trench] {
      everyone[i].send(Server.moves.seal(id, 1, depth))
    }

    expect everyone[2].send(Server.absence.hurry(id, 1, [:jellyfish])) fails e
      and e.message.contains("still have time")
    wait(2m)
    _ = tasks.map_index(2, i => everyone[2 + i].post_call(Server.absence.hurry(id, 1, [
      :jellyfish, :anglerfish,
    ])))
    game = view_of(everyone[0], id)
    expect game.players.map(it => it.is_away) == [true, false, false, false]
    expect game.rounds[0].feeding().meals.map(it => it.value)
      == [game.rounds[0].flakes.max() else 0]
  })
}

test "when a late player moves just as they're hurried, exactly one of the two counts" {
  late_goes_first = each(true, false)
  play(() => {
    (ann, bo) = (joined("ann"), joined("bo"))
    id = started_by([copy ann, copy bo])
    ann.send(Server.moves.seal(id, 1, :sunlight))
    bo.send(Server.moves.seal(id, 1, :sunlight))
    is_anns_turn = view_of(ann, id).awaited == [:jellyfish]
    (late, waiting) = if is_anns_turn { (ann, bo) } else { (bo, ann) }
    late_creature = view_of(late, id).me
    wait(2m)
    replies = tasks.map_index(2, i => {
      if (i == 0) == late_goes_first {
        late.post_call(Server.moves.eat(id, 1, 1))
      } else {
        waiting.post_call(Server.absence.hurry(id, 1, [late_creature]))
      }
    })

    expect replies.map(reply => reply.status()).sorted() == [200, 400]
    has_eaten = replies[if late_goes_first { 0 } else { 1 }].status() == 200
    game = view_of(late, id)
    expect game.players.filter(it => it.is_away).map(it => it.creature)
      == if has_eaten { [] } else { [game.me] }
    flakes = game.rounds[0].flakes
    expect game.rounds[0].feeding().eaten_by(game.me)
      == if has_eaten { flakes[1] } else { flakes.max() else 0 }
  })
}

test "a hurry that was meant for one round doesn't count in the next" {
  play(() => {
    both = [joined("ann"), joined("bo")]
    id = started_by(both)
    play_round(both, id, [:sunlight, :abyss])
    both[0].send(Server.moves.seal(id, 2, :sunlight))
    wait(2m)
    expect both[0].send(Server.absence.hurry(id, 1, [:anglerfish])) fails e
      and e.message == "That move was for round 1, but this is round 2."
    expect not view_of(both[1], id).players[1].is_away
  })
}

test "the computer keeps a sealed depth, and plays until its player comes back" {
  play(() => {
    (ann, bo) = (joined("ann"), joined("bo"))
    id = started_by([copy ann, copy bo], round_count: 3)
    bo.send(Server.moves.seal(id, 1, :trench))
    bo.send(Server.absence.step_away(id, false))
    play_round([copy ann], id, [:sunlight])
    game = view_of(ann, id)
    expect game.rounds[0].feeding().divers[1] == Diver { creature: :anglerfish, depth: :trench }
    expect game.rounds.size == 2 and game.awaited == [:jellyfish]

    wait(1h)
    expect bo.send(Server.absence.hurry(id, 2, [:jellyfish])) fails e
      and e.message.contains("playing for you")
    bo.send(Server.absence.come_back(id))
    expect view_of(ann, id).awaited == [:jellyfish, :anglerfish]
  })
}

test "someone who comes back after the reveal can't seal a depth for that round" {
  play(() => {
    (ann, bo) = (joined("ann"), joined("bo"))
    id = started_by([copy ann, copy bo, joined("cy")])
    bo.send(Server.absence.step_away(id, false))
    ann.send(Server.moves.seal(id, 1, :sunlight))
    signed_in("cy").send(Server.moves.seal(id, 1, :sunlight))
    bo.send(Server.absence.come_back(id))
    expect bo.send(Server.moves.seal(id, 1, :trench)) fails e
      and e.message == "The depths have already been revealed."
    expect view_of(bo, id).my_depth is none
  })
}

test "the last player to step away has to agree to end the game" {
  play(() => {
    both = [joined("ann"), joined("bo")]
    id = started_by(both, round_count: 12)
    replies = tasks.map_index(2, i => both[i].post_call(Server.absence.step_away(id, false)))
    expect replies.count(reply => reply.contains("this would end the game")) == 1
    last = replies.find_where(reply => reply.status() != 200) else panic("one was refused")
    both[last].send(Server.absence.step_away(id, true))
    expect view_of(both[0], id).is_over and view_of(both[0], id).rounds.size == 12
    expect both[0].send(Server.absence.come_back(id)) fails e and e.message == "The game is over."
  })
}

test "nobody steps away or is hurried in the lobby" {
  play(() => {
    ann = joined("ann")
    id = hosted_by(ann, [joined("bo")])
    wait(1h)
    for call in [Server.absence.hurry(id, 0, []), Server.absence.step_away(id, true)] {
      expect ann.send(call) fails e and e.message == "The game hasn't started yet."
    }
  })
}

// ## Through the page

test "the page offers to go on without a late player, who can then take over again" with test_tabs {
  play(() => {
    (ann, bo) = (joined("ann"), joined("bo"))
    id = started_by([copy ann, copy bo, joined("cy")])
    signed_in("cy").send(Server.moves.seal(id, 1, :trench))
    (prompt, late) = (ann.open_tab("/games/{id}"), bo.open_tab("/games/{id}"))
    prompt.click("Sunlight")
    prompt.click("Seal it")
    wait(110s)
    expect not prompt.is_visible("Go on without them")
    wait(15s)
    expect not late.is_visible("Go on without them")
    prompt.click("Go on without them")
    prompt.click("Go on")
    expect prompt.is_visible("Take a piece") and prompt.texts(css(".standings small")).has("away")

    expect becomes_true(5s, () => late.is_visible("The computer is playing for you."))
    late.click("Take over again")
    expect not view_of(ann, id).players[1].is_away and not late.is_visible("Go on without them")
  })
}

test "only the last player to step away is asked about ending the game" with test_tabs {
  play(() => {
    (ann, bo) = (joined("ann"), joined("bo"))
    id = started_by([copy ann, copy bo])
    bo.open_tab("/games/{id}").click("Let it play for me")
    tab = ann.open_tab("/games/{id}")
    tab.click("Let it play for me")
    expect tab.is_visible("End the game?") and not view_of(ann, id).is_over
    tab.click("End it")
    expect tab.is_visible("See who won") and not tab.is_visible("Take over again")
  })
}

test "going on without one player doesn't send away another, who has just come back"
    with test_tabs {
  play(() => {
    (ann, bo, cy) = (joined("ann"), joined("bo"), joined("cy"))
    id = started_by([copy ann, copy bo, copy cy])
    cy.send(Server.absence.step_away(id, false))
    ann.send(Server.moves.seal(id, 1, :trench))
    tab = ann.open_tab("/games/{id}")
    wait(3m)
    expect tab.is_visible("Waiting for bo")
    tab.set_network(:late_request(1s), only: "/_calls/absence/hurry")
    tab.click("Go on without them")
    tab.click("Go on")
    cy.send(Server.absence.come_back(id))
    bo.send(Server.moves.seal(id, 1, :sunlight))
    wait(5s)
    expect not view_of(cy, id).players[2].is_away
    expect tab.screen().contains("now waiting for someone else, so nobody was hurried")
  })
}

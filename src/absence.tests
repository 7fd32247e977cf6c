// Stepping away and coming back. The hurrying*.tests files have the rest of absence.stet.
import tasks
import test_tabs
import server/scenarios { wait }
import ../share/feeding { Diver }
import ./account { joined, signed_in }
import ./helpers { hosted_by, play_round, started_by, view_of }
import ./main { play }
import ./moves

with scenarios

test "the computer keeps a sealed depth, and plays until its player comes back" {
  play(() => {
    (ann, bo) = (joined("ann"), joined("bo"))
    id = started_by([copy ann, copy bo], round_count: 3)
    bo.send(Server.moves.seal(id, 1, :trench))
    bo.send(Server.absence.step_away(id, false))
    play_round([copy ann], id, [:sunlight])
    game = view_of(ann, id)
    expect game.rounds[0].feeding().divers[1] == Diver { creature: :anglerfish, depth: :trench }
    expect game.rounds.size == 2 and game.awaited == [:jellyfish]

    wait(1h)
    expect bo.send(Server.absence.hurry(id, 2, [:jellyfish])) fails e
      and e.message.contains("playing for you")
    bo.send(Server.absence.come_back(id))
    expect view_of(ann, id).awaited == [:jellyfish, :anglerfish]
  })
}

test "someone who comes back after the reveal can't seal a depth for that round" {
  play(() => {
    (ann, bo) = (joined("ann"), joined("bo"))
    id = started_by([copy ann, copy bo, joined("cy")])
    bo.send(Server.absence.step_away(id, false))
    ann.send(Server.moves.seal(id, 1, :sunlight))
    signed_in("cy").send(Server.moves.seal(id, 1, :sunlight))
    bo.send(Server.absence.come_back(id))
    expect bo.send(Server.moves.seal(id, 1, :trench)) fails e
      and e.message == "The depths have already been revealed."
    expect view_of(bo, id).my_depth is none
  })
}

test "the last player to step away has to agree to end the game" {
  play(() => {
    both = [joined("ann"), joined("bo")]
    id = started_by(both, round_count: 12)
    replies = tasks.map_index(2, i => both[i].post_call(Server.absence.step_away(id, false)))
    expect replies.count(reply => reply.contains("this would end the game")) == 1
    last = replies.find_where(reply => reply.status() != 200) else panic("one was refused")
    both[last].send(Server.absence.step_away(id, true))
    expect view_of(both[0], id).is_over and view_of(both[0], id).rounds.size == 12
    expect both[0].send(Server.absence.come_back(id)) fails e and e.message == "The game is over."
  })
}

test "nobody steps away or is hurried in the lobby" {
  play(() => {
    ann = joined("ann")
    id = hosted_by(ann, [joined("bo")])
    wait(1h)
    for call in [Server.absence.hurry(id, 0, []), Server.absence.step_away(id, true)] {
      expect ann.send(call) fails e and e.message == "The game hasn't started yet."
    }
  })
}

// ## Through the page

test "only the last player to step away is asked about ending the game" with test_tabs {
  play(() => {
    (ann, bo) = (joined("ann"), joined("bo"))
    id = started_by([copy ann, copy bo])
    bo.open_tab("/games/{id}").click("Let it play for me")
    tab = ann.open_tab("/games/{id}")
    tab.click("Let it play for me")
    expect tab.is_visible("End the game?") and not view_of(ann, id).is_over
    tab.click("End it")
    expect tab.is_visible("See who won") and not tab.is_visible("Take over again")
  })
}

import tasks
import server/scenarios { kill, start }
import ./account { joined }
import ./helpers { hosted_by, started_by, view_of }
import ./lobby
import ./main { play }
import ./seating

with scenarios

test "only the host starts a game, and not alone" {
  play(() => {
    (ann, bo) = (joined("ann"), joined("bo"))
    expect ann.send(Server.moves.start(hosted_by(ann))) fails e
      and e.message.contains("Invite a friend")
    id = hosted_by(ann, [copy bo])
    expect bo.send(Server.moves.start(id)) fails e and e.kind is :forbidden
    expect bo.send(Server.moves.seal(id, 0, :abyss)) fails e
      and e.message.contains("hasn't started")
  })
}

test "once a game has started, its players can't be changed" {
  play(() => {
    (ann, bo) = (joined("ann"), joined("bo"))
    id = started_by([copy ann, copy bo])
    game = view_of(ann, id)
    replies = [
      ann.post_call(Server.moves.start(id)),
      ann.post_call(Server.lobby.cancel(id)),
      ann.post_call(Server.seating.add_computer(id)),
      ann.post_call(Server.seating.remove(id, calls.Seen.of(game.players[1]))),
      bo.post_call(Server.seating.choose_creature(id, :eel)),
      bo.post_call(Server.lobby.leave(id)),
      joined("cy").post_call(Server.lobby.join(game.code)),
    ]

    expect replies.all(reply => reply.contains("That game has already started."))
    expect view_of(ann, id) == game
  })
}

test "depths stay sealed through a restart, until the last player has chosen" {
  play(() => {
    (ann, bo) = (joined("ann"), joined("bo"))
    id = started_by([copy ann, copy bo])
    ann.send(Server.moves.seal(id, 1, :trench))
    kill()
    start([])
    expect view_of(ann, id).my_depth == :trench
    waiting = view_of(bo, id)
    expect waiting.my_depth is none
      and waiting.rounds[0].depths == []
      and waiting.awaited == [:anglerfish]

    bo.send(Server.moves.seal(id, 1, :twilight))
    expect view_of(bo, id).rounds[0].feeding().divers.map(it => (it.creature, it.depth))
      == [(:anglerfish, :twilight), (:jellyfish, :trench)]
  })
}

test "a depth can't be sealed twice, for another round, or by a stranger" {
  play(() => {
    ann = joined("ann")
    id = started_by([copy ann, joined("bo")])
    expect ann.send(Server.moves.seal(id, 2, :abyss)) fails e
      and e.message == "That move was for round 2, but this is round 1."
    ann.send(Server.moves.seal(id, 1, :trench))
    expect ann.send(Server.moves.seal(id, 1, :abyss)) fails e
      and e.message.contains("already sealed")
    expect joined("cy").send(Server.moves.seal(id, 1, :abyss)) fails e and e.kind is :not_found
    expect view_of(ann, id).my_depth == :trench
  })
}

test "when everyone seals at once, each is revealed where they chose" {
  play(() => {
    everyone = List.filled_by(5, i => joined("player{i}"))
    id = started_by(everyone)
    _ = tasks.map_index(5, i => everyone[i].post_call(Server.moves.seal(id, 1, Depth.all[i])))
    expect view_of(everyone[0], id).rounds[0].feeding().divers.map(it => it.creature)
      == [:jellyfish, :anglerfish, :crab, :octopus, :eel]
  })
}

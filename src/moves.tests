import tasks
import server/scenarios
import ./account { joined, signed_in }
import ./helpers { hosted_by, play_round, restart, start_game, started_by, view_of, who_is_shown }
import ./lobby
import ./main { play }
import ./seating

with scenarios

test "only the host starts a game, and not alone" {
  play(() => {
    (ann, bo) = (joined("ann"), joined("bo"))
    expect start_game(ann, hosted_by(ann)) fails e and e.message.contains("Invite a friend")
    id = hosted_by(ann, [copy bo])
    expect start_game(bo, id) fails e and e.kind is :forbidden
    expect bo.send(Server.moves.seal(id, 0, :abyss)) fails e
      and e.message.contains("hasn't started")
  })
}

test "once a game has started, its players can't be changed" {
  play(() => {
    (ann, bo) = (joined("ann"), joined("bo"))
    id = started_by([copy ann, copy bo])
    game = view_of(ann, id)
    replies = [
      ann.post_call(Server.moves.start(id, who_is_shown(game))),
      ann.post_call(Server.lobby.cancel(id)),
      ann.post_call(Server.seating.add_computer(id)),
      ann.post_call(Server.seating.remove(id, calls.Seen.of(game.players[1]))),
      bo.post_call(Server.seating.choose_creature(id, :eel)),
      bo.post_call(Server.lobby.leave(id)),
      joined("cy").post_call(Server.lobby.join(game.code)),
    ]

    expect replies.all(reply => reply.contains("That game has already started."))
    expect view_of(ann, id) == game
  })
}

test "depths stay sealed through a restart, until the last player has chosen" {
  play(() => {
    (ann, bo) = (joined("ann"), joined("bo"))
    id = started_by([copy ann, copy bo])
    ann.send(Server.moves.seal(id, 1, :trench))
    restart()
    expect view_of(ann, id).my_depth == :trench
    waiting = view_of(bo, id)
    expect waiting.my_depth is none
      and waiting.rounds[0].depths == []
      and waiting.awaited == [:anglerfish]

    bo.send(Server.moves.seal(id, 1, :twilight))
    expect view_of(bo, id).rounds[0].feeding().divers.map(it => (it.creature, it.depth))
      == [(:anglerfish, :twilight), (:jellyfish, :trench)]
  })
}

test "a depth can't be sealed twice, for another round, or by a stranger" {
  play(() => {
    ann = joined("ann")
    id = started_by([copy ann, joined("bo")])
    expect ann.send(Server.moves.seal(id, 2, :abyss)) fails e
      and e.message == "That move was for round 2, but this is round 1."
    ann.send(Server.moves.seal(id, 1, :trench))
    expect ann.send(Server.moves.seal(id, 1, :abyss)) fails e
      and e.message.contains("already sealed")
    expect joined("cy").send(Server.moves.seal(id, 1, :abyss)) fails e and e.kind is :not_found
    expect view_of(ann, id).my_depth == :trench
  })
}

test "when everyone seals at once, each is revealed where they chose" {
  play(() => {
    everyone = List.filled_by(5, i => joined("player{i}"))
    id = started_by(everyone)
    _ = tasks.map_index(5, i => everyone[i].post_call(Server.moves.seal(id, 1, Depth.all[i])))
    expect view_of(everyone[0], id).rounds[0].feeding().divers.map(it => it.creature)
      == [:jellyfish, :anglerfish, :crab, :octopus, :eel]
  })
}

// ## Eating

test "nobody eats early, out of turn, twice, or a piece that isn't there" {
  play(() => {
    (ann, bo) = (joined("ann"), joined("bo"))
    id = started_by([copy ann, copy bo, joined("cy")])
    first_piece = Server.moves.eat(id, 1, 0)
    ann.send(Server.moves.seal(id, 1, :twilight))
    expect ann.send(first_piece) fails e and e.message.contains("until everyone has chosen")
    bo.send(Server.moves.seal(id, 1, :sunlight))
    signed_in("cy").send(Server.moves.seal(id, 1, :twilight))

    expect ann.send(first_piece) fails e and e.message == "It isn't your turn to eat."
    expect joined("di").send(first_piece) fails e and e.kind is :not_found
    for position in [-1, view_of(bo, id).rounds[0].flakes.size] {
      expect bo.send(Server.moves.eat(id, 1, position)) fails e
        and e.message == "That piece isn't there."
    }

    replies = tasks.map_index(2, position => bo.post_call(Server.moves.eat(id, 1, position)))
    expect replies.count(reply => reply.status() == 200) == 1
    expect view_of(bo, id).rounds[0].feeding().meals.count(it => it.creature == :anglerfish) == 1
  })
}

test "the posted order decides a tie, and moves on each round until the last" {
  play(() => {
    everyone = [joined("ann"), joined("bo"), joined("cy")]
    id = started_by(everyone, round_count: 3)
    [a, b, c] = view_of(everyone[0], id).rounds[0].order else panic("there are three players")
    for _ in 0..3 { play_round(everyone, id, [:abyss, :abyss, :abyss]) }

    game = view_of(everyone[0], id)
    eaters = game.rounds.flat_map(round => round.feeding().meals.map(meal => meal.creature))
    expect eaters == [a, b, c, b, c, a, c, a, b] and game.awaited == []
    expect everyone[0].send(Server.moves.seal(id, each(3, 4), :abyss)) fails e
      and e.message == "The game is over."
  })
}

test "a move from the round before doesn't count in this one" {
  play(() => {
    both = [joined("ann"), joined("bo")]
    id = started_by(both)
    play_round(both, id, [:sunlight, :trench])
    expect both[0].send(Server.moves.seal(id, 1, :abyss)) fails e
      and e.message.contains("for round 1")
    both[0].send(Server.moves.seal(id, 2, :sunlight))
    both[1].send(Server.moves.seal(id, 2, :trench))
    expect both[0].send(Server.moves.eat(id, 1, 0)) fails e and e.message.contains("for round 1")
    expect view_of(both[0], id).rounds[1].picks == []
  })
}

test "a move whose reply was lost counts once, even if it's sent again in the next round" {
  play(() => {
    (ann, bo) = (joined("ann"), joined("bo"))
    id = started_by([copy ann, copy bo])
    (sealing, eating) =
      (ann.with_header("idempotency-key", "k1"), ann.with_header("idempotency-key", "k2"))
    sealing.send(Server.moves.seal(id, 1, :sunlight))
    bo.send(Server.moves.seal(id, 1, :trench))
    eating.send(Server.moves.eat(id, 1, 1))
    if view_of(bo, id).rounds.size == 1 { bo.send(Server.moves.eat(id, 1, 0)) }
    game = view_of(ann, id)
    expect game.rounds.size == 2 and game.my_depth is none

    restart()
    sealing.send(Server.moves.seal(id, 1, :sunlight))
    eating.send(Server.moves.eat(id, 1, 1))
    expect view_of(ann, id) == game
  })
}

test "someone can play a whole game against seven computers, and is only asked when there's a choice" {
  play(() => {
    ann = joined("ann")
    id = hosted_by(ann, round_count: 12)
    for _ in 0..7 { ann.send(Server.seating.add_computer(id)) }
    start_game(ann, id)
    for number in 1..=12 {
      ann.send(Server.moves.seal(id, number, Depth.all[number % 5]))
      feeding = view_of(ann, id).rounds[number - 1].feeding()
      if feeding.next() is some(diver) {
        expect diver.creature == :jellyfish and feeding.row.size > 1
        ann.send(Server.moves.eat(id, number, 1))
      }
    }

    expect view_of(ann, id).rounds.count(round => round.is_over()) == 12
  })
}

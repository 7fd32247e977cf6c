import server/private_rows { Private }
import server/saved_state
import server/scenarios { Reply, TestClient, wait }
import ../share/settings { Settings }
import ./absence
import ./account { joined }
import ./game { Seat }
import ./game_view { GameView }
import ./helpers { hosted_by, start_game, view_of }
import ./main { play }
import ./moves
import ./seating
import ./state { Seal }

type Move = seal(Depth) | eat(position: Few) | step_away | come_back | hurry_after_a_wait
type Few = Int where 0 <= it <= 2

fn make(player: TestClient, game: GameView, move: Move) -> Reply {
  player.post_call(match move {
    :seal(depth) => Server.moves.seal(game.id, game.rounds.size, depth)
    :eat(position) => Server.moves.eat(game.id, game.rounds.size, position)
    :step_away => Server.absence.step_away(game.id, true)
    :come_back => Server.absence.come_back(game.id)
    :hurry_after_a_wait => {
      wait(2m)
      Server.absence.hurry(game.id, game.rounds.size, game.awaited)
    }
  })
}

test "whatever three players try, the game is over or is waiting for someone who is here" (
  tries: [(Few, Move); 40],
) with scenarios {
  set_time_limit(2m)
  play(() => {
    everyone = [joined("ann"), joined("bo"), joined("cy")]
    id = hosted_by(everyone[0], everyone[1..], round_count: 4)
    everyone[0].send(Server.seating.add_computer(id))
    start_game(everyone[0], id)
    for (who, move) in tries {
      before = view_of(everyone[who], id)
      status = make(everyone[who], before, move).status()
      after = view_of(everyone[who], id)
      expect status == 200 or (status == 400 and after == before)
      expect after.is_over == after.awaited.is_empty()
      expect not after.players.any(
        it => after.awaited.has(it.creature) and (it.is_away or it.is_computer)
      )
    }
  })
}

// The depths that are revealed for Ann, for Bo who is away, and for a computer player.
fn revealed(take tx: Tx, flakes: List<Int>, anns_depth: Depth) -> List<Depth> {
  game = Game {
    host_id: "ann",
    code: "CODE",
    settings: Settings { round_count: 1 },
    seats: [
      Seat { user_id: "ann", creature: :crab },
      Seat { user_id: "bo", creature: :eel, is_away: true },
      Seat { user_id: none, creature: :snail },
    ],
    rounds: [Round { flakes, order: [:crab, :eel, :snail] }],
    moved_at: tx.now,
  }

  var db = State {}, change = tx
  db.seals.insert(("1", 1, "ann"), Private("ann", Seal { depth: anns_depth }))
  play_on(edit db, edit change, "1", game)
  db.games.get("1")?.rounds[0].depths else []
}

test "with the same luck, the computer goes to the same depth whatever has been sealed" {
  var choices = Set<List<Depth>>()
  for second in 0..30 {
    // A fake's luck goes by its time.
    tx = saved_state.fake_tx("ann", Moment.epoch() + 1s * second)
    outcomes = Depth.all.map(depth => revealed(copy tx, [2, 6, 1, 3, 4], depth))
    expect outcomes.map(depths => depths[0]) == Depth.all
    expect outcomes.all(depths => depths[1..] == outcomes[0][1..])
    choices.add(outcomes[0][1..])
  }

  expect choices.size >= 5  // Its luck does matter.
}

import server/scenarios { Reply, TestClient, wait }
import ./absence
import ./account { joined }
import ./game_view { GameView }
import ./helpers { hosted_by, view_of }
import ./main { play }
import ./moves
import ./seating

type Move = seal(Depth) | eat(position: Few) | step_away | come_back | hurry_after_a_wait
type Few = Int where 0 <= it <= 2

fn make(player: TestClient, game: GameView, move: Move) -> Reply {
  player.post_call(match move {
    :seal(depth) => Server.moves.seal(game.id, game.rounds.size, depth)
    :eat(position) => Server.moves.eat(game.id, game.rounds.size, position)
    :step_away => Server.absence.step_away(game.id, true)
    :come_back => Server.absence.come_back(game.id)
    :hurry_after_a_wait => {
      wait(2m)
      Server.absence.hurry(game.id)
    }
  })
}

test "whatever three players try, the game is over or is waiting for someone who is here" (
  tries: [(Few, Move); 40],
) with scenarios {
  set_time_limit(2m)
  play(() => {
    everyone = [joined("ann"), joined("bo"), joined("cy")]
    id = hosted_by(everyone[0], everyone[1..], round_count: 4)
    everyone[0].send(Server.seating.add_computer(id))
    everyone[0].send(Server.moves.start(id))
    for (who, move) in tries {
      before = view_of(everyone[who], id)
      status = make(everyone[who], before, move).status()
      after = view_of(everyone[who], id)
      expect status == 200 or (status == 400 and after == before)
      expect after.is_over == after.awaited.is_empty()
      expect not after.players.any(
        it => after.awaited.has(it.creature) and (it.is_away or it.is_computer)
      )
    }
  })
}

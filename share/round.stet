// A round is kept as the moves that everyone has seen, and the rest is worked out from those.
// Sealed depths aren't here, so all of it may be shown to any player.
import calls
import ./creatures { Creature }
import ./depths { Depth }
import ./feeding { Diver, Feeding }

pub data Round {
  flakes: List<Int>,
  order: List<Creature>,     // the posted order, which breaks ties at a depth
  depths: List<Depth> = [],  // in the posted order, once they've been revealed
  picks: List<Int> = [],     // the position of each piece that has been eaten, in turn
} where depths.size == order.size or (depths.is_empty() and picks.is_empty())

pub fn Round.is_sealed(self) -> Bool { @depths.is_empty() }

// What the brief says is left of a row, once the first few divers have each taken a piece.
spec fn row_after(flakes: [Int], divers: [Diver], picks: [Int], turns: Int) -> [Int] {
  if not (1 <= turns <= picks.size) { return flakes }
  offered = row_after(flakes, divers, picks, turns - 1)
  position = picks[turns - 1]
  if not (0 <= position < offered.size) { return offered }
  left = offered[..position] + offered[position + 1..]
  sinks = turns < divers.size and divers[turns].depth != divers[turns - 1].depth
  if sinks { paired(left) } else { left }
}

spec fn paired(row: [Int]) -> [Int] {
  range_list(0, (row.size + 1) / 2).map(i => row[2 * i] + (row.get(2 * i + 1) else 0))
}

// The feeding so far. While the depths are sealed, it has no divers.
pub fn Round.feeding(self) -> Feeding {
  claim result.flakes == @flakes

  // Each creature is at its own depth.
  spec as_posted =
    range_list(0, @depths.size).map(i => Diver { creature: @order[i], depth: @depths[i] })
  claim is_permutation(result.divers, as_posted)
  claim keeps_ties(result.divers, as_posted, (a, b) => a.depth.meters < b.depth.meters)
  claim every i in 1..result.divers.size {
    result.divers[i - 1].depth.meters <= result.divers[i].depth.meters
  }

  // The meals are the saved picks, each from the row that the picks before it left.
  claim result.meals.size == @picks.size
  claim every turn in 0..@picks.size {
    result.meals[turn].position == @picks[turn]
      and row_after(@flakes, result.divers, @picks, turn).get(@picks[turn])
        == result.meals[turn].value
  }

  claim result.row == row_after(@flakes, result.divers, @picks, @picks.size)

  posted = List.filled_by(@depths.size, i => Diver { creature: @order[i], depth: @depths[i] })
  var replay = Feeding(@flakes, posted)
  for done, position in @picks {
    invariant replay.meals.size == done
    invariant replay.row == row_after(@flakes, replay.divers, @picks, done)
    invariant every turn in 0..done {
      replay.meals[turn].position == @picks[turn]
        and row_after(@flakes, replay.divers, @picks, turn).get(@picks[turn])
          == replay.meals[turn].value
    }

    if not replay.eat(position) { panic("a pick is checked before it's saved") }
  }

  replay
}

// The creature whose turn it is to take a piece.
pub fn Round.picker(self) -> Creature? {
  spec so_far = @feeding()
  claim result
    == if so_far.row.is_empty() { none } else { so_far.divers.get(@picks.size)?.creature }

  @feeding().next()?.creature
}

pub fn Round.is_over(self) -> Bool {
  // Nobody goes hungry while a piece is left.
  claim result == (@depths.size > 0 and (@picks.size == @order.size or @feeding().row.is_empty()))

  not @is_sealed() and @picker() is none
}

pub fn Round.pick(edit self, creature: Creature, position: Int) {
  spec before = (old self).feeding()
  claim succeeds == (before.next()?.creature == creature and 0 <= position < before.row.size)
  claim @picks == if succeeds { old @picks + [position] } else { old @picks }
  claim @flakes == old @flakes and @order == old @order and @depths == old @depths

  so_far = @feeding()
  if so_far.next()?.creature != creature {
    if @is_sealed() {
      fail calls.invalid("Nobody eats until everyone has chosen a depth.")
    }

    fail calls.invalid("It isn't your turn to eat.")
  }

  if not (0 <= position < so_far.row.size) { fail calls.invalid("That piece isn't there.") }
  @picks.push(position)
}

// The next round's posted order. Whoever was first goes to the back.
pub fn rotated(order: [Creature]) -> List<Creature> {
  claim result.size == order.size
  claim every i in 1..order.size { result[i - 1] == order[i] }
  claim result.last() == order.first()

  if order.is_empty() { return [] }
  var next = List<Creature>()
  next.extend(order[1..])
  next.push(order[0])
  next
}

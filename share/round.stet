// A round is kept as the moves that everyone has seen, and the rest is worked out from those.
// Sealed depths aren't here, so all of it may be shown to any player.
import calls
import ./as_told
import ./creatures { Creature }
import ./depths { Depth }
import ./feeding { Diver, Feeding }

pub data Round {
  flakes: List<Int>,
  order: List<Creature>,     // the posted order, which breaks ties at a depth
  depths: List<Depth> = [],  // in the posted order, once they've been revealed
  picks: List<Int> = [],     // the position of each piece that has been eaten, in turn
} where depths.size == order.size or (depths.is_empty() and picks.is_empty())

pub fn Round.is_sealed(self) -> Bool { @depths.is_empty() }

// There's none while the depths are sealed.
pub fn Round.depth_of(self, creature: Creature) -> Depth? {
  claim (result is none) == (@is_sealed() or not @order.has(creature))
  claim if result is some(depth) { as_told.posted(self).has(Diver { creature, depth }) }

  @depths.get(try @order.find(creature))
}

// The feeding so far. While the depths are sealed, it has no divers.
pub fn Round.feeding(self) -> Feeding {
  claim result.flakes == @flakes and result.divers == as_told.lineup(self)

  // Each creature is at its own depth.
  claim is_permutation(result.divers, as_told.posted(self))

  // The meals are the saved picks, each from the row that the picks before it left.
  claim result.meals.size == @picks.size and result.row == as_told.row_at(self, @picks.size)
  claim every turn in 0..@picks.size {
    result.meals[turn].position == @picks[turn]
      and result.meals[turn].value == as_told.piece_at(self, turn)
  }

  claim every creature: Creature {
    result.meals.sum(meal => if meal.creature == creature { meal.value } else { 0 })
      == as_told.eaten_in(self, creature)
  }

  posted = List.filled_by(@depths.size, i => Diver { creature: @order[i], depth: @depths[i] })
  prove posted == as_told.posted(self)
  var replay = Feeding(@flakes, posted)
  prove replay.divers == as_told.lineup(self)
  for done, position in @picks {
    invariant replay.meals.size == done and replay.row == as_told.row_at(self, done)
    invariant every turn in 0..done {
      replay.meals[turn].position == @picks[turn]
        and replay.meals[turn].value == as_told.piece_at(self, turn)
    }

    if not replay.eat(position) { panic("a pick is checked before it's saved") }
  }

  replay
}

// The creature whose turn it is to take a piece.
pub fn Round.picker(self) -> Creature? {
  claim result == as_told.picker(self)

  @feeding().next()?.creature
}

pub fn Round.is_over(self) -> Bool {
  claim result == as_told.is_played_out(self)

  not @is_sealed() and @picker() is none
}

pub fn Round.pick(edit self, creature: Creature, position: Int) {
  spec offered = as_told.row_at(old self, old @picks.size)
  claim succeeds == (as_told.picker(old self) == creature and 0 <= position < offered.size)
  claim @picks == if succeeds { old @picks + [position] } else { old @picks }
  claim @flakes == old @flakes and @order == old @order and @depths == old @depths

  so_far = @feeding()
  if so_far.next()?.creature != creature {
    if @is_sealed() {
      fail calls.invalid("Nobody eats until everyone has chosen a depth.")
    }

    fail calls.invalid("It isn't your turn to eat.")
  }

  if not (0 <= position < so_far.row.size) { fail calls.invalid("That piece isn't there.") }
  @picks.push(position)
}

// The next round's posted order. Whoever was first goes to the back.
pub fn rotated(order: [Creature]) -> List<Creature> {
  claim result.size == order.size
  claim every i in 1..order.size { result[i - 1] == order[i] }
  claim result.last() == order.first()
  claim as_told.moves_on(order, result)

  if order.is_empty() { return [] }
  var next = List<Creature>()
  next.extend(order[1..])
  next.push(order[0])
  next
}

// How a row of snow sinks past the creatures and is eaten. The server, the computer players and the
// page all follow a round with this.
import ./as_told
import ./creatures { Creature }
import ./depths { Depth }

pub data Diver { creature: Creature, depth: Depth }

// `position` is where the piece was in the row that its eater was offered.
pub data Meal { creature: Creature, position: Size, value: Int }

// Joins the pieces in pairs from the left. An odd one at the end stays as it is.
pub fn clump(row: [Int]) -> List<Int> {
  claim result.size == (row.size + 1) / 2
  claim every pair in 0..row.size / 2 { result[pair] == row[2 * pair] + row[2 * pair + 1] }
  claim if row.size % 2 == 1 { result.last() == row.last() }
  claim result.sum() == row.sum()

  var clumps = List<Int>()
  for pair in 0..row.size / 2 {
    invariant clumps.sum() == row[..2 * pair].sum()

    clumps.push(row[2 * pair] + row[2 * pair + 1])
  }

  if row.size % 2 == 1 { clumps.push(row[row.size - 1]) }
  clumps
}

// Puts the shallowest first. Those at the same depth keep their posted order.
pub fn feeding_order(posted: [Diver]) -> List<Diver> {
  claim is_permutation(result, posted)
  claim every i in 1..result.size { result[i - 1].depth.meters <= result[i].depth.meters }
  claim keeps_ties(result, posted, (a, b) => a.depth.meters < b.depth.meters)
  claim result == as_told.shallowest_first(posted)

  posted.sorted_by(diver => diver.depth.meters)
}

pub type Feeding {
  pub readonly flakes: List<Int>,    // as they fell
  pub readonly divers: List<Diver>,  // in the order that they eat
  pub readonly meals: List<Meal>,
  pub readonly row: List<Int>,  // what's left
}
  // No food is created or lost.
  claim @meals.sum(meal => meal.value) + @row.sum() == @flakes.sum()
  // The divers eat one piece each, and nobody is skipped.
  claim @meals.size <= @divers.size
  claim every i in 0..@meals.size { @meals[i].creature == @divers[i].creature }

pub fn Feeding.new(flakes: List<Int>, posted: [Diver]) -> Feeding {
  claim result.flakes == flakes and result.row == flakes and result.meals.is_empty()
  claim result.divers == feeding_order(posted)

  Feeding { flakes, divers: feeding_order(posted), meals: [], row: flakes }
}

// Whose turn it is. There's none once everyone has eaten, or the food has run out.
pub fn Feeding.next(self) -> Diver? {
  claim (result is none) == (@row.is_empty() or @meals.size == @divers.size)
  claim if result is some(diver) { diver == @divers[@meals.size] }

  if @row.is_empty() { none } else { @divers.get(@meals.size) }
}

// Whether the row clumps after the piece that's taken next, on its way to someone deeper.
pub fn Feeding.clumps_next(self) -> Bool {
  eater = @divers.get(@meals.size) else return false
  follower = @divers.get(@meals.size + 1) else return false
  follower.depth != eater.depth
}

// Has the next diver eat a piece. Returns false if the feeding is over or there's no such piece.
pub fn Feeding.eat(edit self, position: Int) -> Bool {
  spec turn = old @meals.size
  spec offered = old @row
  claim result == (turn < @divers.size and 0 <= position < offered.size)
  claim @flakes == old @flakes and @divers == old @divers
  claim if not result { identical(self, old self) }
  claim if result {
    @meals.size == turn + 1
      and @meals[..turn] == old @meals
      and @meals[turn].position == position
      and @meals[turn].value == offered[position]
  }

  claim if result {
    left = offered[..position] + offered[position + 1..]
    sinks = turn + 1 < @divers.size and @divers[turn + 1].depth != @divers[turn].depth
    @row == if sinks { clump(left) } else { left }
  }

  eater = @next() else return false
  if not (0 <= position < @row.size) { return false }
  will_clump = @clumps_next()
  value = @row.remove(position)
  @meals.push(Meal { creature: eater.creature, position, value })
  if will_clump { @row = clump(@row) }
  true
}

pub fn Feeding.has_eaten(self, creature: Creature) -> Bool {
  @meals.any(meal => meal.creature == creature)
}

pub fn Feeding.eaten_by(self, creature: Creature) -> Int {
  claim result == @meals.sum(meal => if meal.creature == creature { meal.value } else { 0 })

  @meals.filter(meal => meal.creature == creature).sum(meal => meal.value)
}

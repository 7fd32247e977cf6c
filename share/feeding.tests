fn at(creature: Creature, depth: Depth) -> Diver { Diver { creature, depth } }

fn after(flakes: List<Int>, posted: [Diver], positions: [Int]) -> Feeding {
  var feeding = Feeding(flakes, posted)
  for position in positions { expect feeding.eat(position) }
  feeding
}

expect clump([]) == []
expect clump([7]) == [7]
expect clump([1, 2, 4, 8]) == [3, 12]
expect clump([1, 2, 4, 8, 16]) == [3, 12, 16]

test "the shallowest eats first, and ties go by the posted order" {
  posted = [at(:snail, :abyss), at(:eel, :twilight), at(:crab, :abyss), at(:squid, :twilight)]
  expect feeding_order(posted).map(diver => diver.creature) == [:eel, :squid, :snail, :crab]
}

test "the gap that a meal leaves closes before the row clumps" {
  feeding = after([1, 9, 2, 4, 8], [at(:crab, :sunlight), at(:eel, :twilight)], [1])
  expect feeding.row == [3, 12] and feeding.next() == at(:eel, :twilight)
}

test "the row clumps once between occupied depths, however far apart they are" {
  feeding = after([1, 9, 2, 4, 8], [at(:crab, :twilight), at(:eel, :trench)], [1])
  expect feeding.row == [3, 12]
}

test "nothing clumps above the first diver, within a depth, or below the last" {
  feeding = after([1, 9, 2, 4, 8], [at(:crab, :trench), at(:eel, :trench)], [1, 3])
  expect feeding.row == [1, 2, 4] and feeding.next() is none
  expect (feeding.eaten_by(:crab), feeding.eaten_by(:eel)) == (9, 8)
}

test "waiting deep brings one creature a feast, and the next nothing" {
  posted = [at(:eel, :abyss), at(:snail, :abyss), at(:crab, :sunlight)]
  var feeding = after([5, 6, 4], posted, [1, 0])
  expect [Creature.crab, :eel, :snail].map(creature => feeding.eaten_by(creature)) == [6, 9, 0]
  expect feeding.next() is none and not feeding.eat(0)
}

test "a piece that isn't there can't be eaten" {
  var feeding = Feeding([5, 6], [at(:eel, :abyss)])
  expect not feeding.eat(each(-1, 2)) and feeding.row == [5, 6]
}

// This plays a round a depth at a time, as the brief tells it, and returns the meals.
fn plain_meals(flakes: [Int], posted: [Diver], choices: [u8]) -> List<(Creature, Int)> {
  var row = flakes.map(flake => flake), meals = List<(Creature, Int)>()
  for depth in Depth.all {
    here = posted.filter(diver => diver.depth == depth)
    if here.is_empty() { continue }
    for diver in here {
      if row.is_empty() { return meals }
      meals.push((diver.creature, row.remove(Int(choices.get(meals.size) else 0) % row.size)))
    }

    row = row.chunks(2).map(pair => pair.sum())
  }

  meals
}

test "any round goes as the brief tells it" (
  values: List<u8>,
  posted: List<Diver>,
  choices: List<u8>,
) {
  flakes = values.map(value => Int(value))
  var feeding = Feeding(flakes, posted)
  while feeding.next() is not none {
    expect feeding.eat(Int(choices.get(feeding.meals.size) else 0) % feeding.row.size)
  }

  expect feeding.meals.map(meal => (meal.creature, meal.value))
    == plain_meals(flakes, posted, choices)
}

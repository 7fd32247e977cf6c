test "a row has a flake for each player and up to three more, each worth 1 to 9" {
  var rng = random.new(1), sizes = Set<Int>(), values = Set<Int>()
  for _ in 0..200 {
    row = snowfall(4, edit rng)
    sizes.add(row.size)
    for flake in row { values.add(flake) }
  }

  expect sizes == Set.of([4, 5, 6, 7]) and values == Set.of([1, 2, 3, 4, 5, 6, 7, 8, 9])
}

test "anyone may be first in the first round" {
  var rng = random.new(1), leaders = Set<Creature>()
  for _ in 0..50 { leaders.add(first_order([:crab, :eel, :snail], edit rng)[0]) }
  expect leaders.size == 3
}

expect choose_piece([2, 7, 3, 7]) == 1
expect choose_piece([4]) == 0

fn depths_chosen(flakes: List<Int>, creature: Creature) -> List<Depth> {
  round = Round { flakes, order: [:crab, :eel, :snail] }
  List.filled_by(100, seed => choose_depth(round, creature, u64(seed)))
}

test "it races for one rich flake, and waits below an even row" {
  expect depths_chosen([1, 9, 1], :snail).count(depth => depth is :sunlight | :twilight) > 80
  expect depths_chosen([3, 3, 3, 3, 3, 3], :snail).count(depth => depth is :abyss | :trench) > 60
}

test "it doesn't always answer a row in the same way" {
  expect Set.of(depths_chosen([2, 6, 1, 3, 4], :eel)).size >= 3
}

// Every length that a row had, in order.
fn row_sizes(snow: Snow, player_count: Size) -> List<Int> {
  var rng = random.new(1), sizes = List<Int>()
  for _ in 0..200 {
    size = snowfall(snow, player_count, edit rng).size
    if not sizes.has(size) { sizes.push(size) }
  }

  sizes.sorted()
}

test row_sizes {
  :light, 2    => [2, 3, 4, 5]
  :heavy, 2    => [4, 5, 6, 7]
  :blizzard, 2 => [6, 7, 8, 9]
  :light, 4    => [4, 5, 6, 7]
  :light, 8    => [8, 9, 10, 11]
  :heavy, 8    => [16, 17, 18, 19]
  :blizzard, 8 => [24, 25, 26, 27]
}

// Whether a count is within a tenth of what the odds would give.
fn is_about(count: Int, expected: Int) -> Bool { (count - expected).abs() * 10 <= expected }

test "a flake is worth 1 to 9, with the same odds in any snow" {
  snow = Snow.all[each(0..3)]
  var rng = random.new(1), flakes = List<Int>()
  while flakes.size < 34_000 { flakes.extend(snowfall(snow, 4, edit rng)) }
  expect flakes.all(flake => 1 <= flake <= 9)
  for i, in_seventeen in [3, 4, 3, 2, 1, 1, 1, 1, 1] {
    expect is_about(flakes.count(flake => flake == i + 1), 2_000 * in_seventeen)
  }
}

test "in Changing weather, no three rounds that go together have a kind twice" (seed: u64) {
  var rng = random.new(seed)
  for round_count in 1..=12 {
    forecast = changing_snow(round_count, edit rng)
    expect forecast.size == round_count
    expect forecast.chunks(3).all(three => Set.of(three).size == three.size)
  }
}

// There are 6 orders for a three or a last two, and 3 for a last one.
test "every forecast that Changing weather allows is equally likely" {
  (round_count, possible) = each((1, 3), (2, 6), (3, 6), (4, 18), (5, 36), (6, 36))
  var rng = random.new(1), counts = Map<List<Snow>, Int>()
  for _ in 0..2_000 * possible {
    counts.get_or_insert(changing_snow(round_count, edit rng), 0) += 1
  }

  expect counts.size == possible and counts.all((_, count) => is_about(count, 2_000))
}

test "anyone may be first in the first round" {
  var rng = random.new(1), leaders = Set<Creature>()
  for _ in 0..50 { leaders.add(first_order([:crab, :eel, :snail], edit rng)[0]) }
  expect leaders.size == 3
}

test "a round goes from sealed depths, through each creature's pick, to its end" {
  var round = Round { flakes: [2, 7, 3, 1], order: [:crab, :eel] }
  expect round.is_sealed() and round.picker() is none and not round.is_over()
  round.depths = [:abyss, :twilight]
  expect round.picker() == :eel and not round.is_over()
  round.picks.push(1)
  expect round.picker() == :crab and round.feeding().row == [5, 1]
  round.picks.push(0)
  expect round.is_over()
}

test "a round ends early if the food runs out" {
  depths: List<Depth> = [:sunlight, :abyss, :trench]
  expect Round { flakes: [2, 7, 3], order: [:crab, :eel, :snail], depths, picks: [0, 0] }.is_over()
}

expect rotated([:crab, :eel, :snail]) == [:eel, :snail, :crab]

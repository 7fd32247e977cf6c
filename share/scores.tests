fn summary(rounds: [Round]) -> List<Text> {
  standings([:crab, :eel, :snail], rounds).map(it => "{it.place} {it.creature.name} {it.total}")
}

fn all_at_one_depth(order: List<Creature>, flakes: List<Int>) -> Round {
  Round { flakes, order, depths: [:abyss, :abyss, :abyss], picks: [0, 0, 0] }
}

test "totals add up over the rounds, and the biggest comes first" {
  first = all_at_one_depth([:crab, :eel, :snail], [1, 2, 9])
  second = all_at_one_depth([:eel, :snail, :crab], [5, 1, 3, 8])
  expect summary([first, second]) == ["1 snail 10", "2 eel 7", "3 crab 4"]
}

test "those who tie share a place, and the next place is skipped" {
  expect summary([all_at_one_depth([:crab, :eel, :snail], [1, 4, 4])])
    == ["1 eel 4", "1 snail 4", "3 crab 1"]
}

test "a round whose depths are sealed counts for nothing yet" {
  expect summary([Round { flakes: [1, 2, 3], order: [:crab, :eel, :snail] }])
    == ["1 crab 0", "1 eel 0", "1 snail 0"]
}

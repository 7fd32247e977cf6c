import messages
import ../../share/round { Round }

with Intl = messages.English {}

pub fn players() -> List<Player> {
  [
    Player { creature: :crab, who: :person(0), name: "Ann", is_computer: false, is_host: false },
    Player { creature: :eel, who: :person(1), name: "Bo", is_computer: false, is_host: true },
    Player { creature: :snail, who: :person(2), name: "Cy", is_computer: false, is_host: false },
  ]
}

fn feeding_after(picks: List<Int>) -> Feeding {
  Round {
    flakes: [5, 6, 4],
    order: [:crab, :eel, :snail],
    depths: [:abyss, :abyss, :sunlight],
    picks,
  }.feeding()
}

test "a round's recap names who feasted and who went hungry" {
  expect recap(players(), feeding_after([1, 0]))
    == "Ann had the biggest meal, worth 9. Bo went hungry."
}

test "a player is told whether what they leave will clump" {
  expect what_follows(feeding_after([])).contains("will clump")
  expect what_follows(feeding_after([1])).contains("at this depth")
}

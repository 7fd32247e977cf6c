// Everything that's left to chance.
import random
import random { Rng }
import server/backend { Tx }
import ../share/creatures { Creature }
import ../share/weather { Snow }
import ./soundness

// Each change has its own generator, seeded by the part of a new id that can't be guessed. The seed
// is never saved or sent, so nothing that a player has seen tells them about a later draw.
pub fn fresh(edit tx: Tx) -> Rng {
  id = tx.new_id()
  random.new(id[id.size - 15..].parse_digits(16) else panic("an id is in hex"))
}

// Characters that are easily mistaken for each other, such as O and 0, are left out.
const code_characters = "ABCDEFGHJKMNPQRSTUVWXYZ23456789"

pub fn join_code(edit rng: Rng) -> Text {
  var code = ""
  for _ in 0..8 {
    at = rng.below(code_characters.size)
    code.add(code_characters[at..at + 1])
  }

  code
}

// Most flakes are scraps, so that a rich one is worth racing for.
const flake_values = [1, 1, 1, 2, 2, 2, 2, 3, 3, 3, 4, 4, 5, 6, 7, 8, 9]

const max_spare_flakes = 3

// The snow's flakes for each player, and maybe a few more. The shorter the row, the riskier it is
// to wait.
pub fn snowfall(snow: Snow, player_count: Size, edit rng: Rng) -> List<Int> {
  claim soundness.is_row_of(snow, result.size, player_count)
  claim every flake in result { 1 <= flake <= 9 }

  var flakes = List<Int>()
  for _ in 0..snow.flakes_each * player_count + rng.below(max_spare_flakes + 1) {
    flakes.push(flake_values[rng.below(flake_values.size)])
  }

  flakes
}

// The snow in each round of Changing weather. The rounds go in threes, each in an order of its own.
pub fn changing_snow(round_count: Size, edit rng: Rng) -> List<Snow> {
  claim result.size == round_count and soundness.goes_in_threes(result)

  var forecast = List<Snow>()
  while forecast.size < round_count {
    invariant forecast.size % 3 == 0 and soundness.goes_in_threes(forecast)

    var three = Snow.all.map(snow => snow)
    rng.shuffle(edit three)
    forecast.extend(three)
  }

  forecast.truncate(round_count)
  forecast
}

pub fn first_order(take creatures: List<Creature>, edit rng: Rng) -> List<Creature> {
  claim is_permutation(result, creatures)

  var order = creatures
  rng.shuffle(edit order)
  order
}

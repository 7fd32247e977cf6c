// Everything that's left to chance.
import random
import random { Rng }
import server/backend { Tx }

// Each change has its own generator, seeded by the part of a new id that can't be guessed. The seed
// is never saved or sent, so nothing that a player has seen tells them about a later draw.
pub fn fresh(edit tx: Tx) -> Rng {
  id = tx.new_id()
  random.new(id[id.size - 15..].parse_digits(16) else panic("an id is in hex"))
}

// Characters that are easily mistaken for each other, such as O and 0, are left out.
const code_characters = "ABCDEFGHJKMNPQRSTUVWXYZ23456789"

pub fn join_code(edit rng: Rng) -> Text {
  var code = ""
  for _ in 0..8 {
    at = rng.below(code_characters.size)
    code.add(code_characters[at..at + 1])
  }

  code
}

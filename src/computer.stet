// How the computer plays. It's given only the round, which is what everyone can see.
import random
import random { Rng }
import ../share/creatures { Creature }
import ../share/depths { Depth }
import ../share/feeding { Diver, Feeding }
import ../share/round { Round }

// With so few guesses it chooses sensibly, but can't be predicted.
const guess_count = 4

// Guesses where the others will go, and takes the depth that would feed `creature` best. It has no
// generator to share with its caller, so these three arguments are all that its choice depends on.
pub fn choose_depth(round: Round, creature: Creature, seed: u64) -> Depth {
  var rng = random.stream(seed, Int(creature)), guesses = List<List<Diver>>()
  for _ in 0..guess_count { guesses.push(guess_divers(round.order, edit rng)) }

  // Shuffled, so that a tie doesn't always go the same way.
  var choices = Depth.all.map(depth => depth)
  rng.shuffle(edit choices)
  best = choices.max_by(depth => {
    guesses.sum(others => likely_meal(round.flakes, others, Diver { creature, depth }))
  })

  best else panic("there are five depths")
}

fn guess_divers(order: [Creature], edit rng: Rng) -> List<Diver> {
  var divers = List<Diver>()
  for creature in order {
    divers.push(Diver { creature, depth: Depth.all[rng.below(Depth.all.size)] })
  }

  divers
}

// What `me` would eat if everyone took the biggest piece.
fn likely_meal(flakes: List<Int>, guess: [Diver], me: Diver) -> Int {
  var feeding = Feeding(flakes, guess.map(it => if it.creature == me.creature { me } else { it }))
  while feeding.next() is not none { _ = feeding.eat(choose_piece(feeding.row)) }
  feeding.eaten_by(me.creature)
}

// Returns the position of the biggest piece.
pub fn choose_piece(row: [Int]) -> Int {
  require not row.is_empty()
  claim 0 <= result < row.size and every piece in row { piece <= row[result] }

  var best = 0
  for position, piece in row {
    if piece > row[best] { best = position }
  }

  best
}

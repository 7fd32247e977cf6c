// A round as the brief tells it, worked out from the saved moves alone. Only claims use this. Keep
// it apart from the code in feeding.stet that it judges, or one slip would change both.
import ./creatures { Creature }
import ./feeding { Diver }
import ./round { Round }

// Each creature at its own depth, in the posted order.
pub spec fn posted(round: Round) -> [Diver] {
  range_list(0, round.depths.size)
    .map(i => Diver { creature: round.order[i], depth: round.depths[i] })
}

// The order in which they eat.
pub spec fn lineup(round: Round) -> [Diver] { shallowest_first(posted(round)) }

pub spec fn shallowest_first(divers: [Diver]) -> [Diver] {
  divers.sorted_by(diver => diver.depth.meters)
}

// The pieces that are on offer at a turn, counting from 0.
pub spec fn row_at(round: Round, turn: Int) -> [Int] {
  if not (1 <= turn <= round.picks.size) { return round.flakes }
  (offered, position) = (row_at(round, turn - 1), round.picks[turn - 1])
  if not (0 <= position < offered.size) { return offered }
  left = offered[..position] + offered[position + 1..]
  divers = lineup(round)
  if turn < divers.size and divers[turn].depth != divers[turn - 1].depth {
    paired(left)
  } else {
    left
  }
}

spec fn paired(row: [Int]) -> [Int] {
  range_list(0, (row.size + 1) / 2).map(i => row[2 * i] + (row.get(2 * i + 1) else 0))
}

// The piece that was picked at a turn.
pub spec fn piece_at(round: Round, turn: Int) -> Int? {
  row_at(round, turn).get(try round.picks.get(turn))
}

pub spec fn eaten_in(round: Round, creature: Creature) -> Int {
  range_list(0, round.picks.size).sum(turn => {
    if lineup(round).get(turn)?.creature == creature { piece_at(round, turn) else 0 } else { 0 }
  })
}

pub spec fn total(rounds: [Round], creature: Creature) -> Int {
  rounds.sum(round => eaten_in(round, creature))
}

// Whose turn it is. It's nobody's once everyone has eaten, or the food has run out.
pub spec fn picker(round: Round) -> Creature? {
  turn = round.picks.size
  if row_at(round, turn).is_empty() { none } else { lineup(round).get(turn)?.creature }
}

// Nobody goes hungry while a piece is left.
pub spec fn is_played_out(round: Round) -> Bool {
  round.depths.size > 0
    and (round.picks.size == round.order.size or row_at(round, round.picks.size).is_empty())
}

// Whoever was first in one round's posted order is last in the next, and the others move up.
pub spec fn moves_on(order: [Creature], next: [Creature]) -> Bool {
  next == if order.is_empty() { order } else { order[1..] + order[..1] }
}

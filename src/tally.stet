// Where each player likes to dive. A round only counts once its depths have been revealed, so a
// tally gives no sealed depth away.
import ../share/creatures { Creature }
import ../share/depths { Depth }
import ./access
import ./game { Game, Seat }
import ./state { State }

pub data Tally {
  creature: Creature,
  own_depths: List<Depth>,  // one for each round in which the player chose
  stand_ins: Size,          // the rounds in which the computer chose for a person
}

// Seals are kept for good, and none is made after the reveal. So a person chose their own depth
// just when they have a seal for that round, and there's no need to open it.
pub fn for_seat(db: State, id: Str, game: Game, seat: Seat) -> Tally {
  var own_depths = List<Depth>(), stand_ins: Size = 0
  for i, round in game.rounds {
    depth = round.depth_of(seat.creature) else continue
    if seat.user_id is none or access.has_sealed_in(db, id, i + 1, seat) {
      own_depths.push(depth)
    } else {
      stand_ins += 1
    }
  }

  Tally { creature: seat.creature, own_depths, stand_ins }
}

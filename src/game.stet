// A game as it's saved.
import calls
import ../share/creatures { Creature }
import ../share/round { Round }
import ../share/settings { Settings }

// A computer player's seat has no `user_id`.
pub data Seat { user_id: Text?, creature: Creature }

pub data Game {
  host_id: Text,
  code: Text,  // what friends join by
  settings: Settings,
  seats: List<Seat> = [],
  removed_ids: List<Text> = [],  // those whom the host has removed
  rounds: List<Round> = [],      // The last is the one that's being played.
  moved_at: Moment,
} where rounds.size <= settings.round_count

pub fn Game.has_started(self) -> Bool { not @rounds.is_empty() }

pub fn Game.is_over(self) -> Bool {
  @rounds.size == @settings.round_count and @rounds[@rounds.size - 1].is_over()
}

pub fn Game.seat_of(self, user_id: Str) -> Seat? {
  claim if result is some(seat) { @seats.has(seat) and seat.user_id == user_id }
  claim (result is none) == @seats.all(seat => seat.user_id != user_id)

  @seats.first_where(seat => seat.user_id == user_id)
}

pub fn Game.is_computer(self, creature: Creature) -> Bool {
  @seats.any(seat => seat.creature == creature and seat.user_id is none)
}

pub fn Game.is_taken(self, creature: Creature) -> Bool {
  @seats.any(seat => seat.creature == creature)
}

// Seats a person, or else a computer player, as the first creature that's free.
pub fn Game.add_seat(edit self, user_id: Text?) {
  creature = Creature.all.first_where(it => not @is_taken(it))
    else fail calls.invalid("That game is full. It has room for {Creature.all.size} players.")
  @seats.push(Seat { user_id, creature })
}

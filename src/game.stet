// A game as it's saved.
import ../share/creatures { Creature }
import ../share/settings { Settings }

// A computer player's seat has no `user_id`.
pub data Seat { user_id: Text?, creature: Creature }

pub data Game { host_id: Text, settings: Settings, seats: List<Seat>, moved_at: Moment }

pub fn Game.seat_of(self, user_id: Str) -> Seat? {
  claim if result is some(seat) { @seats.has(seat) and seat.user_id == user_id }
  claim (result is none) == @seats.all(seat => seat.user_id != user_id)

  @seats.first_where(seat => seat.user_id == user_id)
}

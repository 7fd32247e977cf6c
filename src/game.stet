// A game as it's saved.
import calls
import server/store
import ../share/as_told
import ../share/creatures { Creature }
import ../share/round { Round }
import ../share/scores
import ../share/scores { Standing }
import ../share/settings { Settings }
import ../share/weather { Snow }
import ./soundness

// A computer player's seat has no `user_id`. The computer also plays for a person who `is_away`.
pub data Seat { user_id: Text?, creature: Creature, is_away: Bool = false }

// Whether a person is making this seat's moves.
pub fn Seat.is_present(self) -> Bool { @user_id is not none and not @is_away }

// A player came back with a depth still to choose, for the first time in that round.
pub data Return { round_number: Int, at: Moment }

pub data Game {
  host_id: Text,
  code: Text,  // what friends join by
  settings: Settings,
  seats: List<Seat> = [],
  removed_ids: List<Text> = [],  // those whom the host has removed
  rounds: List<Round> = [],      // The last is the one that's being played.
  moved_at: Moment,              // when the current wait began
  rematch_code: Text? = none,
  returns: Map<Creature, Return> = Map(),  // each player's latest, which may be of an earlier round
  drawn_snow: List<Snow> = [],  // for each round, once a game of Changing weather has started
  saved_arrivals: List<Text> = [],  // the `arrivals` as they were when a seat was last given up
} where rounds.size <= settings.round_count

pub Game is store.Row { saved_arrivals as "earlier_ids" }

pub fn Game.has_started(self) -> Bool { not @rounds.is_empty() }

// The kind of snow in a round, counting from 0.
pub fn Game.snow_in(self, index: Size) -> Snow {
  claim match @settings.weather {
    :light => result == :light
    :heavy => result == :heavy
    :blizzard => result == :blizzard
    :changing => result == @drawn_snow.get(index)
  }

  @settings.weather.steady else @drawn_snow[index]
}

// The kind of snow in every round. There's none until the game starts.
pub fn Game.forecast(self) -> List<Snow> {
  claim result.size == if @has_started() { @settings.round_count } else { 0 }
  claim every i, snow in result { snow == @snow_in(i) }

  if @has_started() { List.filled_by(@settings.round_count, i => @snow_in(i)) } else { [] }
}

// The last of the rounds that the host chose has been played out.
pub spec fn Game.is_played_out(self) -> Bool {
  @rounds.size == @settings.round_count
    and @rounds.last() is some(last)
    and as_told.is_played_out(last)
}

// The game has ended, and nobody has eaten more.
pub spec fn Game.is_won_by(self, creature: Creature) -> Bool {
  @is_played_out()
    and (every seat in @seats {
      as_told.total(@rounds, seat.creature) <= as_told.total(@rounds, creature)
    })
}

pub fn Game.is_over(self) -> Bool {
  claim result == @is_played_out()

  @rounds.size == @settings.round_count and @rounds[@rounds.size - 1].is_over()
}

pub fn Game.standings(self) -> List<Standing> {
  claim is_permutation(result.map(it => it.creature), @seats.map(seat => seat.creature))
  claim every standing in result {
    standing.total == as_told.total(@rounds, standing.creature)
      and (standing.place == 1)
        == (every seat in @seats { as_told.total(@rounds, seat.creature) <= standing.total })
  }

  scores.standings(@seats.map(seat => seat.creature), @rounds)
}

pub fn Game.check_under_way(self) {
  if @is_over() { fail calls.invalid("The game is over.") }
  if not @has_started() { fail calls.invalid("The game hasn't started yet.") }
}

pub fn Game.check_in_round(self, round_number: Int) {
  if round_number != @rounds.size {
    fail calls.invalid("That move was for round {round_number}, but this is round {@rounds.size}.")
  }
}

// The round's depths have yet to be revealed.
pub fn Game.is_choosing(self) -> Bool { @rounds.last()?.is_sealed() == true }

// When this creature's player first came back to choose a depth in this round, if they have.
pub fn Game.returned_at(self, creature: Creature) -> Moment? {
  latest = try @returns.get(creature)
  if latest.round_number == @rounds.size { latest.at } else { none }
}

// This creature's player came back to choose a depth in this round, and has some of that time left.
pub spec fn Game.is_just_back(self, creature: Creature, time: Moment) -> Bool {
  back = @returns.get(creature) else return false
  @rounds.last()?.depths.is_empty() == true
    and back.round_number == @rounds.size
    and time < back.at + @settings.patience.limit
}

// When all of those whom the game is waiting for will be out of time.
pub fn Game.patient_until(self, awaited: [Creature]) -> Moment {
  spec limit = @settings.patience.limit
  claim every time: Moment {
    (time >= result)
      == (time >= @moved_at + limit and awaited.all(it => not @is_just_back(it, time)))
  }

  var since = @moved_at
  if @is_choosing() {
    for creature in awaited {
      if @returned_at(creature) is some(at) { since = max(since, at) }
    }
  }

  since + @settings.patience.limit
}

pub fn Game.seat_of(self, user_id: Str) -> Seat? {
  claim if result is some(seat) { @seats.has(seat) and seat.user_id == user_id }
  claim (result is none) == @seats.all(seat => seat.user_id != user_id)

  @seats.first_where(seat => seat.user_id == user_id)
}

pub fn Game.is_present(self, creature: Creature) -> Bool {
  @seats.any(seat => seat.creature == creature and seat.is_present())
}

pub fn Game.is_taken(self, creature: Creature) -> Bool {
  @seats.any(seat => seat.creature == creature)
}

pub fn Game.is_full(self) -> Bool { Creature.all.all(creature => @is_taken(creature)) }

// Seats a person, or else a computer player, as the first creature that's free.
pub fn Game.add_seat(edit self, user_id: Text?) {
  creature = Creature.all.first_where(it => not @is_taken(it)) else {
    message = "That game is full. It has room for {Creature.all.size} players."
    fail calls.invalid(message).with_code("game-full")
  }

  @seats.push(Seat { user_id, creature })
}

// Every person who has had a seat, in the order that they first came. The seats give that order
// until one is given up, which is why `seating.give_up_seat` saves it.
pub fn Game.arrivals(self) -> List<Text> {
  seated_ids = @seats.filter_map(seat => copy seat.user_id)
  @saved_arrivals + seated_ids.filter(id => not @saved_arrivals.has(id))
}

pub fn Game.set_away(edit self, creatures: [Creature], is_away: Bool) {
  claim identical(self, Game { ..old self, seats: @seats }) and @seats.size == (old @seats).size
  claim every i, seat in old @seats {
    identical(@seats[i], if creatures.has(seat.creature) { Seat { ..seat, is_away } } else { seat })
  }

  // These two only help to prove `State.rules` of its callers.
  claim if soundness.is_sound(old self) { soundness.is_sound(self) }
  claim @arrivals() == old @arrivals()

  for edit seat in @seats {
    if creatures.has(seat.creature) { seat.is_away = is_away }
  }
}

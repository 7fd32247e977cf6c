// What `State.rules` asks of every change to a game, whichever mutation made it. A game is none
// before it's hosted, and after it's canceled. soundness.stet has what's true of any one game.
import ../share/as_told
import ../share/creatures { Creature }
import ../share/depths { Depth }
import ../share/round { Round }
import ./game { Game, Return, Seat }
import ./soundness

// ## The host, the settings and the forecast

pub fn keeps_host_and_code(before: Game?, after: Game?) -> Bool {
  was = before else return true
  now = after else return true
  now.host_id == was.host_id and now.code == was.code
}

// A guest can only add, change or give up their own seat, and only the host starts the game.
pub fn respects_host(before: Game?, after: Game?, user_id: Str) -> Bool {
  was = before else return true
  if was.has_started() or was.host_id == user_id { return true }
  now = after else return false
  not now.has_started()
    and now.settings == was.settings
    and now.removed_ids == was.removed_ids
    and now.seats.filter(it => it.user_id != user_id)
      == was.seats.filter(it => it.user_id != user_id)
}

pub fn keeps_setup(before: Game?, after: Game?) -> Bool {
  was = before else return true
  if not was.has_started() { return true }
  now = after else return false
  now.settings == was.settings
    and now.drawn_snow == was.drawn_snow
    and who_sits(now) == who_sits(was)
}

fn who_sits(game: Game) -> List<(Text?, Creature)> {
  game.seats.map(seat => (seat.user_id, seat.creature))
}

// No player is misled. Whatever a change that keeps these rules does, the forecast that they were
// shown stays the same, and is true of every row.
pub proof fn forecast_comes_true(was: Game, now: Game) {
  require was.has_started() and soundness.follows_forecast(was)
  require keeps_setup(was, now) and soundness.follows_forecast(now)
  claim every i in 0..was.settings.round_count { now.snow_in(i) == was.snow_in(i) }
  claim every i, round in now.rounds {
    soundness.is_row_of(was.snow_in(i), round.flakes.size, was.seats.size)
  }
}

// ## Seating

// Not even the host seats another person, or picks their creature.
pub fn seats_are_chosen(before: Game?, after: Game?, user_id: Str) -> Bool {
  now = after else return true
  now.seats.all(seat => {
    seat.user_id is none
      or seat.user_id == user_id
      or (before is some(was)
        and was.seats.any(it => it.user_id == seat.user_id and it.creature == seat.creature))
  })
}

// Anyone who loses their seat, and didn't give it up themselves, is recorded as removed.
pub fn records_removals(before: Game?, after: Game?, user_id: Str) -> Bool {
  was = before else return true
  now = after else return true
  was.seats.all(seat => {
    seat.user_id is not some(id)
      or id == user_id
      or now.removed_ids.has(id)
      or now.seats.any(it => it.user_id == id)
  })
}

// Those whom the host has removed are remembered, and aren't seated again.
pub fn keeps_removed_out(before: Game?, after: Game?) -> Bool {
  was = before else return true
  now = after else return true
  was.removed_ids.all(id => {
    now.removed_ids.has(id)
      and (was.seats.any(it => it.user_id == id) or now.seats.all(it => it.user_id != id))
  })
}

// Screens know people by the order that they first came in, so that's only ever added to.
pub fn keeps_arrivals(before: Game?, after: Game?) -> Bool {
  was = (before else return true).arrivals()
  now = (after else return true).arrivals()
  was.size <= now.size and now[..was.size] == was
}

pub proof fn arrivals_stay_kept(first: Game, second: Game, third: Game) {
  require keeps_arrivals(first, second) and keeps_arrivals(second, third)
  claim keeps_arrivals(first, third)
}

// ## Seals

pub fn may_seal(before: Game?, round_number: Int, user_id: Str) -> Bool {
  was = before else return false
  round_number == was.rounds.size
    and was.rounds.last()?.depths.is_empty() == true
    and was.seats.any(seat => seat.user_id == user_id and not seat.is_away)
}

// Each person in a round that has just been revealed is at the depth that they sealed, and only
// those who are away have sealed none. `sealed` takes a round's number and a user's id.
pub fn reveals_seals(before: Game?, after: Game?, sealed: fn(Int, Str) -> Depth?) -> Bool {
  now = after else return true
  every i in 0..now.rounds.size {
    now.rounds[i].is_sealed()
      or before?.rounds.get(i)?.is_sealed() == false
      or now.seats.all(
        seat => seat.user_id is not some(user_id)
          or is_at(now.rounds[i], seat, sealed(i + 1, user_id))
      )
  }
}

pub fn is_at(round: Round, seat: Seat, sealed: Depth?) -> Bool {
  place = round.order.find(seat.creature) else return false
  if sealed is none { seat.is_away } else { round.depths.get(place) == sealed }
}

// ## Moves

pub fn keeps_moves(before: Game?, after: Game?) -> Bool {
  was = before else return true
  now = after else return not was.has_started()
  was.rounds.size <= now.rounds.size
    and (every i in 0..was.rounds.size { continues(was.rounds[i], now.rounds[i]) })
}

fn continues(was: Round, now: Round) -> Bool {
  now.flakes == was.flakes
    and now.order == was.order
    and (was.is_sealed() or now.depths == was.depths)
    and was.picks.size <= now.picks.size
    and now.picks[..was.picks.size] == was.picks
}

// Wherever a person who is here had a choice of pieces, it was that person who made it. With no
// `user_id`, it says that no person's piece was chosen at all.
pub spec fn has_own_picks(before: Game?, now: Game, user_id: Text?) -> Bool {
  every i, round in now.rounds {
    every turn in (before?.rounds.get(i)?.picks.size else 0)..round.picks.size {
      is_own_pick(now.seats, before_turn(round, turn), round.picks[turn], user_id)
    }
  }
}

pub spec fn is_own_pick(seats: [Seat], so_far: Round, position: Int, user_id: Text?) -> Bool {
  eater = as_told.picker(so_far) else return false
  offered = as_told.row_at(so_far, so_far.picks.size)
  0 <= position < offered.size
    and (offered.size == 1
      or (any seat in seats {
        seat.creature == eater and (seat.user_id is none or seat.is_away or seat.user_id == user_id)
      }))
}

// The same two as code that can run. They replay the round with the game's own code, where those
// above go by as_told.stet. The claims check one against the other, so keep them apart.
pub fn has_own_picks_by_replay(before: Game?, after: Game?, user_id: Str) -> Bool {
  claim result == (after is not some(now) or has_own_picks(before, now, user_id))

  now = after else return true
  for i, round in now.rounds {
    earlier_count = before?.rounds.get(i)?.picks.size else 0
    for turn in earlier_count..round.picks.size {
      if not is_own_pick_by_replay(
        now.seats,
        before_turn(round, turn),
        round.picks[turn],
        user_id,
      ) {
        return false
      }
    }
  }

  true
}

fn is_own_pick_by_replay(seats: [Seat], so_far: Round, position: Int, user_id: Str) -> Bool {
  claim result == is_own_pick(seats, so_far, position, user_id)

  feeding = so_far.feeding()
  eater = feeding.next() else return false
  0 <= position < feeding.row.size
    and (feeding.row.size == 1 or seats.any(seat => {
      seat.creature == eater.creature
        and (seat.user_id is none or seat.is_away or seat.user_id == user_id)
    }))
}

pub fn before_turn(round: Round, turn: Size) -> Round {
  require turn <= round.picks.size

  Round { ..round, picks: round.picks[..turn] }
}

// ## Patience and hurrying

// The time that patience is counted from is that of the game's latest step, and nothing else
// moves it. Sealing a depth isn't a step until it's the last.
pub fn keeps_time(before: Game?, after: Game?, time: Moment) -> Bool {
  now = after else return true
  was = before else return now.moved_at == time
  now.moved_at == if now.rounds == was.rounds { was.moved_at } else { time }
}

// People come and go as they like, but anyone else has to wait before replacing them.
pub fn respects_patience(before: Game?, after: Game?, user_id: Str, time: Moment) -> Bool {
  was = before else return true
  now = after else return true
  now.seats.all(seat => not is_hurried(was, seat, user_id) or has_had_time(was, seat, time))
}

// The whole patience has passed since the game's latest step and, for a depth, since this player's
// first return in the round.
fn has_had_time(game: Game, seat: Seat, time: Moment) -> Bool {
  limit = game.settings.patience.limit
  if time < game.moved_at + limit { return false }
  back = game.returns.get(seat.creature) else return true
  game.rounds.last()?.is_sealed() != true
    or back.round_number != game.rounds.size
    or time >= back.at + limit
}

// Someone else is only sent away if the game was waiting for them, and by a player whom it wasn't
// waiting for. `has_sealed` takes a round's number and a user's id.
pub fn hurries_only_the_late(
  before: Game?,
  after: Game?,
  user_id: Str,
  has_sealed: fn(Int, Str) -> Bool,
) -> Bool {
  was = before else return true
  now = after else return true
  if not now.seats.any(seat => is_hurried(was, seat, user_id)) { return true }
  round = was.rounds.last() else return false
  picker = round.picker()
  now.seats.all(
    seat => not is_hurried(was, seat, user_id) or is_awaited(was, picker, seat, has_sealed)
  )
    and was.seats.any(
      seat => seat.user_id == user_id
        and not seat.is_away
        and not is_awaited(was, picker, seat, has_sealed)
    )
}

fn is_hurried(was: Game, seat: Seat, user_id: Str) -> Bool {
  seat.is_away and seat.user_id != user_id and not was.seats.has(seat)
}

fn is_awaited(game: Game, picker: Creature?, seat: Seat, has_sealed: fn(Int, Str) -> Bool) -> Bool {
  if game.rounds.last()?.is_sealed() != true { return picker == seat.creature }
  seat.user_id is some(user_id) and not has_sealed(game.rounds.size, user_id)
}

// ## Coming back

pub fn returns_are_own(before: Game?, after: Game?, user_id: Str) -> Bool {
  was = before else return true
  now = after else return true
  not was.has_started()
    or was.seats.all(seat => not seat.is_away or seat.user_id == user_id or now.seats.has(seat))
}

// A player's first return in a round, with a depth still to choose, is saved with its true time.
// Nothing else adds, moves or removes one.
pub fn records_returns(
  before: Game?,
  after: Game?,
  time: Moment,
  has_sealed: fn(Int, Str) -> Bool,
) -> Bool {
  now = after else return true
  was = before else return now.returns.is_empty()
  number = was.rounds.size
  Creature.all.all(creature => {
    earlier = was.returns.get(creature)
    is_first = earlier?.round_number != number and is_back_to_choose(was, now, creature, has_sealed)
    now.returns.get(creature)
      == if is_first { some(Return { round_number: number, at: time }) } else { earlier }
  })
}

fn is_back_to_choose(
  was: Game,
  now: Game,
  creature: Creature,
  has_sealed: fn(Int, Str) -> Bool,
) -> Bool {
  was.rounds.last()?.is_sealed() == true
    and now.seats.any(seat => seat.creature == creature and not seat.is_away)
    and was.seats.any(seat => {
      seat.creature == creature and seat.is_away and is_awaited(was, none, seat, has_sealed)
    })
}

// Nobody can stall a game for good. However a change that keeps these rules sends people away or
// brings them back, a player who has come back in this round gains no more time, and one who gains
// any has now come back.
pub proof fn gains_time_once(
  was: Game,
  now: Game,
  time: Moment,
  sealed_ids: List<Text>,
  creature: Creature,
) {
  require now.rounds == was.rounds and was.has_started()
  require keeps_setup(was, now) and keeps_time(was, now, time)
  require records_returns(was, now, time, (_, user_id) => sealed_ids.has(user_id))

  spec is_unchanged = now.patient_until([creature]) == was.patient_until([creature])
  claim if was.returned_at(creature) is some(at) {
    is_unchanged and now.returned_at(creature) == at
  } else {
    is_unchanged or now.returned_at(creature) == time
  }
}

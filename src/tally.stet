// Where each player likes to dive. A round only counts once its depths have been revealed, so a
// tally gives no sealed depth away.
import ../share/creatures { Creature }
import ../share/depths { Depth }
import ../share/round { Round }
import ./access
import ./fair_play
import ./game { Game, Seat }
import ./referee
import ./soundness
import ./state { SealKey, State }

pub data Tally {
  creature: Creature,
  own_depths: List<Depth>,  // one for each round in which the player chose
  stand_ins: Size,          // the rounds in which the computer chose for a person
}

pub fn in_game(db: State, id: Str, game: Game) -> List<Tally> {
  claim result.size == game.seats.size
  claim every i, seat in game.seats { is_tally_of(result[i], db, id, game, seat) }

  // In a finished game, each adds up to the number of rounds.
  claim if soundness.has_fair_rounds(game) and game.is_played_out() {
    every tally in result {
      tally.own_depths.size + tally.stand_ins == game.settings.round_count
    }
  }

  game.seats.map(seat => count_up(game.rounds, seat.creature, own_rounds(db, id, game, seat)))
}

// Whether each round's depth is the player's own. Seals are kept for good, and none is made after
// the reveal, so it's enough to know that a person has one. They're looked up here, and not in
// count_up's loop, so that secrecy.stet can be proved.
fn own_rounds(db: State, id: Str, game: Game, seat: Seat) -> List<Bool> {
  claim result.size == game.rounds.size
  claim every i, is_own in result {
    is_own == (seat.user_id is none or access.has_sealed_in(db, id, i + 1, seat))
  }

  List.filled_by(
    game.rounds.size,
    i => seat.user_id is none or access.has_sealed_in(db, id, i + 1, seat),
  )
}

fn count_up(rounds: [Round], creature: Creature, is_own: [Bool]) -> Tally {
  require is_own.size == rounds.size
  claim counts_first(rounds.size, result, rounds, creature, is_own)

  var tally = Tally { creature, own_depths: [], stand_ins: 0 }
  for i, round in rounds {
    invariant counts_first(i, tally, rounds, creature, is_own)

    depth = round.depth_of(creature) else continue
    if is_own[i] { tally.own_depths.push(depth) } else { tally.stand_ins += 1 }
  }

  tally
}

// ## Proofs

// The tally covers the first `n` rounds.
spec fn counts_first(
  n: Size,
  tally: Tally,
  rounds: [Round],
  creature: Creature,
  is_own: [Bool],
) -> Bool {
  indexes = range_list(0, n)
  n <= rounds.size == is_own.size
    and tally.creature == creature
    and (every depth: Depth {
      tally.own_depths.count(it => it == depth)
        == indexes.count(i => is_own[i] and rounds[i].depth_of(creature) == depth)
    })
    and tally.stand_ins
      == indexes.count(i => not is_own[i] and rounds[i].depth_of(creature) is not none)
    and if rounds.all(round => round.depth_of(creature) is not none) {
      tally.own_depths.size + tally.stand_ins == n
    }
}

// Each revealed round counts once: for the player's own depth, or else as a stand-in.
pub spec fn is_tally_of(tally: Tally, db: State, id: Str, game: Game, seat: Seat) -> Bool {
  indexes = range_list(0, game.rounds.size)
  tally.creature == seat.creature
    and (every depth: Depth {
      tally.own_depths.count(it => it == depth)
        == indexes.count(i => own_depth_in(db, id, game, seat, i) == depth)
    })
    and tally.stand_ins == indexes.count(i => {
      game.rounds[i].depth_of(seat.creature) is not none
        and own_depth_in(db, id, game, seat, i) is none
    })
}

// The depth that a round, counting from 0, adds to a player's own.
spec fn own_depth_in(db: State, id: Str, game: Game, seat: Seat, index: Size) -> Depth? {
  if seat.user_id is not none and not access.has_sealed_in(db, id, index + 1, seat) { return none }
  game.rounds.get(index)?.depth_of(seat.creature)
}

// A depth that the computer chose never counts as a person's own. Whatever a change that keeps
// these rules does, a round that it reveals adds just what they had sealed, if anything. After
// that, it makes no difference that they come back, or try to seal one late.
pub proof fn counts_only_what_was_sealed(
  before: State,
  after: State,
  id: Text,
  was: Game,
  now: Game,
  seat: Seat,
  index: Size,
) {
  require now.seats.has(seat) and seat.user_id is not none and index < now.rounds.size
  require state.has_own_seals(after.seals) and fair_play.keeps_moves(was, now)
  require referee.reveals_as_sealed(after, id, was, now)
  require every number: Int, user_id: Text {
    after.seals.row((id, number, user_id)) == before.seals.row((id, number, user_id))
      or fair_play.may_seal(was, number, user_id)
  }

  claim own_depth_in(after, id, now, seat, index)
    == if now.rounds[index].is_sealed() {
      none
    } else if was.rounds.get(index)?.is_sealed() == false {
      own_depth_in(before, id, was, seat, index)
    } else {
      access.in_seal(after, id, index + 1, seat)
    }
}

// What's in the seals makes no difference, as secrecy.stet needs to know.
pub proof fn opens_no_seal(one: State, other: State, id: Text, game: Game) {
  require every key: SealKey {
    (one.seals.row(key) is none) == (other.seals.row(key) is none)
  }

  claim identical(in_game(one, id, game), in_game(other, id, game))

  prove every seat in game.seats {
    identical(own_rounds(one, id, game, seat), own_rounds(other, id, game, seat))
  }
}

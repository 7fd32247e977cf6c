// Proofs that a sealed depth stays sealed. Nothing calls them. Each makes a call twice, with a
// different depth in someone else's seal, and claims that the user is told just the same.
import calls { Seen }
import server/backend { Tx, User }
import server/private_rows { Private }
import ../share/creatures { Creature }
import ../share/depths { Depth }
import ../share/settings { Settings }
import ../share/weather { Weather }
import ./absence
import ./game { Game }
import ./game_list
import ./game_view
import ./lobby
import ./moves
import ./players { Player, Who }
import ./referee
import ./seating
import ./state { Seal, SealKey, State }
import ./tally

// Any data, any caller, any seal, and any depth that might have been in it instead.
pub data Case {
  db: State,
  tx: Tx,
  user: User,
  key: SealKey,
  other: Depth,
  any_id: Text,      // the game that's compared after a mutation
  any_key: SealKey,  // and the seal
}

pub type Verdict = ProofOnly<Bool>

// The same data, but for the depth in one seal that isn't the user's. Its claims only help the
// proofs below, by saying what's the same in both worlds.
fn other_world(case: Case) -> State {
  claim every id: Text, game: Game, creature: Creature {
    referee.is_waiting_for(result, id, game, creature)
      == referee.is_waiting_for(case.db, id, game, creature)
  }

  claim every id: Text, game: Game {
    identical(referee.awaited(result, id, game), referee.awaited(case.db, id, game))
  }

  claim every id: Text, game: Game {
    identical(tally.in_game(result, id, game), tally.in_game(case.db, id, game))
  } by {
    tally.opens_no_seal(result, case.db, id, game)
  }

  var other = copy case.db
  if case.db.seals.get(case.key) is some(seal) and seal.owner != case.user.id {
    other.seals.put(case.key, Private(seal.owner, Seal { depth: case.other }))
  }

  other
}

type Outcome<T, E> = replied(T) | refused(E)

fn outcome<T, E>(call: fn() -> T fails E) -> Outcome<T, E> {
  :replied(call() catch refusal { return :refused(refusal) })
}

// ## Queries
// Add a proof for each new one that reads a game.

pub fn on_screen(case: Case, id: Text) -> Verdict fails nothing {
  claim result

  answers_agree(case, db => game_view.show(case.user, db, case.tx.now, id))
}

pub fn in_unfinished(case: Case) -> Verdict fails nothing {
  claim result

  answers_agree(case, db => game_list.unfinished(case.user, db))
}

pub fn in_history(case: Case, before: Text?) -> Verdict fails nothing {
  claim result

  answers_agree(case, db => game_list.history(case.user, db, before))
}

pub fn in_invitation(case: Case, code: Text) -> Verdict fails nothing {
  claim result

  answers_agree(case, db => lobby.invitation(case.user, db, code))
}

fn answers_agree<T, E>(case: Case, query: fn(State) -> T fails E) -> Verdict {
  other = other_world(case)
  (first, second) = (outcome(() => query(case.db)), outcome(() => query(other)))
  proof_only(identical(first, second))
}

// ## Mutations
// Add a proof for each new one that reads or changes a game.

pub fn by_host(case: Case, settings: Settings) -> Verdict fails nothing {
  claim result

  changes_agree(case, (edit db, edit tx) => lobby.host(case.user, edit db, edit tx, settings))
}

pub fn by_play_again(case: Case, id: Text) -> Verdict fails nothing {
  claim result

  changes_agree(case, (edit db, edit tx) => lobby.play_again(case.user, edit db, edit tx, id))
}

pub fn by_set_weather(case: Case, id: Text, weather: Weather) -> Verdict fails nothing {
  claim result

  changes_agree(case, (edit db, edit _) => lobby.set_weather(case.user, edit db, id, weather))
}

pub fn by_join(case: Case, code: Text) -> Verdict fails nothing {
  claim result

  changes_agree(case, (edit db, edit _) => lobby.join(case.user, edit db, code))
}

pub fn by_leave(case: Case, id: Text) -> Verdict fails nothing {
  claim result

  changes_agree(case, (edit db, edit _) => lobby.leave(case.user, edit db, id))
}

pub fn by_cancel(case: Case, id: Text) -> Verdict fails nothing {
  claim result

  changes_agree(case, (edit db, edit _) => lobby.cancel(case.user, edit db, id))
}

pub fn by_choose_creature(case: Case, id: Text, creature: Creature) -> Verdict fails nothing {
  claim result

  changes_agree(
    case,
    (edit db, edit _) => seating.choose_creature(case.user, edit db, id, creature),
  )
}

pub fn by_add_computer(case: Case, id: Text) -> Verdict fails nothing {
  claim result

  changes_agree(case, (edit db, edit _) => seating.add_computer(case.user, edit db, id))
}

pub fn by_remove(case: Case, id: Text, seen: Seen<Player>) -> Verdict fails nothing {
  claim result

  changes_agree(case, (edit db, edit _) => seating.remove(case.user, edit db, id, seen))
}

pub fn by_start(case: Case, id: Text, seen: Seen<List<Who>>) -> Verdict fails nothing {
  claim result

  changes_agree(case, (edit db, edit tx) => moves.start(case.user, edit db, edit tx, id, seen))
}

pub fn by_seal(case: Case, id: Text, number: Int, depth: Depth) -> Verdict fails nothing {
  claim result

  changes_agree(
    case,
    (edit db, edit tx) => moves.seal(case.user, edit db, edit tx, id, number, depth),
  )
}

pub fn by_eat(case: Case, id: Text, number: Int, position: Int) -> Verdict fails nothing {
  claim result

  changes_agree(
    case,
    (edit db, edit tx) => moves.eat(case.user, edit db, edit tx, id, number, position),
  )
}

pub fn by_step_away(case: Case, id: Text, may_finish: Bool) -> Verdict fails nothing {
  claim result

  changes_agree(
    case,
    (edit db, edit tx) => absence.step_away(case.user, edit db, edit tx, id, may_finish),
  )
}

pub fn by_come_back(case: Case, id: Text) -> Verdict fails nothing {
  claim result

  changes_agree(case, (edit db, edit tx) => absence.come_back(case.user, edit db, edit tx, id))
}

pub fn by_hurry(case: Case, id: Text, number: Int, named: List<Creature>) -> Verdict fails nothing {
  claim result

  changes_agree(
    case,
    (edit db, edit tx) => absence.hurry(case.user, edit db, edit tx, id, number, named),
  )
}

// The other proofs start once a depth is in its seal. This one says that it goes nowhere else on
// its way there, whichever of two depths the user chooses.
pub fn while_sealing(case: Case, id: Text, number: Int, depth: Depth) -> Verdict fails nothing {
  claim result

  (first, one) = attempt(
    copy case.db,
    copy case.tx,
    (edit db, edit tx) => moves.seal(case.user, edit db, edit tx, id, number, depth),
  )
  (second, other) = attempt(
    copy case.db,
    copy case.tx,
    (edit db, edit tx) => moves.seal(case.user, edit db, edit tx, id, number, case.other),
  )
  proof_only(identical(first, second) and saves_agree(case, one, other, (id, number, case.user.id)))
}

fn changes_agree<T, E>(case: Case, mutation: fn(edit State, edit Tx) -> T fails E) -> Verdict {
  (first, one) = attempt(copy case.db, copy case.tx, mutation)
  (second, other) = attempt(other_world(case), copy case.tx, mutation)
  proof_only(identical(first, second) and saves_agree(case, one, other, case.key))
}

// The depth in the `secret` seal isn't copied to where a later query could show it: any game is
// saved just the same, unless this call moves it on, and so is every name and every other seal.
spec fn saves_agree(case: Case, one: State, other: State, secret: SealKey) -> Bool {
  (id, key) = (case.any_id, case.any_key)
  identical(one.names, other.names)
    and (key == secret or identical(one.seals.row(key), other.seals.row(key)))
    and (has_moved_on(case.db, one, id) or identical(one.games.row(id), other.games.row(id)))
}

spec fn has_moved_on(before: State, after: State, id: Str) -> Bool {
  before.games.row(id) is some(was)
    and after.games.row(id) is some(now)
    and now.rounds != was.rounds
}

// What the caller is told, and the data afterwards.
fn attempt<T, E>(
  take db: State,
  take tx: Tx,
  mutation: fn(edit State, edit Tx) -> T fails E,
) -> (Outcome<T, E>, State) {
  var after = db, change = tx

  // allow(lost-edit): the change is only imagined.
  told = outcome(() => mutation(edit after, edit change))
  (told, after)
}

// What the server saves, and the rules that it follows. Rows are held in memory, and each change is
// synced to a log on disk before the reply is sent.
import server/members
import server/private_rows
import server/private_rows { Private }
import server/saved_state
import server/store
import ../share/depths { Depth }
import ../share/names { UserName }
import ./fair_play
import ./game { Game }
import ./roles { Role }
import ./soundness

// The depth that a player chose. It's kept apart from the game until everyone has chosen.
pub data Seal { depth: Depth }

// A game's id, a round's number counting from 1, and a user's id.
pub type SealKey = (Text, Int, Text)

// All but `code` are by a player's user id.
pub data GameIndexes {
  code: store.Index<Text>,
  unfinished: store.Index<Text>,
  finished: store.Index<Text>,
  won: store.Index<Text>,
}

pub GameIndexes is store.Indexes<Text, Game> {
  fn add_keys(edit self, _id: Text, game: Game) {
    claim every user_id: Text {
      @unfinished.has(user_id)
        == ((old @unfinished).has(user_id)
          or (not game.is_played_out() and game.seats.any(it => it.user_id == user_id)))
    }

    claim every user_id: Text {
      @finished.has(user_id)
        == ((old @finished).has(user_id)
          or (game.is_played_out() and game.seats.any(it => it.user_id == user_id)))
    }

    claim every user_id: Text {
      @won.has(user_id)
        == ((old @won).has(user_id)
          or (any seat in game.seats { seat.user_id == user_id and game.is_won_by(seat.creature) }))
    }

    claim every code: Text {
      @code.has(code) == ((old @code).has(code) or code == game.code)
    }

    @code.add_unique(game.code)
    (is_over, leaders) = (game.is_over(), game.standings().filter(it => it.place == 1))
    for seat in game.seats {
      user_id = seat.user_id else continue
      if is_over { @finished.add(user_id) } else { @unfinished.add(user_id) }
      if is_over and leaders.any(it => it.creature == seat.creature) { @won.add(user_id) }
    }
  }
}

pub type Games = store.Table<Text, Game, store.InMemory, GameIndexes>

pub type State {
  // By user id. Show these to others, and not email addresses.
  pub names: store.Table<Text, UserName> = store.Table(),
  pub games: Games = store.Table(),  // by id
  pub seals: store.Table<SealKey, Private<Seal>> = store.Table(),
}

pub State is store.Tables

pub const database = saved_state.Database<State>.new()

// Users sign in with an email address that they've shown is theirs. Their session is in a cookie.
pub const store_options: saved_state.Options = saved_state.Options {
  members: members.Options {
    token_transport: :cookie,
    names: :confirmed_emails,
    // So that an admin who leaves can be removed by another. Any admin can then demote or disable
    // the rest.
    top_role: Role.admin.rank(),
  },
}

pub State is saved_state.Stored {
  keeps_members = true
  keeps_jobs = true
  staff_role = Role.staff.rank()  // The lowest rank for an export that takes `Staff`.

  // This runs after every change, whichever mutation, job or sign-up made it. If a rule is broken,
  // nothing is saved. state.tests breaks each of them on purpose.
  fn rules(before: State, after: State, edit tx: saved_state.Tx) {
    // A new table won't compile until it's listed here.
    State { names, games: _, seals: _ } = after

    only_own_name = names.all_changes(before.names, (member_id, _, _) => member_id == tx.user_id)
    kept_names = tx.keeps_rule(
      "only staff can set someone else's name",
      only_own_name or tx.role >= Role.staff.rank(),
    )
    proved require kept_names

    check_seals(before, after, edit tx)
    check_setup(before, after, edit tx)
    check_seating(before, after, edit tx)
    check_moves(before, after, edit tx)
    check_absences(before, after, edit tx)

    // No mutation relies on the invariants' guards to refuse it.
    if not tx.skips_proof {
      proved require stays_valid(before, after)
    }
  }

  // A new release also tests this on the games that it starts with.
  fn invariants(before: State, after: State, edit checks: saved_state.Checks) {
    State { games, seals, .. } = after

    // `rules` already refuses a change that would break this, so it's for the rows at a start.
    checks.guard_rule(
      "a seal is kept under its owner's id",
      seals.all_changes(before.seals, (key, _, seal) => seal is none or seal?.owner == key.2),
    )

    checks.guard_rule(
      "each player has one turn in each round, and the posted order rotates",
      all_new_games(before.games, games, game => soundness.has_fair_rounds_by_replay(game)),
    )
    checks.guard_rule(
      "nobody has two seats, the host has one, and nobody plays alone",
      games.all_new_values(
        before.games,
        game => soundness.is_well_seated(game),
        is_fine => is_fine,
      ),
    )
    checks.guard_rule(
      "every row is of the kind that was forecast, and the forecast suits the weather",
      all_new_games(before.games, games, game => soundness.follows_forecast(game)),
    )

    // The proof of a start needs the seals as a step of their own.
    spec has_passed_start = before.games.size() == 0 and before.is_valid() and checks.have_passed()
    proved require if has_passed_start { has_own_seals(seals) }
    proved require if has_passed_start { after.is_valid() }
  }
}

// ## What's true of all the rows

// Whether each game that's new or changed passes a test. When the server starts, `before` is empty
// and every game is new. `all_new_values` would then give the same answer, but the prover can't
// tell from it that every row passed one of these tests, as it can from a plain loop.
fn all_new_games(before: Games, games: Games, passes: fn(Game) -> Bool) -> Bool {
  if before.size() > 0 {
    return games.all_new_values(before, passes, is_fine => is_fine)
  }

  for row in games.all() {
    if not passes(row.value()) { return false }
  }

  true
}

// What the invariants say of all the rows. The proofs of some rules rest on it.
pub spec fn State.is_valid(self) -> Bool { has_sound_games(@games) and has_own_seals(@seals) }

// `rules` asks this of every mutation, and it's proved of most with no help. A function only claims
// it where that proof needs it as a step.
pub spec fn stays_valid(before: State, after: State) -> Bool {
  if before.is_valid() { after.is_valid() }
}

spec fn has_sound_games(games: Games) -> Bool {
  every id: Text {
    if games.row(id) is some(game) { soundness.is_sound(game) }
  }
}

pub spec fn has_own_seals(seals: store.Table<SealKey, Private<Seal>>) -> Bool {
  every key: SealKey {
    if seals.row(key) is some(seal) { seal.owner == key.2 }
  }
}

pub proof fn new_state_is_valid() { claim State {}.is_valid() }

// ## The rules for a change

fn check_seals(before: State, after: State, edit tx: saved_state.Tx) {
  State { games, seals, .. } = after
  seals_stay = seals.all_old_rows(before.seals, _ => false)
  kept_seals = tx.keeps_rule("a sealed depth is never changed or withdrawn", seals_stay)
  proved require kept_seals

  is_own_seal = seals.all_changes(before.seals, (key, _, seal) => {
    key.2 == tx.user_id and seal?.owner == tx.user_id
  })

  kept_own_seals = tx.keeps_rule("nobody seals a depth for someone else", is_own_seal)
  proved require kept_own_seals

  is_in_time = seals.all_changes(before.seals, (key, _, _) => {
    fair_play.may_seal(before.games.get(key.0), key.1, key.2)
  })

  kept_in_time = tx.keeps_rule("only a player seals a depth, and before the reveal", is_in_time)
  proved require kept_in_time

  reveals_seals = games.all_changes(before.games, (id, was, now) => {
    fair_play.reveals_seals(was, now, (round_number, user_id) => {
      seals.get((id, round_number, user_id))?.read(private_rows.read_as(user_id))?.depth
    })
  })

  tx.guard_rule("depths are revealed as they were sealed, once everyone has chosen", reveals_seals)
  if not tx.skips_proof {
    proved require if before.is_valid() { reveals_seals }
  }
}

// Who hosts a game, what only they may change, and what nobody may once it has started.
fn check_setup(before: State, after: State, edit tx: saved_state.Tx) {
  (games, user_id) = (after.games, copy tx.user_id)
  kept_hosts = tx.keeps_rule(
    "nobody hosts a game in someone else's name",
    games.all_new_values(before.games, game => game.host_id, id => id == user_id),
  )
  proved require kept_hosts

  kept_identity = tx.keeps_rule(
    "a game keeps its host and its code",
    games.all_changes(before.games, (_, was, now) => fair_play.keeps_host_and_code(was, now)),
  )
  proved require kept_identity

  kept_lobby = tx.keeps_rule(
    "only the host starts or cancels a game, or changes another's seat",
    games.all_changes(before.games, (_, was, now) => fair_play.respects_host(was, now, user_id)),
  )
  proved require kept_lobby

  kept_setup = tx.keeps_rule(
    "a game that has started keeps its players, settings and forecast",
    games.all_changes(before.games, (_, was, now) => fair_play.keeps_setup(was, now)),
  )
  proved require kept_setup
}

fn check_seating(before: State, after: State, edit tx: saved_state.Tx) {
  (games, user_id) = (after.games, copy tx.user_id)
  kept_seats = tx.keeps_rule(
    "nobody is seated, or given a creature, by someone else",
    games.all_changes(before.games, (_, was, now) => fair_play.seats_are_chosen(was, now, user_id)),
  )
  proved require kept_seats

  kept_record = tx.keeps_rule(
    "someone who is unseated by another is recorded as removed",
    games.all_changes(before.games, (_, was, now) => fair_play.records_removals(was, now, user_id)),
  )
  proved require kept_record

  kept_removals = tx.keeps_rule(
    "someone whom the host has removed stays out",
    games.all_changes(before.games, (_, was, now) => fair_play.keeps_removed_out(was, now)),
  )
  proved require kept_removals

  kept_arrivals = tx.keeps_rule(
    "everyone keeps their place among a game's arrivals",
    games.all_changes(before.games, (_, was, now) => fair_play.keeps_arrivals(was, now)),
  )
  proved require kept_arrivals
}

fn check_moves(before: State, after: State, edit tx: saved_state.Tx) {
  (games, user_id) = (after.games, copy tx.user_id)
  kept_moves = tx.keeps_rule(
    "a move that has been made is never changed",
    games.all_changes(before.games, (_, was, now) => fair_play.keeps_moves(was, now)),
  )
  proved require kept_moves

  picks_are_own = games.all_changes(
    before.games,
    (_, was, now) => fair_play.has_own_picks_by_replay(was, now, user_id),
  )
  tx.guard_rule("nobody chooses someone else's piece", picks_are_own)
  if not tx.skips_proof {
    proved require if before.is_valid() { picks_are_own }
  }
}

fn check_absences(before: State, after: State, edit tx: saved_state.Tx) {
  (games, user_id, time) = (after.games, copy tx.user_id, tx.now)
  is_patient = games.all_changes(
    before.games,
    (_, was, now) => fair_play.respects_patience(was, now, user_id, time),
  )
  tx.guard_rule("nobody is hurried before the game's patience has run out", is_patient)

  hurries_the_late = games.all_changes(before.games, (id, was, now) => {
    fair_play.hurries_only_the_late(
      was,
      now,
      user_id,
      (round_number, player_id) => before.seals.has((id, round_number, player_id)),
    )
  })

  tx.guard_rule(
    "only a player who is waiting hurries anyone, and only those whom the game is waiting for",
    hurries_the_late,
  )

  returns_are_own =
    games.all_changes(before.games, (_, was, now) => fair_play.returns_are_own(was, now, user_id))
  tx.guard_rule("nobody comes back for someone else", returns_are_own)

  records_returns = games.all_changes(before.games, (id, was, now) => {
    fair_play.records_returns(
      was,
      now,
      time,
      (round_number, player_id) => before.seals.has((id, round_number, player_id)),
    )
  })

  tx.guard_rule(
    "a player gains time by their first return in a round, and only then",
    records_returns,
  )

  if not tx.skips_proof {
    proved require if before.is_valid() { is_patient }
    proved require if before.is_valid() { hurries_the_late }
    proved require if before.is_valid() { returns_are_own }
    proved require if before.is_valid() { records_returns }
  }

  kept_clock = tx.keeps_rule(
    "patience is counted from the game's latest step",
    games.all_changes(before.games, (_, was, now) => fair_play.keeps_time(was, now, time)),
  )
  proved require kept_clock
}

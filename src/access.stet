// Who may see and do what. Queries and mutations get their rows from these functions, and don't
// test the user themselves.
import calls
import server/backend { User }
import server/private_rows
import server/store
import ../share/creatures { Creature }
import ../share/depths { Depth }
import ./game { Game, Seat }
import ./state { State }

const max_unfinished_games = 30

pub spec fn is_in(played: Game, user: User) -> Bool {
  played.seats.any(it => it.user_id == user.id)
}

// The game, and the user's seat in it. Anyone else is told what they'd be if it didn't exist.
pub fn game(db: State, user: User, id: Str) -> (Game, Seat) {
  claim succeeds == (db.games.row(id) is some(row) and row.seats.any(it => it.user_id == user.id))
  claim if succeeds {
    identical(db.games.row(id), some(result.0)) and result.1.user_id == user.id
  }

  if db.games.get(id) is some(found) and found.seat_of(user.id) is some(seat) {
    return (found, seat)
  }

  fail calls.not_found(
    "You aren't in that game. It may have been canceled, or you may need its code."
  )
}

pub fn game_to_move_in(db: State, user: User, id: Str) -> (Game, Seat) {
  (found, seat) = game(db, user, id)
  found.check_under_way()
  if seat.is_away {
    fail calls.invalid("The computer is playing for you. Take over again first.")
  }

  (found, seat)
}

// The user's games that aren't over, with their ids.
pub fn unfinished_games(db: State, user: User) -> List<(Text, Game)> {
  claim every item in result {
    db.games.row(item.0) == item.1 and is_in(item.1, user) and not item.1.is_played_out()
  }

  claim every id: Text {
    if db.games.row(id) is some(found) and is_in(found, user) and not found.is_played_out() {
      result.any(it => it.0 == id)
    }
  }

  db.games.all_with_key(it => it.unfinished, user.id).to_list()
}

// A page of those that are over, with the newest first.
pub fn finished_games(db: State, user: User, cursor: Str, count: Int) -> store.Page<(Text, Game)> {
  claim if succeeds {
    every item in result.items {
      db.games.row(item.0) == item.1 and is_in(item.1, user) and item.1.is_played_out()
    }
  }

  newest_first = db.games.all_with_key(it => it.finished, user.id).reversed()
  newest_first.page(cursor, count, (id, found) => some((copy id, copy found)))
}

// How many games the user has finished, and how many of those they won.
pub fn record(db: State, user: User) -> (Int, Int) {
  (db.games.count_by(it => it.finished, user.id), db.games.count_by(it => it.won, user.id))
}

pub fn check_room_for_game(db: State, user: User) {
  if db.games.count_by(it => it.unfinished, user.id) >= max_unfinished_games {
    fail calls.forbidden(
      "You're in {max_unfinished_games} games already. Finish or leave one first."
    )
  }
}

// ## Before a game starts

pub fn is_host(user: User, hosted: Game) -> Bool { hosted.host_id == user.id }

// A game that the user is in, and that hasn't started.
pub fn lobby(db: State, user: User, id: Str) -> Game {
  (found, _) = game(db, user, id)
  check_not_started(found)
  found
}

// Where the user's seat is, in a game that they're in.
pub fn own_position(user: User, joined: Game) -> Size {
  joined.seats.find_where(seat => seat.user_id == user.id) else panic("a player has a seat")
}

pub fn hosted_lobby(db: State, user: User, id: Str) -> Game {
  found = lobby(db, user, id)
  if not is_host(user, found) { fail calls.forbidden("Only the host can do that.") }
  found
}

// The host's seat stays. Nobody else can ask for it to go, so the refusal speaks to the host.
pub fn check_may_give_up(hosted: Game, seat: Seat) {
  if seat.user_id == hosted.host_id {
    fail calls.invalid("You're the host. Cancel the game instead.")
  }
}

// A game that the user is in or may join, and its id. The code may be in any case, and have spaces
// or hyphens.
pub fn game_by_code(db: State, user: User, typed: Str) -> (Text, Game) {
  claim if succeeds {
    (id, found) = result
    db.games.row(id) == found
      and found.code == typed.upper_ascii().replace("-", "").replace(" ", "")
      and (is_in(found, user) or (found.rounds.is_empty() and not found.removed_ids.has(user.id)))
  }

  code = typed.upper_ascii().replace("-", "").replace(" ", "")
  (id, found) = db.games.find(it => it.code, code)
    else fail calls.not_found("No game has that code. Check it with the host.")
  if found.seat_of(user.id) is none {
    check_not_started(found)
    if found.removed_ids.has(user.id) {
      fail calls.forbidden("The host has removed you from that game.")
    }
  }

  (id, found)
}

// A player of a game that has ended is offered its rematch, if there's a place in it for them.
pub fn rematch_code(db: State, user: User, ended: Game) -> Text? {
  rematch = try gathering_rematch(db, ended)
  may_join = not rematch.is_full() and not rematch.removed_ids.has(user.id)
  if may_join or rematch.seat_of(user.id) is not none { copy rematch.code } else { none }
}

// Someone who was removed from a rematch can't draw the others away from it with their own.
pub fn may_offer_rematch(db: State, ended: Game) -> Bool {
  gathering_rematch(db, ended)?.is_full() else true
}

fn gathering_rematch(db: State, ended: Game) -> Game? {
  (_, rematch) = try db.games.find(it => it.code, try ended.rematch_code)
  if rematch.has_started() { none } else { rematch }
}

fn check_not_started(found: Game) {
  if found.has_started() { fail calls.forbidden("That game has already started.") }
}

// ## Sealed depths
// main.stet claims that nothing else looks inside a seal.

// That someone has chosen is no secret.
pub fn has_sealed(db: State, id: Str, played: Game, seat: Seat) -> Bool {
  has_sealed_in(db, id, played.rounds.size, seat)
}

pub fn has_sealed_in(db: State, id: Str, round_number: Int, seat: Seat) -> Bool {
  seat.user_id is some(user_id) and db.seals.has((id, round_number, user_id))
}

// The depth that the user has sealed in this round.
pub fn own_depth(db: State, user: User, id: Str, played: Game) -> Depth? {
  seal = try db.seals.get((id, played.rounds.size, user.id))
  seal.read(private_rows.read_as(user.id))?.depth
}

// Everyone who is here has chosen a depth for this round.
pub spec fn is_everyone_ready(db: State, id: Str, played: Game) -> Bool {
  every seat in played.seats {
    if not seat.is_away and seat.user_id is some(user_id) {
      db.seals.row((id, played.rounds.size, user_id)) is not none
    }
  }
}

// What a seat's player has sealed in a round. Only claims can ask.
pub spec fn in_seal(db: State, id: Str, round_number: Size, seat: Seat) -> Depth? {
  user_id = try seat.user_id
  db.seals.row((id, round_number, user_id))?.read(private_rows.read_as(user_id))?.depth
}

// Everyone's sealed depths, or none while anyone who is here has yet to choose.
pub fn open_seals(db: State, id: Str, played: Game) -> Map<Creature, Depth>? {
  claim (result is not none) == is_everyone_ready(db, id, played)
  claim if result is some(opened) {
    (every seat in played.seats {
      if in_seal(db, id, played.rounds.size, seat) is not none { opened.has(seat.creature) }
    })
      and every creature, depth in opened {
        any seat in played.seats {
          seat.creature == creature and in_seal(db, id, played.rounds.size, seat) == depth
        }
      }
  }

  if played.seats.any(seat => seat.is_present() and not has_sealed(db, id, played, seat)) {
    return none
  }

  var depths = Map<Creature, Depth>()
  for seat in played.seats {
    user_id = seat.user_id else continue
    seal = db.seals.get((id, played.rounds.size, user_id)) else continue
    if seal.read(private_rows.read_as(user_id)) is some(open) { depths[seat.creature] = open.depth }
  }

  depths
}

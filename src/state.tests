// These tests break each rule in `State.rules` on purpose. The mutations never do, so nothing else
// would notice if a rule were weakened or removed.
import ../share/settings { Settings }
import ./game { Seat }

fn anns_game(code: Text = "ONE") -> Game {
  seats: List<Seat> = [Seat { user_id: "ann", creature: :crab }]
  Game {
    host_id: "ann",
    code,
    settings: Settings { round_count: 2 },
    seats,
    moved_at: Moment.epoch(),
  }
}

fn sealed(owner: Str, depth: Depth) -> Private<Seal> { Private(owner, Seal { depth }) }

// Returns whether the rules let `user_id` make this edit, starting from a State in which Ann has
// one game.
fn is_allowed(user_id: Str, role: Int = 0, make_edit: fn(edit State)) -> Bool {
  var before = State {}
  before.games.insert("1", anns_game())
  before.seals.insert(("1", 1, "ann"), sealed("ann", :abyss))
  var after = copy before, tx = saved_state.fake_tx(user_id, Moment.epoch(), role)
  make_edit(edit after)
  saved_state.run_rules(before, after, edit tx)
  tx.broken_rule is none  // It's an Error, whose text() is the rule's message, or else its name.
}

test "only staff can set someone else's name" {
  expect is_allowed("ann", db => db.names.put("ann", "Ann"))
  expect not is_allowed("bo", db => db.names.put("ann", "Ann"))
  expect is_allowed("bo", Role.staff.rank(), db => db.names.put("ann", "Ann"))
}

test "nobody hosts a game in someone else's name" {
  expect is_allowed("ann", db => db.games.put("2", anns_game(code: "TWO")))
  expect not is_allowed("bo", db => db.games.put("2", anns_game(code: "TWO")))
}

test "a sealed depth is never changed or withdrawn" {
  expect not is_allowed("ann", db => db.seals.put(("1", 1, "ann"), sealed("ann", :trench)))
  expect not is_allowed("ann", db => db.seals.remove(("1", 1, "ann")))
}

test "nobody seals a depth for someone else" {
  expect is_allowed("bo", db => db.seals.put(("1", 1, "bo"), sealed("bo", :trench)))
  expect not is_allowed(
    "ann",
    db => db.seals.put(("1", 1, "bo"), sealed(each("ann", "bo"), :trench)),
  )
}

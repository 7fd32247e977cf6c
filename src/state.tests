// These tests break each rule in `State.rules` on purpose. The mutations never do, so nothing else
// would notice if a rule were weakened or removed.
import ../share/creatures { Creature }
import ../share/round { Round }
import ../share/settings { RoundCount, Settings }
import ../share/weather { Snow, Weather }
import ./game { Return, Seat }
import ./seating

fn gathering() -> Game {
  Game {
    host_id: "ann",
    code: "CODE",
    settings: Settings { round_count: 2 },
    seats: [Seat { user_id: "ann", creature: :crab }, Seat { user_id: "bo", creature: :eel }],
    moved_at: Moment.epoch(),
  }
}

fn playing(depths: List<Depth> = [], picks: List<Int> = []) -> Game {
  Game {
    ..gathering(),
    rounds: [Round { flakes: [1, 2, 3, 4], order: [:crab, :eel], depths, picks }],
  }
}

fn sealed(owner: Str, depth: Depth) -> Private<Seal> { Private(owner, Seal { depth }) }

// Returns the rule that `user_id` would break by this edit, or "" if there's none. The State starts
// with one game, in which Ann has sealed the abyss.
fn broken_by(
  user_id: Str,
  game: Game = playing(),
  role: Int = 0,
  make_edit: fn(edit State),
) -> Text {
  var before = State {}
  before.games.insert("1", game)
  before.seals.insert(("1", 1, "ann"), sealed("ann", :abyss))
  var after = copy before, tx = saved_state.fake_tx(user_id, Moment.epoch(), role)
  make_edit(edit after)
  saved_state.run_rules(before, after, edit tx)
  if tx.broken_rule is some(rule) { "{rule.text()}" } else { "" }
}

fn broken_by_change(user_id: Str, was: Game, now: Game) -> Text {
  broken_by(user_id, was, db => db.games.put("1", now))
}

test "only staff can set someone else's name" {
  expect broken_by("ann", db => db.names.put("ann", "Ann")) == ""
  expect broken_by("bo", db => db.names.put("ann", "Ann")).starts_with("only staff")
  expect broken_by("bo", role: Role.staff.rank(), db => db.names.put("ann", "Ann")) == ""
}

test "nobody hosts a game in someone else's name" {
  another = Game { ..gathering(), code: "OTHER", seats: gathering().seats[..1] }
  expect broken_by("ann", db => db.games.put("2", another)) == ""
  expect broken_by("bo", db => db.games.put("2", another)).starts_with("nobody hosts")
}

test "a sealed depth is never changed or withdrawn" {
  key: SealKey = ("1", 1, "ann")
  expect broken_by("ann", db => db.seals.put(key, sealed("ann", :trench))).starts_with("a sealed")
  expect broken_by("ann", db => db.seals.remove(key)).starts_with("a sealed")
}

test "nobody seals a depth for someone else" {
  key: SealKey = ("1", 1, "bo")
  expect broken_by("bo", db => db.seals.put(key, sealed("bo", :trench))) == ""
  forged = sealed(each("ann", "bo"), :trench)
  expect broken_by("ann", db => db.seals.put(key, forged)).starts_with("nobody seals")
}

fn broken_by_seal(user_id: Str, game: Game, round_number: Int) -> Text {
  broken_by(
    user_id,
    game,
    db => db.seals.put(("1", round_number, user_id), sealed(user_id, :abyss)),
  )
}

test "only a player seals a depth, and before the reveal" {
  expect broken_by_seal("bo", playing(), 1) == ""
  expect broken_by_seal("cy", playing(), 1).starts_with("only a player seals")
  expect broken_by_seal("bo", playing(), 2).starts_with("only a player seals")
  expect broken_by_seal("bo", gathering(), each(0, 1)).starts_with("only a player seals")
  expect broken_by_seal("bo", playing([:abyss, :trench]), 1).starts_with("only a player seals")
}

fn broken_by_reveal(depths: List<Depth>) -> Text {
  broken_by("bo", db => {
    db.seals.put(("1", 1, "bo"), sealed("bo", :trench))
    db.games.put("1", playing(depths))
  })
}

test "depths are revealed as they were sealed, once everyone has chosen" {
  expect broken_by_reveal([:abyss, :trench]) == ""
  expect broken_by_reveal([:trench, :trench]).starts_with("depths are revealed")
  expect broken_by_change("ann", playing(), playing([:abyss, :trench]))
    .starts_with("depths are revealed")
}

test "only the host starts or cancels a game, or changes another's seat" {
  var without_bo = gathering()
  seating.give_up_seat(edit without_bo, 1)
  expect broken_by_change("bo", gathering(), without_bo) == ""
  expect broken_by_change("ann", gathering(), Game { ..without_bo, removed_ids: ["bo"] }) == ""
  expect broken_by_change("cy", gathering(), without_bo).starts_with("only the host")
  expect broken_by_change("bo", gathering(), playing()).starts_with("only the host")
  expect broken_by("bo", gathering(), db => db.games.remove("1")).starts_with("only the host")
}

test "a game keeps its host and its code" {
  game = each(gathering(), playing())
  expect broken_by_change("bo", game, Game { ..game, host_id: "bo" }).starts_with("a game keeps")
  expect broken_by_change(each("ann", "bo"), game, Game { ..game, code: "OTHER" })
    .starts_with("a game keeps")
}

fn with_seat(game: Game, user_id: Text?) -> Game {
  Game { ..game, seats: game.seats + [Seat { user_id, creature: :snail }] }
}

test "a guest can't change the settings, add a computer or bar anyone" {
  now = each(
    Game { ..gathering(), settings: Settings { round_count: 1 } },
    in_weather(gathering(), :blizzard),
    Game { ..gathering(), removed_ids: ["cy"] },
    with_seat(gathering(), none),
  )
  expect broken_by_change("ann", gathering(), now) == ""
  expect broken_by_change("bo", gathering(), now).starts_with("only the host")
}

test "nobody is seated, or given a creature, by someone else" {
  var bo_as_snail = gathering()
  bo_as_snail.seats[1].creature = :snail
  expect broken_by_change("bo", gathering(), bo_as_snail) == ""
  expect broken_by_change("ann", gathering(), bo_as_snail).starts_with("nobody is seated")

  with_cy = with_seat(gathering(), "cy")
  expect broken_by_change("cy", gathering(), with_cy) == ""
  expect broken_by_change("ann", gathering(), with_cy).starts_with("nobody is seated")
  expect broken_by("ann", db => db.games.put("2", Game { ..gathering(), code: "OTHER" }))
    .starts_with("nobody is seated")
}

test "someone who is unseated by another is recorded as removed" {
  now = Game { ..gathering(), seats: gathering().seats[..1], removed_ids: each([], ["cy"]) }
  expect broken_by_change("ann", gathering(), now).starts_with("someone who is unseated")
}

test "someone whom the host has removed stays out" {
  was = Game { ..gathering(), removed_ids: ["cy"] }
  expect broken_by_change("di", was, with_seat(was, "di")) == ""
  expect broken_by_change("cy", was, with_seat(was, "cy")).starts_with("someone whom")
  expect broken_by_change("ann", was, gathering()).starts_with("someone whom")
}

test "everyone keeps their place among a game's arrivals" {
  now = each(
    Game { ..gathering(), seats: gathering().seats[..1] },  // so that the next to come would be Bo
    Game { ..gathering(), saved_arrivals: ["bo", "ann"] },
  )
  expect broken_by_change("bo", gathering(), now).starts_with("everyone keeps their place")
}

test "nobody has two seats, the host has one, and nobody plays alone" {
  expect broken_by_change("bo", gathering(), with_seat(gathering(), "bo"))
    .starts_with("nobody has two seats")
  without_ann = Game { ..gathering(), seats: gathering().seats[1..], saved_arrivals: ["ann"] }
  expect broken_by_change("ann", gathering(), without_ann).starts_with("nobody has two seats")

  alone = Game { ..gathering(), seats: gathering().seats[..1] }
  expect broken_by_change("ann", alone, Game {
    ..alone,
    rounds: [Round { flakes: [1], order: [:crab] }],
  }).starts_with("nobody has two seats")
}

test "a game that has started keeps its players and settings" {
  shorter = Game { ..playing(), settings: Settings { round_count: 1 } }
  emptied = Game { ..playing(), seats: [] }
  expect broken_by_change("ann", playing(), each(shorter, emptied)).contains("keeps its players")
  expect broken_by("ann", db => db.games.remove("1")).contains("keeps its players")
}

test "a move that has been made is never changed" {
  was = playing([:abyss, :trench], [0])
  var richer = copy was
  richer.rounds[0].flakes[0] = 9
  for now in [
    richer,
    playing([:abyss, :trench], [3]),
    playing([:abyss, :abyss], [0]),
    playing(),
    gathering(),
  ] {
    expect broken_by_change("ann", was, now).starts_with("a move that")
  }
}

test "nobody chooses someone else's piece" {
  (was, now) = (playing([:abyss, :trench]), playing([:abyss, :trench], [0]))
  expect broken_by_change("ann", was, now) == ""
  expect broken_by_change("bo", was, now).starts_with("nobody chooses")
  expect broken_by_change("ann", was, playing([:abyss, :trench], [0, 0]))
    .starts_with("nobody chooses")
}

test "nobody is hurried before the game's patience has run out" {
  var without_bo = playing()
  without_bo.seats[1].is_away = true
  expect broken_by_change("bo", playing(), without_bo) == ""
  expect broken_by_change("ann", playing(), without_bo).starts_with("nobody is hurried")
  overdue = Game { ..playing(), moved_at: Moment.epoch() - 2m }
  expect broken_by_change("ann", overdue, sent_away(overdue, "bo")) == ""
  nearly = Game { ..playing(), moved_at: Moment.epoch() - 2m + 1ms }
  expect broken_by_change("ann", nearly, sent_away(nearly, "bo")).starts_with("nobody is hurried")
}

fn sent_away(game: Game, user_id: Str) -> Game {
  Game {
    ..game,
    seats: game.seats.map(it => Seat { ..it, is_away: it.is_away or it.user_id == user_id }),
  }
}

fn broken_by_hurry(user_id: Str, game: Game, late_id: Str) -> Text {
  overdue = Game { ..game, moved_at: Moment.epoch() - 1h }
  broken_by_change(user_id, overdue, sent_away(overdue, late_id))
}

test "only a player who is waiting hurries anyone, and only those whom the game is waiting for" {
  // Ann has sealed, and Bo and Cy haven't.
  first_round = Round { flakes: [1, 2, 3, 4], order: [:crab, :eel, :snail] }
  choosing = Game { ..with_seat(gathering(), "cy"), rounds: [first_round] }
  expect broken_by_hurry("ann", choosing, "bo") == ""

  // It's Bo's turn to eat.
  eating = Game {
    ..choosing,
    rounds: [Round { ..first_round, depths: [:abyss, :sunlight, :trench] }],
  }

  expect broken_by_hurry(each("ann", "cy"), eating, "bo") == ""

  for broken in [
    broken_by_hurry("bo", choosing, "ann"),
    broken_by_hurry("cy", choosing, "bo"),
    broken_by_hurry("stranger", choosing, "bo"),
    broken_by_hurry("ann", sent_away(choosing, "ann"), "bo"),
    broken_by_hurry("ann", eating, "cy"),
    broken_by_hurry("ann", gathering(), "bo"),
  ] {
    expect broken.starts_with("only a player who is waiting")
  }
}

test "nobody comes back for someone else" {
  without_bo = sent_away(playing(), "bo")
  with_bo = returned(playing(), :eel)
  expect broken_by_change("bo", without_bo, with_bo) == ""
  expect broken_by_change("ann", without_bo, with_bo).starts_with("nobody comes back")
}

fn returned(game: Game, creature: Creature, ago: Duration = 0s, round_number: Int = 1) -> Game {
  var changed = copy game
  changed.returns[creature] = Return { round_number, at: Moment.epoch() - ago }
  changed
}

test "nobody is hurried for a depth before they've had the patience since their return" {
  overdue = Game { ..playing(), moved_at: Moment.epoch() - 1h }
  nearly = returned(overdue, :eel, ago: 2m - 1ms)
  expect broken_by_change("ann", nearly, sent_away(nearly, "bo")).starts_with("nobody is hurried")

  eating = Game { ..overdue, rounds: playing([:abyss, :trench], [0]).rounds }
  for was in [
    returned(overdue, :eel, ago: 2m),
    returned(overdue, :eel, round_number: 0),
    returned(overdue, :crab),
    returned(eating, :eel),
  ] {
    expect broken_by_change("ann", was, sent_away(was, "bo")) == ""
  }
}

test "a player gains time by their first return in a round, and only then" {
  (without_bo, just_back) = (sent_away(playing(), "bo"), returned(playing(), :eel))
  (back_earlier, eating) = (returned(playing(), :eel, ago: 1m), playing([:abyss, :trench]))
  expect broken_by_change("bo", sent_away(back_earlier, "bo"), back_earlier) == ""
  expect broken_by_change("bo", returned(without_bo, :eel, round_number: 0), just_back) == ""
  expect broken_by_change("bo", sent_away(eating, "bo"), eating) == ""
  expect broken_by_change("ann", sent_away(playing(), "ann"), playing()) == ""

  hosted = Game { ..gathering(), code: "OTHER", seats: gathering().seats[..1] }
  for broken in [
    broken_by_change("bo", without_bo, playing()),  // no time
    broken_by_change("bo", without_bo, returned(playing(), :eel, ago: 1ms)),  // too little
    broken_by_change("bo", without_bo, returned(playing(), :eel, ago: -1ms)),  // too much
    broken_by_change("bo", without_bo, returned(just_back, :crab)),  // for Ann too
    broken_by_change("bo", playing(), just_back),  // without having been away
    broken_by_change("bo", sent_away(back_earlier, "bo"), just_back),  // twice
    broken_by_change("bo", back_earlier, without_bo),  // so that he could have it twice
    broken_by_change("bo", sent_away(eating, "bo"), returned(eating, :eel)),  // in the feeding
    broken_by_change("ann", sent_away(playing(), "ann"), returned(playing(), :crab)),  // sealed
    broken_by("ann", db => db.games.put("2", returned(hosted, :crab))),  // in advance
  ] {
    expect broken.starts_with("a player gains time")
  }
}

test "patience is counted from the game's latest step" {
  was = Game { ..playing([:abyss, :trench]), moved_at: Moment.epoch() - 1m }
  moved = playing([:abyss, :trench], [0])
  expect broken_by_change("ann", was, moved) == ""
  for now in [
    Game { ..was, moved_at: Moment.epoch() - 1h },  // so that Ann could be hurried at once
    Game { ..was, moved_at: Moment.epoch() },       // so that she never could
    Game { ..moved, moved_at: was.moved_at },       // so that her time counted against Bo
    Game { ..moved, moved_at: Moment.epoch() + 1h },
  ] {
    expect broken_by_change("ann", was, now).starts_with("patience is counted")
  }
}

test "each player has one turn in each round, and the posted order rotates" {
  var twins = gathering()
  twins.seats[1].creature = :crab
  expect broken_by_change("bo", gathering(), twins).starts_with("each player has one turn")

  ended = playing([:abyss, :trench], [0, 0])
  expect broken_by_change("ann", ended, with_next_round(ended, [:eel, :crab])) == ""
  expect broken_by_change("ann", ended, with_next_round(ended, [:crab, :eel]))
    .starts_with("each player")
  expect broken_by_change("ann", playing(), with_next_round(playing(), [:eel, :crab]))
    .starts_with("each player")
}

test "a round has a place for each player, and for nobody else" {
  order: List<Creature> = each([:crab], [:crab, :crab], [:crab, :snail], [:crab, :eel, :eel])
  started = Game { ..gathering(), rounds: [Round { flakes: [1, 2, 3], order }] }
  expect broken_by_change("ann", gathering(), started).starts_with("each player has one turn")
}

test "the first game that's saved is checked too" {
  creature = each(Creature.crab, :eel)
  var after = State {}, tx = saved_state.fake_tx("ann", Moment.epoch())
  seats: List<Seat> = [gathering().seats[0], Seat { user_id: none, creature }]
  after.games.insert("1", Game { ..gathering(), seats })
  saved_state.run_rules(State {}, after, edit tx)
  expect (tx.broken_rule is none) == (creature != :crab)
}

fn with_next_round(game: Game, order: List<Creature>) -> Game {
  Game { ..game, rounds: game.rounds + [Round { flakes: [5, 6], order }] }
}

fn in_weather(game: Game, weather: Weather, drawn_snow: List<Snow> = []) -> Game {
  Game { ..game, settings: Settings { ..game.settings, weather }, drawn_snow }
}

// The row of 4 is both a Light one and a Heavy one, so no other rule would refuse these.
test "a game that has started keeps its weather and its forecast" {
  changing = in_weather(playing(), :changing, [:light, :heavy])
  for (was, now) in [
    (playing(), in_weather(playing(), :heavy)),
    (playing(), copy changing),
    (copy changing, in_weather(playing(), :changing, [:light, :blizzard])),
  ] {
    expect broken_by_change("ann", was, now).ends_with("settings and forecast")
  }
}

// Ann starts a game for two, with this forecast and a first row of this length.
fn broken_by_start(
  weather: Weather,
  drawn_snow: List<Snow>,
  flake_count: Size,
  round_count: RoundCount = 2,
) -> Text {
  was = Game { ..gathering(), settings: Settings { round_count, weather } }
  first = Round { flakes: List.filled(flake_count, 1), order: [:crab, :eel] }
  broken_by_change("ann", was, Game { ..was, drawn_snow, rounds: [first] })
}

test "every row is of the kind that was forecast" {
  (weather, snow, least) =
    each((Weather.light, Snow.light, 2), (:heavy, :heavy, 4), (:blizzard, :blizzard, 6))
  for count in 1..=10 {
    for broken in [
      broken_by_start(weather, [], count, 1),
      broken_by_start(:changing, [snow], count, 1),
    ] {
      expect if least <= count <= least + 3 {
        broken == ""
      } else {
        broken.starts_with("every row")
      }
    }
  }
}

test "a later row goes by its own round's forecast" {
  second = each(Snow.light, :blizzard)
  ended = in_weather(playing([:abyss, :trench], [0, 0]), :changing, [:heavy, second])
  broken = broken_by_change("ann", ended, with_next_round(ended, [:eel, :crab]))
  expect if second is :light { broken == "" } else { broken.starts_with("every row") }
}

test "a forecast suits the weather, and is only drawn as the game starts" {
  six: List<Snow> = [:heavy, :light, :blizzard, :blizzard, :heavy, :light]
  expect broken_by_start(:changing, six + [:light, :heavy], 4, 8) == ""
  lobby = in_weather(gathering(), :changing)
  for broken in [
    broken_by_start(:changing, six + [:heavy, :heavy], 4, 8),
    broken_by_start(:changing, [:light, :heavy, :light], 4, 3),
    broken_by_start(:changing, six, 4, each(5, 7)),
    broken_by_start(:changing, [], 4),
    broken_by_start(:light, [:light, :heavy], 4),
    broken_by_change("ann", lobby, in_weather(lobby, :changing, [:light, :heavy])),
  ] {
    expect broken.starts_with("every row")
  }
}

// Plays generated games on the real server and on a plain model of NOTES.md, and compares them
// after every move. The model takes only what's left to chance from the server, and shares no code
// with it.
import server/scenarios { Reply, TestClient, wait }
import ../share/creatures { Creature }
import ../share/depths { Depth }
import ../share/round { Round }
import ../share/scores
import ../share/weather { Snow, Weather }
import ./absence
import ./account { joined }
import ./game_list
import ./helpers { hosted_by, restart, start_game, view_of }
import ./main { play }
import ./moves
import ./seating

// The players are numbered by their seats. The last is a computer.
const seated = [Creature.jellyfish, :anglerfish, :crab, :octopus]
const computer_seat = 3
const round_count = 3

type Person = Int where 0 <= it <= 2
type Position = Int where 0 <= it <= 2
type Move = seal(Depth) | eat(Position) | step_away(may_finish: Bool) | come_back | hurry

type Action =
  | attempt(Person, Move)
  | due(Depth, Position)  // whichever move the game is waiting for, so that it gets somewhere
  | dawdle                // for over half of the game's patience
  | restart

type Model {
  round_number: Int = 1,
  forecast: List<Snow>,
  order: List<Int>,
  row: List<Int>,
  sealed: [Depth?; 4] = [none; 4],
  queue: List<(Int, Depth)>? = none,  // those who have yet to eat, once the depths are revealed
  is_here: [Bool; 4] = [true, true, true, false],
  totals: [Int; 4] = [0; 4],
  own_depths: List<List<Depth>> = [[], [], [], []],
  stand_ins: [Size; 4] = [0; 4],
  dawdles: Int = 0,
  dawdles_since_return: [Int?; 4] = [none; 4],  // for those who came back to choose in this round
  is_over: Bool = false,
}

fn Model.awaited(self) -> List<Int> {
  if @is_over { return [] }
  if @queue is some(queue) { return [queue[0].0] }
  [0, 1, 2].filter(who => @is_here[who] and @sealed[who] is none)
}

fn Model.is_out_of_time(self, who: Int) -> Bool {
  is_just_back = @queue is none and @dawdles_since_return[who] is some(count) and count < 2
  @dawdles >= 2 and not is_just_back
}

fn Model.come_back(edit self, who: Person) {
  if @is_here[who] { return }
  @is_here[who] = true
  if @queue is none and @sealed[who] is none and @dawdles_since_return[who] is none {
    @dawdles_since_return[who] = 0
  }
}

fn Model.dawdle(edit self) {
  @dawdles += 1
  for edit count in @dawdles_since_return { count = count.map(it => it + 1) }
}

// Returns whether the move is allowed.
fn Model.make(edit self, who: Person, move: Move) -> Bool {
  if @is_over { return false }
  late = @awaited()
  match move {
    :seal(depth) if @queue is none and late.has(who) => @sealed[who] = depth
    :eat(position) if @queue is not none and late.has(who) and position < @row.size =>
      @eat(position)
    :step_away(may_finish) if may_finish or [0, 1, 2].any(it => it != who and @is_here[it]) =>
      @is_here[who] = false
    :come_back => @come_back(who)
    :hurry if @is_here[who] and not late.has(who) and late.all(it => @is_out_of_time(it)) => {
      for other in late { @is_here[other] = false }
    }
    else => return false
  }

  true
}

fn Model.eat(edit self, position: Int) {
  edit queue = @queue else panic("the depths have been revealed")
  (who, depth) = queue.remove(0)
  @totals[who] += @row.remove(position)
  if queue.first()?.1 != depth { @row = @row.chunks(2).map(pair => pair.sum()) }
  @dawdles = 0
}

// Does what needs nobody. `drawn` gives the snowfalls, and the depths that the computer chose.
fn Model.catch_up(edit self, drawn: [Round]) {
  while not @is_over {
    queue = copy @queue else {
      if not @awaited().is_empty() { return }
      depths = List.filled_by(4, i => @sealed[@order[i]] else drawn[@round_number - 1].depths[i])
      expect depths == drawn[@round_number - 1].depths
      posted = List.filled_by(4, i => (@order[i], depths[i]))
      for (who, depth) in posted { @tally(who, depth) }
      @queue = Depth.all.flat_map(depth => posted.filter(it => it.1 == depth))
      @dawdles = 0
      continue
    }

    if queue.is_empty() or @row.is_empty() {
      @end_round(drawn)
    } else if @row.size == 1 or not @is_here[queue[0].0] {
      @eat(@row.find(@row.max() else 0) else 0)
    } else {
      return
    }
  }
}

fn Model.tally(edit self, who: Int, revealed: Depth) {
  match @sealed[who] {
    some(depth) => @own_depths[who].push(depth)
    none if who == computer_seat => @own_depths[who].push(revealed)
    none => @stand_ins[who] += 1
  }
}

fn Model.end_round(edit self, drawn: [Round]) {
  @is_over = @round_number == round_count
  if @is_over { return }
  @row = checked_row(drawn[@round_number].flakes, @forecast[@round_number])
  @round_number += 1
  @order = @order[1..] + @order[..1]
  @sealed = [none; 4]
  @dawdles_since_return = [none; 4]
  @queue = none
}

fn checked_row(flakes: List<Int>, snow: Snow) -> List<Int> {
  expect match snow {
    :light => flakes.size is 4..=7
    :heavy => flakes.size is 8..=11
    :blizzard => flakes.size is 12..=15
  }

  flakes
}

// Only the order of a Changing forecast is left to chance.
fn forecast_for(weather: Weather, drawn: List<Snow>) -> List<Snow> {
  match weather {
    :light => [:light, :light, :light]
    :heavy => [:heavy, :heavy, :heavy]
    :blizzard => [:blizzard, :blizzard, :blizzard]
    :changing => {
      expect drawn.size == 3 and Set.of(drawn).size == 3
      drawn
    }
  }
}

fn send(player: TestClient, id: Str, round_number: Int, move: Move) -> Reply {
  player.post_call(match move {
    :seal(depth) => Server.moves.seal(id, round_number, depth)
    :eat(position) => Server.moves.eat(id, round_number, position)
    :step_away(may_finish) => Server.absence.step_away(id, may_finish)
    :come_back => Server.absence.come_back(id)
    :hurry => Server.absence.hurry(id, round_number, seated)
  })
}

fn try_move(edit model: Model, everyone: [TestClient], id: Str, who: Person, move: Move) {
  status = send(everyone[who], id, model.round_number, move).status()
  expect status == if model.make(who, move) { 200 } else { 400 }
  model.catch_up(view_of(everyone[who], id).rounds)
  compare(model, everyone[who], id, who)
}

fn compare(model: Model, player: TestClient, id: Str, who: Person) {
  game = view_of(player, id)
  expect (game.is_over, game.rounds.size) == (model.is_over, model.round_number)
  expect game.forecast == model.forecast
  expect game.awaited == model.awaited().map(it => seated[it])
  expect game.my_depth == model.sealed[who]
  expect game.players[..3].map(it => not it.is_away) == model.is_here[..3]
  expect scores.standings(seated, game.rounds).all(it => it.total == model.totals[Int(it.creature)])
  expect game.tallies.map(it => it.creature) == seated
  expect game.tallies.map(it => it.own_depths) == model.own_depths
  expect game.tallies.map(it => it.stand_ins) == model.stand_ins

  (listed, history) =
    (player.send(Server.game_list.unfinished()), player.send(Server.game_list.history(none)))
  if model.is_over {
    place = 1 + model.totals.count(total => total > model.totals[who])
    expect listed.is_empty()
      and (history.played, history.won) == (1, if place == 1 { 1 } else { 0 })
    expect history.games.map(it => it.progress) == [:finished(place, model.totals[who])]
  } else {
    expect listed.map(it => it.progress) == [:playing(model.round_number, model.awaited().has(who))]
    expect (history.played, history.won) == (0, 0)
  }
}

fn due_move(model: Model, depth: Depth, position: Position) -> Move {
  if model.queue is none { :seal(depth) } else { :eat(position % model.row.size) }
}

fn play_against_model(actions: [Action], weather: Weather = :light) {
  play(() => {
    everyone = [joined("ann"), joined("bo"), joined("cy")]
    id = hosted_by(everyone[0], everyone[1..], round_count, weather)
    everyone[0].send(Server.seating.add_computer(id))
    start_game(everyone[0], id)
    first = copy view_of(everyone[0], id).rounds[0]
    forecast = forecast_for(weather, view_of(everyone[0], id).forecast)
    var model = Model {
      forecast,
      order: first.order.map(it => Int(it)),
      row: checked_row(first.flakes, forecast[0]),
    }

    for action in actions {
      match action {
        :attempt(who, move) => try_move(edit model, everyone, id, who, move)
        :due(depth, position) => if model.awaited().first() is some(who) {
          try_move(edit model, everyone, id, who, due_move(model, depth, position))
        }
        :dawdle => {
          wait(70s)
          model.dawdle()
        }
        :restart => restart()
      }
    }

    while model.awaited().first() is some(who) {
      try_move(edit model, everyone, id, who, due_move(model, Depth.all[who], 1))
    }

    for who in 0..3 { compare(model, everyone[who], id, who) }
  })
}

test "a whole game goes as the notes say, whatever its players try" (
  actions: [Action; 40],
  weather: Weather,
) with scenarios {
  set_time_limit(2m)
  play_against_model(actions, weather)
}

// A whole game seldom has a hurry soon after a return, so here Ann is waiting for Bo and Cy, who
// keep stepping away and coming back. She tries to hurry them after each wait.
type Fidget = out_and_back(is_bo: Bool) | bo_steps_away | dawdle

test "players who come and go in a round are hurried just when the notes say" (fidgets: [Fidget; 6])
    with scenarios {
  set_time_limit(2m)
  var actions: List<Action> = [:attempt(0, :seal(:trench)), :dawdle]
  for fidget in fidgets {
    match fidget {
      :out_and_back(is_bo) => {
        who: Person = if is_bo { 1 } else { 2 }
        actions.extend([:attempt(who, :step_away(false)), :attempt(who, :come_back)])
      }
      :bo_steps_away => actions.push(:attempt(1, :step_away(false)))
      :dawdle => actions.extend([:dawdle, :attempt(0, :hurry)])
    }
  }

  play_against_model(actions)
}

// A game's weather gives it a forecast, and the forecast gives each round its kind of snow.
import tasks
import test_tabs { css, role }
import server/scenarios { becomes_true, wait }
import ../share/round { Round }
import ../share/weather { Snow, Weather }
import ./account { joined, signed_in }
import ./game_list
import ./game_view { GameView }
import ./helpers {
  finish, hosted_by, play_round, restart, start_game, started_by, view_of, who_is_shown,
}
import ./lobby
import ./main { play }
import ./moves
import ./older_data { before_weather, play_with_data }

with scenarios

// A row's length gives its kind, if there are four players.
table kind_for_four(flake_count: Int) -> Snow? {
  4..=7   => :light
  8..=11  => :heavy
  12..=15 => :blizzard
  else    => none
}

fn fallen_on_four(game: GameView) -> List<Snow> {
  game.rounds.map(round => kind_for_four(round.flakes.size) else panic("no snow has such a row"))
}

test "in Light, Heavy or Blizzard weather, every round is of that kind" {
  (chosen, snow) = each((Weather.light, Snow.light), (:heavy, :heavy), (:blizzard, :blizzard))
  play(() => {
    everyone = ["ann", "bo", "cy", "di"].map(name => joined(name))
    id = started_by(everyone, 12, chosen)
    expect view_of(everyone[1], id).forecast == List.filled(12, snow)
    finish(everyone, id)
    expect fallen_on_four(view_of(everyone[1], id)) == List.filled(12, snow)
  })
}

test "everyone gets one Changing forecast at the start, which comes true despite a restart" {
  play(() => {
    everyone = ["ann", "bo", "cy", "di"].map(name => joined(name))
    id = hosted_by(everyone[0], everyone[1..], 8, :changing)
    expect view_of(everyone[0], id).forecast == []
    start_game(everyone[0], id)
    forecast = copy view_of(everyone[0], id).forecast
    expect forecast.chunks(3).map(three => Set.of(three).size) == [3, 3, 2] and forecast.size == 8
    for number in 1..=8 {
      if number == 2 { restart() }

      expect everyone.all(player => view_of(player, id).forecast == forecast)
      expect fallen_on_four(view_of(everyone[0], id)) == forecast[..number]
      play_round(everyone, id, [:sunlight, :midnight, :midnight, :trench])
    }

    expect view_of(everyone[0], id).is_over
    expect everyone.all(player => view_of(player, id).forecast == forecast)
  })
}

test "a rematch has the same weather and a forecast of its own, so each kind comes up" {
  play(() => {
    both = [joined("ann"), joined("bo")]
    var id = started_by(both, 1, :changing), kinds = Set<Snow>()
    for _ in 0..20 {
      finish(both, id)
      for snow in view_of(both[0], id).forecast { kinds.add(snow) }
      _ = both[0].send(Server.lobby.play_again(id))
      id = both[1].send(Server.lobby.play_again(id))
      expect view_of(both[1], id).settings.weather == :changing
      start_game(both[0], id)
    }

    expect kinds.size == 3
  })
}

test "a request to host that names no weather gets Light" {
  play(() => {
    ann = joined("ann")
    reply = ann.post("/_calls/lobby/host", `{"settings":{"round_count":3,"patience":"daily"}}`)
    expect view_of(ann, reply.text_at("")).settings.weather == :light
  })
}

// ## The forecast on the page

// In the forecast, and on its round's screen.
table snow_named(snow: Snow) -> (Text, Text) {
  :light    => ("Light", "Light snow")
  :heavy    => ("Heavy", "Heavy snow")
  :blizzard => ("Blizzard", "Blizzard")
}

test "everyone is shown the whole forecast from start to finish, and each round names its snow"
    with test_tabs {
  play(() => {
    everyone = ["ann", "bo", "cy", "di"].map(name => joined(name))
    id = started_by(everyone, 8, :changing)
    tabs = everyone.map(player => player.open_tab("/games/{id}"))
    at_start = tabs.map(tab => tab.texts(css("[aria-label=Forecast] li")))

    // What was shown is judged by the rows that then fell.
    finish(everyone, id)
    names = fallen_on_four(view_of(everyone[0], id)).map(snow => snow_named(snow))
    forecast = List.filled_by(8, i => "Round {i + 1} {names[i].0}")
    expect at_start == List.filled(4, forecast)

    tab = everyone[1].open_tab("/games/{id}")
    expect tab.is_visible("Play again") and tab.texts(css(".forecast li")) == forecast
    expect tab.count(css(".round-snow, .forecast [aria-current]")) == 0
    for i in 0..8 {
      tab.click(role(:tab, "{i + 1}"))
      expect tab.texts(css(".round-snow")) == [names[i].1]
      expect tab.texts(css(".forecast [aria-current]")) == [forecast[i]]
    }
  })
}

test "a forecast that never changes is given once, and each round still names its snow"
    with test_tabs {
  (weather, forecast, name) = each(
    (Weather.light, "Light in every round", "Light snow"),
    (:heavy, "Heavy in every round", "Heavy snow"),
    (:blizzard, "Blizzard in every round", "Blizzard"),
  )
  play(() => {
    both = [joined("ann"), joined("bo")]
    id = started_by(both, 12, weather)
    tab = both[1].open_tab("/games/{id}")
    expect tab.texts(css(".forecast :is(p, li)")) == [forecast]
    finish(both, id)
    tab.reload()
    expect tab.is_visible("Play again") and tab.texts(css(".forecast :is(p, li)")) == [forecast]
    tab.click(role(:tab, "5"))
    expect tab.texts(css(".round-snow")) == [name] and tab.is_visible(forecast)
  })
}

test "a Changing forecast is a list even if it has only one round" with test_tabs {
  play(() => {
    both = [joined("ann"), joined("bo")]
    id = started_by(both, 1, :changing)
    expect both[1].open_tab("/games/{id}").texts(css(".forecast :is(p, li)"))
      == ["Round 1 {view_of(both[1], id).forecast[0].label}"]
  })
}

// ## Changing the weather

test "only the host changes the weather, until the game starts, and nothing else changes with it" {
  play(() => {
    (ann, bo) = (joined("ann"), joined("bo"))
    id = hosted_by(ann, [copy bo], 3, :changing)
    var expected = view_of(bo, id)
    expected.settings.weather = :blizzard
    wait(1m)
    ann.send(Server.lobby.set_weather(id, :blizzard))
    expect view_of(bo, id) == expected

    to_light = Server.lobby.set_weather(id, :light)
    expect bo.send(to_light) fails e and e.message == "Only the host can do that."
    for stranger in [joined("cy"), signed_in("admin")] {
      expect stranger.send(to_light) fails e and e.kind is :not_found
    }

    for (name, status) in [("hail", 400), ("blizzard", 200)] {
      body = "\{\"id\":\"{id}\",\"weather\":\"{name}\"}"
      expect ann.post("/_calls/lobby/set_weather", body).status() == status
    }

    expect view_of(bo, id) == expected
    start_game(ann, id)
    expect ann.send(to_light) fails e and e.message == "That game has already started."
    play_round([copy ann, copy bo], id, [:sunlight, :abyss])
    game = view_of(bo, id)
    expect game.forecast == [:blizzard, :blizzard, :blizzard]
    expect game.rounds.map(round => round.flakes.size is 6..=9) == [true, true]
  })
}

test "a change that races the start holds for every round, or else is refused" {
  play(() => {
    everyone = ["ann", "bo", "cy", "di"].map(name => joined(name))
    var statuses = Set<Int>()
    for attempt in 0..8 {
      (id, changer) = (hosted_by(everyone[0], everyone[1..], 4), attempt % 2)
      shown = who_is_shown(view_of(everyone[0], id))
      replies = tasks.map_index(2, i => {
        everyone[0].post_call(
          if i == changer {
            Server.lobby.set_weather(id, :blizzard)
          } else {
            Server.moves.start(id, shown)
          }
        )
      })

      status = replies[changer].status()
      expect replies[1 - changer].status() == 200 and status is 200 | 403
      finish(everyone, id)
      snow: Snow = if status == 200 { :blizzard } else { :light }
      expect fallen_on_four(view_of(everyone[0], id)) == List.filled(4, snow)
      statuses.add(status)
    }

    expect statuses.size == 2  // It went each way.
  })
}

test "when the host changes the weather, an open lobby and an open invitation follow"
    with test_tabs {
  play(() => {
    (ann, bo) = (joined("ann"), joined("bo"))
    id = hosted_by(ann, [copy bo], weather: :changing)
    (host, guest) = (ann.open_tab("/games/{id}"), bo.open_tab("/games/{id}"))
    invitee = joined("cy").open_tab("/join/{view_of(ann, id).code}")
    shown = [guest.screen(), invitee.screen()]
    expect shown.all(screen => screen.contains("Changing weather"))
    expect host.texts(css("[aria-label=Weather] [aria-pressed=true]")) == ["Changing"]
    expect not guest.is_visible("Blizzard")

    host.click("Blizzard")
    expected = shown.map(screen => screen.replace("Changing weather", "Blizzard weather"))
    expect becomes_true(5s, () => [guest.screen(), invitee.screen()] == expected)
    expect host.texts(css("[aria-label=Weather] [aria-pressed=true]")) == ["Blizzard"]
    host.click("Start the game")
    expect becomes_true(5s, () => guest.count(css(".surface .flake")) is 6..=9)
  })
}

// ## Older games

test "a finished game from before there was weather is Light, and so is its rematch" {
  play_with_data(before_weather, (ann, bo) => {
    histories = [ann.send(Server.game_list.history(none)), bo.send(Server.game_list.history(none))]
    expect histories.map(it => (it.played, it.won)) == [(1, 0), (1, 1)]
    expect histories.map(it => it.games[0].progress) == [:finished(2, 5), :finished(1, 16)]
    game = view_of(bo, histories[1].games[0].id)
    expect game.settings.weather == :light and game.forecast == [:light, :light]
    expect game.rounds.map(it => it.flakes) == [[2, 2, 3, 4, 3], [3, 9, 2]]

    id = bo.send(Server.lobby.play_again(game.id))
    expect ann.send(Server.lobby.play_again(game.id)) == id
    expect view_of(ann, id).settings.weather == :light
    bo.send(Server.lobby.set_weather(id, :changing))
    expect ann.send(Server.lobby.set_weather(id, :heavy)) fails e
      and e.message == "Only the host can do that."
    expect view_of(ann, id).settings.weather == :changing
      and view_of(bo, game.id).forecast == game.forecast
  })
}

test "a running game from before there was weather keeps its seal, and goes on with Light rows" {
  play_with_data(before_weather, (ann, bo) => {
    id = copy ann.send(Server.game_list.unfinished())[1].id
    game = view_of(ann, id)
    expect game.settings.weather == :light and game.forecast == List.filled(4, Snow.light)
    expect game.my_depth == :midnight
    expect game.rounds == [
      Round {
        flakes: [2, 6, 4, 9, 4],
        order: [:anglerfish, :jellyfish],
        depths: [:sunlight, :abyss],
        picks: [0, 0],
      },
      Round { flakes: [5, 2, 2, 9, 3], order: [:jellyfish, :anglerfish] },
    ]

    expect ann.send(Server.lobby.set_weather(id, :heavy)) fails e and e.kind is :forbidden
    bo.send(Server.moves.seal(id, 2, :trench))
    expect view_of(bo, id).rounds[1].depths == [:midnight, :trench]
    finish([copy ann, copy bo], id)
    expect view_of(bo, id).rounds.map(it => it.flakes.size is 2..=5) == [true, true, true, true]
  })
}

test "a waiting game from before there was weather is Light, until its host changes that" {
  play_with_data(before_weather, (ann, bo) => {
    id = copy ann.send(Server.game_list.unfinished())[0].id
    expect view_of(bo, id).settings.weather == :light
    ann.send(Server.lobby.set_weather(id, :changing))
    start_game(ann, id)
    expect Set.of(view_of(bo, id).forecast).size == 3
  })
}

// Scenes that read each player's tally back from the page.
import test_tabs { BrowserTab, css, role }
import server/scenarios { becomes_true, wait }
import ./absence
import ./account { joined }
import ./game_list
import ./helpers {
  finish, picker, play_round, restart, start_game, started_by, started_with_computers, view_of,
}
import ./lobby
import ./main { play }
import ./moves
import ./older_data { before_tallies, play_with_data }

with scenarios, test_tabs

// The tallies that a screen shows, in seating order. A player who has none is left out.
fn shown(tab: BrowserTab) -> List<Text> {
  Creature.all.flat_map(it => tab.texts(css(".standings .creature-{it.name} .tally")))
}

test "open screens keep up with the tallies, which are the same on any tab and after a restart" {
  play(() => {
    both = [joined("ann"), joined("bo")]
    id = started_by(both, 4)
    tabs = both.map(player => player.open_tab("/games/{id}"))
    expect tabs.all(tab => tab.is_visible("Eaten so far") and shown(tab) == [])

    play_round(both, id, [:sunlight, :abyss])
    play_round(both, id, [:trench, :abyss])
    play_round(both, id, [:sunlight, :twilight])
    expected: List<Text> = ["Sunlight 2 · Trench 1", "Twilight 1 · Abyss 2"]
    for tab in tabs {
      expect becomes_true(5s, () => shown(tab) == expected)
      for number in [4, 1] {
        tab.click(role(:tab, "{number}"))
        expect tab.is_visible("Round {number} of 4") and shown(tab) == expected
      }
    }

    restart()
    for tab in tabs {
      tab.reload()
      expect shown(tab) == expected
    }
  })
}

test "a sealed depth is in nobody's tally until the reveal, and then is in it at once" {
  play(() => {
    (ann, bo) = (joined("ann"), joined("bo"))
    id = started_by([copy ann, copy bo])
    ann.send(Server.moves.seal(id, 1, :trench))
    tabs = [ann.open_tab("/games/{id}"), bo.open_tab("/games/{id}")]
    expect tabs.all(tab => tab.is_visible("Eaten so far") and shown(tab) == [])
    expect not tabs[1].received_text().contains(`"trench"`)

    bo.send(Server.moves.seal(id, 1, :midnight))
    expect view_of(ann, id).rounds[0].picks == []
    expect becomes_true(5s, () => tabs.all(tab => shown(tab) == ["Trench 1", "Midnight 1"]))
  })
}

test "a round that the computer chose for someone is counted last, and a rematch starts afresh" {
  play(() => {
    (ann, bo) = (joined("ann"), joined("bo"))
    both = [copy ann, copy bo]
    id = started_by(both, 4)
    play_round(both, id, [:sunlight, :abyss])
    play_round(both, id, [:trench, :abyss])
    play_round(both, id, [:sunlight, :twilight])
    bo.send(Server.absence.step_away(id, false))
    ann.send(Server.moves.seal(id, 4, :midnight))
    if picker(both, id) is some(eater) { eater.send(Server.moves.eat(id, 4, 0)) }
    for player in both {
      tab = player.open_tab("/games/{id}")
      expect tab.is_visible("Eaten in all")
      expect shown(tab)
        == ["Sunlight 2 · Midnight 1 · Trench 1", "Twilight 1 · Abyss 2 · Stand-in 1"]
    }

    rematch_id = ann.send(Server.lobby.play_again(id))
    expect bo.send(Server.lobby.play_again(id)) == rematch_id
    start_game(ann, rematch_id)
    tab = bo.open_tab("/games/{rematch_id}")
    expect tab.is_visible("Eaten so far") and shown(tab) == []

    // Bo's seal in the first game's round 1 doesn't count in this one's.
    bo.send(Server.absence.step_away(rematch_id, false))
    ann.send(Server.moves.seal(rematch_id, 1, :sunlight))
    expect becomes_true(5s, () => shown(tab) == ["Sunlight 1", "Stand-in 1"])
  })
}

test "a depth that someone sealed is theirs, even if the computer then ate for them" {
  play(() => {
    (ann, bo) = (joined("ann"), joined("bo"))
    id = started_by([copy ann, copy bo], 2)
    bo.send(Server.moves.seal(id, 1, :trench))
    bo.send(Server.absence.step_away(id, false))
    ann.send(Server.moves.seal(id, 1, :sunlight))
    ann.send(Server.moves.eat(id, 1, 0))
    bo.send(Server.absence.come_back(id))
    play_round([copy ann, copy bo], id, [:twilight, :twilight])
    tab = ann.open_tab("/games/{id}")
    expect tab.is_visible("Eaten in all")
    expect shown(tab) == ["Sunlight 1 · Twilight 1", "Twilight 1 · Trench 1"]
  })
}

test "a depth that the computer chose isn't theirs, even if they came back in time to eat" {
  play(() => {
    (ann, bo) = (joined("ann"), joined("bo"))
    id = started_by([copy ann, copy bo], 1, :blizzard)
    ann.send(Server.moves.seal(id, 1, :sunlight))
    wait(2m)
    ann.send(Server.absence.hurry(id, 1, [:anglerfish]))
    expect view_of(ann, id).awaited == [:jellyfish]
    bo.send(Server.absence.come_back(id))
    while picker([copy ann, copy bo], id) is some(eater) { eater.send(Server.moves.eat(id, 1, 0)) }
    tab = bo.open_tab("/games/{id}")
    expect tab.is_visible("Eaten in all") and shown(tab) == ["Sunlight 1", "Stand-in 1"]
  })
}

test "a computer player's tally has its depths from every round's tab, and no stand-in" {
  play(() => {
    ann = joined("ann")
    id = started_with_computers(ann, 7, round_count: 12)
    for i in 0..10 { play_round([copy ann], id, [Depth.all[i % 5]]) }
    finish([copy ann], id)
    tab = ann.open_tab("/games/{id}")
    tallies = shown(tab)
    expect tallies[0] == "Sunlight 2 · Twilight 2 · Midnight 2 · Abyss 2 · Trench 2 · Stand-in 2"

    var seen = List<(Text, Depth)>()
    for number in 1..=12 {
      tab.click(role(:tab, "{number}"))
      for depth in Depth.all {
        for name in tab.texts(css(".depth-{depth.name} .divers strong")) {
          seen.push((name, depth))
        }
      }
    }

    for seat in 1..8 {
      counts = Depth.all.map(depth => seen.count(it => it == (Creature.all[seat].nickname, depth)))
      expect counts.sum() == 12
      entries = List.filled_by(5, i => "{Depth.all[i].label} {counts[i]}")
      expect tallies[seat] == entries.filter(it => not it.ends_with(" 0")).join(" · ")
    }
  })
}

test "a game from before there were tallies has them too" {
  play_with_data(before_tallies, (_, bo) => {
    id = copy bo.send(Server.game_list.history(none)).games[0].id
    expect shown(bo.open_tab("/games/{id}")) == ["Abyss 1 · Stand-in 2", "Stand-in 3"]
  })
}

// Scenes that play a game through the page, and read back what it shows.
import test_tabs { css, role }
import server/scenarios { becomes_true, wait }
import ./account { joined, signed_in }
import ./helpers { hosted_by, picker, play_round, restart, start_game, started_by, view_of }
import ./main { play }
import ./moves

with scenarios, test_tabs

test "the host starts once there are two, and both see the same snowfall and order" {
  play(() => {
    (ann, bo) = (joined("ann"), joined("bo"))
    expect ann.open_tab("/games/{hosted_by(ann)}").is_disabled("Start the game")
    id = hosted_by(ann, [copy bo], round_count: 3)
    (host, guest) = (ann.open_tab("/games/{id}"), bo.open_tab("/games/{id}"))
    expect not guest.is_visible("Start the game")
    host.click("Start the game")
    expect becomes_true(5s, () => guest.is_visible("Round 1 of 3"))

    round = copy view_of(ann, id).rounds[0]
    order: List<Text> = if round.order[0] == :jellyfish { ["ann", "bo"] } else { ["bo", "ann"] }
    for tab in [host, guest] {
      expect tab.texts(css(".surface .flake")) == round.flakes.map(flake => "{flake}")
      expect tab.texts(css(".surface small")) == ["{round.flakes.sum()} in all"]
      expect tab.texts(css(".posted-order li")) == order
      expect tab.title() == "Your move · ann's game"
    }
  })
}

test "a depth can be tried before it's sealed, and the others see only that it has been" {
  play(() => {
    (ann, bo) = (joined("ann"), joined("bo"))
    id = started_by([copy ann, copy bo, joined("cy")])
    (mine, theirs) = (ann.open_tab("/games/{id}"), bo.open_tab("/games/{id}"))
    expect mine.is_disabled("Seal it")
    mine.click("Twilight")
    mine.click("Abyss")
    mine.set_network(:lost_reply(1))
    mine.click("Seal it")
    expect becomes_true(10s, () => mine.is_visible("Waiting for bo and cy"))

    mine.reload()
    expect mine.attribute("Abyss", "aria-pressed") == "true" and mine.is_disabled("Twilight")
    expect mine.title() == "ann's game"
    expect becomes_true(5s, () => theirs.texts(css(".posted-order li:has(.sealed)")) == ["ann"])
    expect theirs.count(css("[aria-pressed=true]")) == 0
    expect not theirs.received_text().contains(`"abyss"`)
  })
}

test "a depth that's picked but not sealed is still picked after the server has stopped" {
  play(() => {
    ann = joined("ann")
    id = started_by([copy ann, joined("bo")])
    tab = ann.open_tab("/games/{id}")
    tab.click("Abyss")
    restart(stopped_for: 10s)
    wait(each(0s, 1m))
    expect tab.attribute("Abyss", "aria-pressed") == "true" and view_of(ann, id).my_depth is none
    tab.click("Seal it")
    expect becomes_true(10s, () => tab.is_visible("Waiting for bo"))
    expect view_of(ann, id).my_depth == :abyss
  })
}

fn as_texts(numbers: [Int]) -> List<Text> { numbers.map(number => "{number}") }

test "a round is played out on two screens, and stays on each until its player moves on" {
  play(() => {
    (ann, bo) = (joined("ann"), joined("bo"))
    id = started_by([copy ann, copy bo, joined("cy"), joined("di"), joined("ed")])
    (shallow, deep) = (ann.open_tab("/games/{id}"), bo.open_tab("/games/{id}"))
    for name in ["cy", "di", "ed"] { signed_in(name).send(Server.moves.seal(id, 1, :trench)) }
    deep.click("Midnight")
    deep.click("Seal it")
    shallow.click("Twilight")
    shallow.click("Seal it")
    expect becomes_true(5s, () => deep.is_visible("ann is taking a piece"))
    expect deep.is_visible("You're still to eat.")
    expect deep.count(css(".pieces button")) == 0 and shallow.is_disabled("Eat")

    // Ann takes the second flake, so the first and the third become neighbors.
    flakes = copy view_of(ann, id).rounds[0].flakes
    clumps = [flakes[0] + flakes[2]] + flakes[3..].chunks(2).map(pair => pair.sum())
    shallow.click("Piece 2, worth {flakes[1]}")
    expect shallow.texts(css(".depth-midnight .foreseen .flake")) == as_texts(clumps)
    shallow.click("Eat the {flakes[1]}")
    expect becomes_true(5s, () => deep.is_visible("Take a piece"))
    expect deep.texts(css(".depth-midnight .flake")) == as_texts(clumps)
    expect deep.texts(css(".depth-midnight .pieces small"))[0] == "{flakes[0]}+{flakes[2]}"
    expect deep.texts(css(".depth-twilight .eaten")) == ["{flakes[1]}"]

    deep.click("Piece 1, worth {clumps[0]}")
    deep.click("Eat the {clumps[0]}")
    others = ["cy", "di", "ed"].map(name => signed_in(name))
    while picker(others, id) is some(eater) { eater.send(Server.moves.eat(id, 1, 0)) }
    hungry = view_of(ann, id).rounds[0].feeding().divers[4].creature
    for other in others.filter(it => view_of(it, id).me == hungry) {
      expect other.open_tab("/games/{id}").is_visible("Nothing reached you")
    }

    expect becomes_true(5s, () => shallow.is_visible("You ate {flakes[1]}"))
    expect shallow.texts(css(".divers small"))[..2] == ["ate {flakes[1]}", "ate {clumps[0]}"]
    expect shallow.texts(css(".divers small")).last() == "went hungry"
    expect shallow.texts(css(".seabed small")) == ["0 uneaten"]

    deep.click("On to round 2")
    expect deep.is_visible("Choose your depth") and deep.is_disabled("Seal it")
    shallow.reload()
    expect shallow.is_visible("Round 1 of 2")

    // Bo has seen the first round's end by the time that he seals in the second.
    first_order = shallow.texts(css(".posted-order li"))
    expect deep.texts(css(".posted-order li")) == first_order[1..] + first_order[..1]
    deep.click("Abyss")
    deep.click("Seal it")
    deep.reload()
    expect deep.is_visible("Round 2 of 2")
  })
}

test "the second at a depth takes the piece that they pressed, and the rest settle" {
  play(() => {
    everyone = [joined("ann"), joined("bo"), joined("cy")]
    id = started_by(everyone)
    for player in everyone { player.send(Server.moves.seal(id, 1, :abyss)) }
    flakes = copy view_of(everyone[0], id).rounds[0].flakes
    (picker(everyone, id) else panic("someone is first")).send(Server.moves.eat(id, 1, 0))

    tab = (picker(everyone, id) else panic("someone is second")).open_tab("/games/{id}")
    tab.click(css(".pieces li:nth-child(3) button"))
    tab.click("Eat the {flakes[2]}")
    if picker(everyone, id) is some(last) { last.send(Server.moves.eat(id, 1, 0)) }
    expect becomes_true(5s, () => tab.is_visible("You ate {flakes[2]}"))
    expect tab.texts(css(".seabed .flake")) == as_texts(flakes[3..])
    expect tab.texts(css(".seabed small")) == ["{flakes[3..].sum()} uneaten"]
  })
}

test "a press on a screen that has fallen behind is refused, and says why" {
  play(() => {
    both = [joined("ann"), joined("bo")]
    id = started_by(both)
    stale = both[0].open_tab("/games/{id}")
    stale.click("Trench")
    stale.set_network(:late_request(5s), only: "/_calls/moves/seal")
    stale.click("Seal it")
    play_round(both, id, [:sunlight, :abyss])
    expect becomes_true(10s, () => stale.screen().contains("That move was for round 1"))
    wait(10s)
    expect view_of(both[0], id).my_depth is none
  })
}

// ## A tab in the background

test "a player who is waiting in another tab is told by the title when it's their move" {
  play(() => {
    (ann, bo) = (joined("ann"), joined("bo"))
    id = started_by([copy ann, copy bo])
    ann.send(Server.moves.seal(id, 1, :sunlight))
    tab = ann.open_tab("/games/{id}")
    tab.hide()
    wait(1m)
    bo.send(Server.moves.seal(id, 1, :abyss))
    expect becomes_true(20s, () => tab.title() == "Your move · ann's game")
  })
}

test "a hidden tab's title says whose move it is at every step, from the lobby to the result" {
  (watcher, depth) = (each(0..3), each(Depth.sunlight, :trench))
  play(() => {
    everyone = [joined("ann"), joined("bo"), joined("cy")]
    id = hosted_by(everyone[0], everyone[1..])
    tab = everyone[watcher].open_tab("/games/{id}")
    tab.hide()
    start_game(everyone[0], id)
    loop {
      wait(20s)
      game = view_of(everyone[watcher], id)
      expect tab.title().starts_with("Your move") == game.awaited.has(game.me)
      next = everyone.find_where(it => game.awaited.has(view_of(it, id).me)) else break
      number = game.rounds.size
      everyone[next].send(
        if game.rounds[number - 1].is_sealed() {
          Server.moves.seal(id, number, if next == watcher { depth } else { :midnight })
        } else {
          Server.moves.eat(id, number, 0)
        }
      )
    }
  })
}

// ## Scores

// Returns what each player ate in a round where all were at one depth and took the leftmost piece.
fn meals_in(round: Round, creatures: [Creature]) -> List<Int> {
  creatures.map(creature => round.flakes[round.order.find(creature) else panic("not in the game")])
}

test "the standings and the final table show what each player ate, and who won" {
  play(() => {
    (names, creatures) = (["ann", "bo", "cy"], [Creature.jellyfish, :anglerfish, :crab])
    everyone = names.map(name => joined(name))
    id = started_by(everyone)
    tab = everyone[1].open_tab("/games/{id}")
    play_round(everyone, id, [:abyss, :abyss, :abyss])
    first = meals_in(view_of(everyone[0], id).rounds[0], creatures)
    expect becomes_true(
      5s,
      () => tab.texts(css(".standings b")) == as_texts(first.sorted().reversed()),
    )
    expect tab.is_disabled(role(:tab, "Result"))

    play_round(everyone, id, [:abyss, :abyss, :abyss])
    second = meals_in(view_of(everyone[0], id).rounds[1], creatures)
    totals = [0, 1, 2].map(i => first[i] + second[i])
    expect becomes_true(5s, () => tab.is_visible("See who won"))
    tab.click("See who won")
    most = totals.max() else 0
    expect tab.is_visible("{most} eaten in 2 rounds")
    for row, i in [0, 1, 2].sorted_by(i => -totals[i]) {
      place = 1 + totals.count(total => total > totals[i])
      expect tab.texts(css("tbody tr:nth-child({row + 1}) > *"))
        == ["{place}", names[i], "{totals[i]}", "{first[i]}", "{second[i]}"]
      bar = tab.attribute(css(".standings li:nth-child({row + 1}) .bar"), "style") else ""
      expect bar.contains(" {100 * totals[i] / most}%")
      expect tab.texts(css(".standings strong"))[row] == names[i]
      expect tab.count(css(".winners > .creature-{creatures[i].name}"))
        == if place == 1 { 1 } else { 0 }
    }

    tab.click(role(:tab, "2"))
    expect tab.is_visible("You ate {second[1]}")
    tab.click(role(:tab, "1"))
    expect tab.is_visible("You ate {first[1]}")
  })
}

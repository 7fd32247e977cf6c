import tasks
import test_tabs { css, open_tab }
import server/scenarios { anonymous, becomes_true }
import ./absence
import ./account { join_by_form, joined, joined_as }
import ./game_list
import ./helpers { asked, away, hosted_by, restart, view_of }
import ./main { play }
import ../share/creatures

with scenarios

test "a game is hosted once, even if the call is sent again after a restart" {
  play(() => {
    ann = joined("ann")
    same_call = ann.with_header("idempotency-key", "k1")
    id = same_call.send(Server.lobby.host(Settings { round_count: 3 }))
    restart()
    expect same_call.send(Server.lobby.host(Settings { round_count: 3 })) == id
    expect ann.send(Server.game_list.unfinished()).map(game => game.id) == [id]
    expect joined("bo").send(Server.game_list.unfinished()).is_empty()
    expect anonymous().send(Server.game_list.unfinished()) fails e and e.kind is :signed_out
  })
}

test "a friend sees who is waiting and joins, once, by a code that's typed loosely" {
  play(() => {
    (ann, bo) = (joined("ann"), joined("bo"))
    id = hosted_by(ann)
    code = copy view_of(ann, id).code
    typed = " {code[..4].lower_ascii()}-{code[4..]} "
    expect bo.send(Server.lobby.invitation(typed)) is :open(lobby)
      and lobby.players.map(it => it.name) == ["ann"]
    expect bo.send(Server.lobby.join(typed)) == id and bo.send(Server.lobby.join(code)) == id
    expect bo.send(Server.lobby.invitation(code)) == :already_in(id)
    expect view_of(bo, id).players.map(it => "{it.name} {it.creature.name}")
      == ["ann jellyfish", "bo anglerfish"]
  })
}

test "without the code, a stranger can't see a game or join it" {
  play(() => {
    (id, bo) = (hosted_by(joined("ann")), joined("bo"))
    expect view_of(bo, id) fails e and e.kind is :not_found
    for guess in ["", "AAAAAAAA", copy id, "A".repeat(5_000)] {
      expect bo.send(Server.lobby.join(guess)) fails e and e.message.starts_with("No game has")
    }
  })
}

test "when nine friends join at once, the seven who fit get a creature each" {
  play(() => {
    ann = joined("ann")
    id = hosted_by(ann)
    (friends, code) = (List.filled_by(9, i => joined("friend{i}")), copy view_of(ann, id).code)
    replies = tasks.map_index(9, i => friends[i].post_call(Server.lobby.join(code)))
    expect replies.count(reply => reply.contains("That game is full")) == 2
    expect view_of(ann, id).players.map(it => it.creature.name)
      == creatures.Creature.all.map(it => it.name)
  })
}

test "a guest can leave but not cancel, and the host can cancel but not leave" {
  play(() => {
    (ann, bo) = (joined("ann"), joined("bo"))
    id = hosted_by(ann, [copy bo])
    expect bo.send(Server.lobby.cancel(id)) fails e and e.message == "Only the host can do that."
    expect ann.send(Server.lobby.leave(id)) fails e and e.message.contains("Cancel the game")
    bo.send(Server.lobby.leave(id))
    expect view_of(ann, id).players.size == 1 and view_of(bo, id) fails _
    ann.send(Server.lobby.cancel(id))
    expect ann.send(Server.game_list.unfinished()).is_empty()
  })
}

test "nobody is in more than 30 unfinished games" {
  play(() => {
    (ann, bo) = (joined("ann"), joined("bo"))
    for _ in 0..30 { _ = hosted_by(ann) }
    expect hosted_by(ann) fails e and e.message.starts_with("You're in 30 games")
    expect hosted_by(bo, [ann]) fails e and e.message.starts_with("You're in 30 games")
  })
}

// ## Through the page

test "a hosted game has the settings that were chosen, and is listed" with test_tabs {
  chosen = each("Changing", "Light", "Heavy", "Blizzard")
  play(() => {
    tab = joined("ann").open_tab("/")
    tab.type("Rounds", "4 rounds")
    tab.type(css("[name=patience]"), "a day")
    expect tab.value(css("[name=weather]")) == "changing"
    expect tab.screen().contains("one flake for each player, Heavy two and Blizzard three")
    if chosen != "Changing" { tab.type(css("[name=weather]"), chosen) }
    tab.click(css("button", text: "Host a game"))
    expect tab.is_visible("4 rounds · a day for each move · {chosen} weather")
    tab.visit("/")
    expect tab.texts(css(".games .badge")) == ["Gathering"]
  })
}

test "a newcomer follows the host's link, creates an account and joins" with test_tabs {
  play(() => {
    ann = joined("ann")
    id = hosted_by(ann, round_count: 5)
    (host, path) = (ann.open_tab("/games/{id}"), "/join/{view_of(ann, id).code}")
    host.click("Copy the link")
    expect host.copied() is some(link) and link.starts_with("http") and link.ends_with(path)

    guest = open_tab(path)
    guest.click("Learn to play, and try a round")
    guest.click("Got it")
    expect guest.has_text(css(".alert"), "You've been invited")
    join_by_form(guest, "bo")
    expect guest.is_visible("Join ann's game") and guest.has_text(css("hgroup"), "5 rounds")
    expect view_of(ann, id).players.size == 1
    guest.click("Dive in")
    expect guest.address() == "/games/{id}" and guest.texts(css(".seats strong")) == ["ann", "bo"]
  })
}

test "a wrong code is explained, and the one that the host reads out works" with test_tabs {
  play(() => {
    ann = joined("ann")
    id = hosted_by(ann)
    guest = joined("bo").open_tab("/")
    guest.type("Game code", "nope")
    guest.click("Join")
    expect guest.is_visible("No game has that code. Check it with the host.")
    guest.type("Game code", ann.open_tab("/games/{id}").texts(css(".code"))[0])
    guest.click("Join")
    expect guest.address() == "/games/{id}"
  })
}

test "declining to remove a guest, cancel the game or end it changes nothing" with test_tabs {
  play(() => {
    (ann, bo) = (joined_as("Ann", "ann"), joined_as("Bo", "bo"))
    id = hosted_by(ann, [copy bo])
    (tab, gathering) = (ann.open_tab("/games/{id}"), view_of(ann, id))
    for (button, question, answer) in [
      ("Remove Bo", "Remove Bo?", "Cancel"),
      ("Cancel game", "Cancel this game?", "Keep it"),
    ] {
      tab.click(button)
      expect asked(tab) == [question]
      tab.click(answer)
      expect asked(tab) == [] and view_of(ann, id) == gathering
    }

    tab.click("Start the game")
    bo.send(Server.absence.step_away(id, false))
    expect becomes_true(5s, () => tab.texts(css(".standings small")).has("away"))
    started = view_of(ann, id)
    tab.click("Let it play for me")
    expect asked(tab) == ["End the game?"]
    tab.click("Cancel")
    expect view_of(ann, id) == started and away(started) == ["Bo"]
    expect started.rounds.size == 1 and started.awaited == [:jellyfish]
    expect tab.is_visible("Round 1 of 2") and tab.is_visible("Choose your depth")
  })
}

import tasks
import test_tabs { css, open_tab }
import server/scenarios { anonymous, becomes_true }
import ./account { join_by_form, joined }
import ./game_list
import ./helpers { finish, hosted_by, remove_player, restart, start_game, started_by, view_of }
import ./main { play }
import ../share/creatures
import ./seating

with scenarios

test "a game is hosted once, even if the call is sent again after a restart" {
  play(() => {
    ann = joined("ann")
    same_call = ann.with_header("idempotency-key", "k1")
    id = same_call.send(Server.lobby.host(Settings { round_count: 3 }))
    restart()
    expect same_call.send(Server.lobby.host(Settings { round_count: 3 })) == id
    expect ann.send(Server.game_list.unfinished()).map(game => game.id) == [id]
    expect joined("bo").send(Server.game_list.unfinished()).is_empty()
    expect anonymous().send(Server.game_list.unfinished()) fails e and e.kind is :signed_out
  })
}

test "a friend sees who is waiting and joins, once, by a code that's typed loosely" {
  play(() => {
    (ann, bo) = (joined("ann"), joined("bo"))
    id = hosted_by(ann)
    code = copy view_of(ann, id).code
    typed = " {code[..4].lower_ascii()}-{code[4..]} "
    expect bo.send(Server.lobby.invitation(typed)) is :open(lobby)
      and lobby.players.map(it => it.name) == ["ann"]
    expect bo.send(Server.lobby.join(typed)) == id and bo.send(Server.lobby.join(code)) == id
    expect bo.send(Server.lobby.invitation(code)) == :already_in(id)
    expect view_of(bo, id).players.map(it => "{it.name} {it.creature.name}")
      == ["ann jellyfish", "bo anglerfish"]
  })
}

test "without the code, a stranger can't see a game or join it" {
  play(() => {
    (id, bo) = (hosted_by(joined("ann")), joined("bo"))
    expect view_of(bo, id) fails e and e.kind is :not_found
    for guess in ["", "AAAAAAAA", copy id, "A".repeat(5_000)] {
      expect bo.send(Server.lobby.join(guess)) fails e and e.message.starts_with("No game has")
    }
  })
}

test "when nine friends join at once, the seven who fit get a creature each" {
  play(() => {
    ann = joined("ann")
    id = hosted_by(ann)
    (friends, code) = (List.filled_by(9, i => joined("friend{i}")), copy view_of(ann, id).code)
    replies = tasks.map_index(9, i => friends[i].post_call(Server.lobby.join(code)))
    expect replies.count(reply => reply.contains("That game is full")) == 2
    expect view_of(ann, id).players.map(it => it.creature.name)
      == creatures.Creature.all.map(it => it.name)
  })
}

test "a guest can leave but not cancel, and the host can cancel but not leave" {
  play(() => {
    (ann, bo) = (joined("ann"), joined("bo"))
    id = hosted_by(ann, [copy bo])
    expect bo.send(Server.lobby.cancel(id)) fails e and e.message == "Only the host can do that."
    expect ann.send(Server.lobby.leave(id)) fails e and e.message.contains("Cancel the game")
    bo.send(Server.lobby.leave(id))
    expect view_of(ann, id).players.size == 1 and view_of(bo, id) fails _
    ann.send(Server.lobby.cancel(id))
    expect ann.send(Server.game_list.unfinished()).is_empty()
  })
}

test "nobody is in more than 30 unfinished games" {
  play(() => {
    (ann, bo) = (joined("ann"), joined("bo"))
    for _ in 0..30 { _ = hosted_by(ann) }
    expect hosted_by(ann) fails e and e.message.starts_with("You're in 30 games")
    expect hosted_by(bo, [ann]) fails e and e.message.starts_with("You're in 30 games")
  })
}

test "players who ask for a rematch at once end up in the same one" {
  play(() => {
    both = [joined("ann"), joined("bo")]
    id = started_by(both)
    expect both[0].send(Server.lobby.play_again(id)) fails e and e.message.contains("isn't over")
    finish(both, id)
    expect joined("cy").send(Server.lobby.play_again(id)) fails e and e.kind is :not_found
    _ = tasks.map_index(2, i => both[i].post_call(Server.lobby.play_again(id)))
    expect both[0].send(Server.game_list.unfinished()).map(game => game.players.size) == [2]
  })
}

test "a rematch that has been canceled is no longer offered, and another can be hosted" {
  play(() => {
    both = [joined("ann"), joined("bo")]
    id = started_by(both)
    finish(both, id)
    both[0].send(Server.lobby.cancel(both[0].send(Server.lobby.play_again(id))))
    expect view_of(both[1], id).rematch_code is none
    expect view_of(both[1], both[1].send(Server.lobby.play_again(id))).is_host
  })
}

test "someone who was removed from a rematch can host their own, and the first is still offered" {
  play(() => {
    everyone = [joined("ann"), joined("bo"), joined("cy")]
    [ann, bo, cy] = everyone
    id = started_by(everyone)
    finish(everyone, id)
    anns = ann.send(Server.lobby.play_again(id))
    _ = bo.send(Server.lobby.play_again(id))
    remove_player(ann, anns, 1)
    expect view_of(bo, bo.send(Server.lobby.play_again(id))).is_host
    expect cy.send(Server.lobby.play_again(id)) == anns
  })
}

// ## Through the page

test "a hosted game has the settings that were chosen, and is listed" with test_tabs {
  chosen = each("Changing", "Light", "Heavy", "Blizzard")
  play(() => {
    tab = joined("ann").open_tab("/")
    tab.type("Rounds", "4 rounds")
    tab.type(css("[name=patience]"), "a day")
    expect tab.value(css("[name=weather]")) == "changing"
    expect tab.screen().contains("one flake for each player, Heavy two and Blizzard three")
    if chosen != "Changing" { tab.type(css("[name=weather]"), chosen) }
    tab.click(css("button", text: "Host a game"))
    expect tab.is_visible("4 rounds · a day for each move · {chosen} weather")
    tab.visit("/")
    expect tab.texts(css(".games .badge")) == ["Gathering"]
  })
}

test "when the host changes the weather, an open lobby and an open invitation follow"
    with test_tabs {
  play(() => {
    (ann, bo) = (joined("ann"), joined("bo"))
    id = hosted_by(ann, [copy bo], weather: :changing)
    (host, guest) = (ann.open_tab("/games/{id}"), bo.open_tab("/games/{id}"))
    invitee = joined("cy").open_tab("/join/{view_of(ann, id).code}")
    shown = [guest.screen(), invitee.screen()]
    expect shown.all(screen => screen.contains("Changing weather"))
    expect host.texts(css("[aria-label=Weather] [aria-pressed=true]")) == ["Changing"]
    expect not guest.is_visible("Blizzard")

    host.click("Blizzard")
    expected = shown.map(screen => screen.replace("Changing weather", "Blizzard weather"))
    expect becomes_true(5s, () => [guest.screen(), invitee.screen()] == expected)
    expect host.texts(css("[aria-label=Weather] [aria-pressed=true]")) == ["Blizzard"]
    host.click("Start the game")
    expect becomes_true(5s, () => guest.count(css(".surface .flake")) is 6..=9)
  })
}

test "a newcomer follows the host's link, creates an account and joins" with test_tabs {
  play(() => {
    ann = joined("ann")
    id = hosted_by(ann, round_count: 5)
    (host, path) = (ann.open_tab("/games/{id}"), "/join/{view_of(ann, id).code}")
    host.click("Copy the link")
    expect host.copied() is some(link) and link.starts_with("http") and link.ends_with(path)

    guest = open_tab(path)
    guest.click("Learn to play, and try a round")
    guest.click("Got it")
    expect guest.has_text(css(".alert"), "You've been invited")
    join_by_form(guest, "bo")
    expect guest.is_visible("Join ann's game") and guest.has_text(css("hgroup"), "5 rounds")
    expect view_of(ann, id).players.size == 1
    guest.click("Dive in")
    expect guest.address() == "/games/{id}" and guest.texts(css(".seats strong")) == ["ann", "bo"]
  })
}

test "a wrong code is explained, and the one that the host reads out works" with test_tabs {
  play(() => {
    ann = joined("ann")
    id = hosted_by(ann)
    guest = joined("bo").open_tab("/")
    guest.type("Game code", "nope")
    guest.click("Join")
    expect guest.is_visible("No game has that code. Check it with the host.")
    guest.type("Game code", ann.open_tab("/games/{id}").texts(css(".code"))[0])
    guest.click("Join")
    expect guest.address() == "/games/{id}"
  })
}

test "a rematch keeps the settings and the computers, and the others choose to join"
    with test_tabs {
  play(() => {
    (ann, bo) = (joined("ann"), joined("bo"))
    id = hosted_by(ann, [copy bo], round_count: 3)
    ann.send(Server.seating.add_computer(id))
    start_game(ann, id)
    finish([copy ann, copy bo], id)
    (keen, other) = (bo.open_tab("/games/{id}"), ann.open_tab("/games/{id}"))
    keen.click("Play again")
    expect keen.is_visible("bo's game") and keen.has_text(css("hgroup"), "3 rounds")
    expect keen.texts(css(".seats strong")) == ["bo", "Pinch"]
    expect becomes_true(5s, () => other.is_visible("Join the rematch"))
    other.click("Join the rematch")
    expect other.texts(css(".seats strong")) == ["bo", "Pinch", "ann"]
  })
}

// What has become of the rematch that Ann hosted, as far as Bo is concerned.
type Rematch = waiting | bo_joined | bo_left | bo_removed
type Afterwards = still_open | filled | started | canceled

test "whatever has become of a rematch, a finished game's button leads to a seat in a new one"
    with test_tabs {
  (rematch, afterwards) = (Rematch.all[each(0..4)], Afterwards.all[each(0..4)])
  play(() => {
    (ann, bo) = (joined("ann"), joined("bo"))
    id = started_by([copy ann, copy bo])
    finish([copy ann, copy bo], id)
    anns = ann.send(Server.lobby.play_again(id))
    if rematch is not :waiting { _ = bo.send(Server.lobby.play_again(id)) }
    if rematch is :bo_left { bo.send(Server.lobby.leave(anns)) }
    if rematch is :bo_removed { remove_player(ann, anns, 1) }

    size = if afterwards is :filled { 8 } else { 3 }
    while view_of(ann, anns).players.size < size { ann.send(Server.seating.add_computer(anns)) }
    if afterwards is :started { start_game(ann, anns) }
    if afterwards is :canceled { ann.send(Server.lobby.cancel(anns)) }

    has_place = match afterwards {
      :still_open => rematch is not :bo_removed
      :filled => rematch is :bo_joined
      :started | :canceled => false
    }

    tab = bo.open_tab("/games/{id}")
    tab.click(css(".again button"))
    expect tab.texts(css(".seats strong")).has("bo")
    expect tab.is_visible(if has_place { "ann's game" } else { "bo's game" })

    // If Bo has hosted one, that is offered in place of Ann's, unless hers still has room.
    new_id = Text(tab.address().strip_prefix("/games/") else "")
    is_anns_offered = has_place or afterwards is :still_open
    offered = if is_anns_offered { view_of(ann, anns) } else { view_of(bo, new_id) }
    expect view_of(ann, id).rematch_code == offered.code
  })
}

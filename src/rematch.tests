// Playing again once a game is over.
import tasks
import test_tabs { css }
import server/scenarios { becomes_true, wait }
import ./account { joined }
import ./game_list
import ./helpers { finish, hosted_by, remove_player, start_game, started_by, view_of }
import ./lobby
import ./main { play }
import ./seating

with scenarios

test "players who ask for a rematch at once end up in the same one" {
  play(() => {
    both = [joined("ann"), joined("bo")]
    id = started_by(both)
    expect both[0].send(Server.lobby.play_again(id)) fails e and e.message.contains("isn't over")
    finish(both, id)
    expect joined("cy").send(Server.lobby.play_again(id)) fails e and e.kind is :not_found
    _ = tasks.map_index(2, i => both[i].post_call(Server.lobby.play_again(id)))
    expect both[0].send(Server.game_list.unfinished()).map(game => game.players.size) == [2]
  })
}

test "a rematch that has been canceled is no longer offered, and another can be hosted" {
  play(() => {
    both = [joined("ann"), joined("bo")]
    id = started_by(both)
    finish(both, id)
    both[0].send(Server.lobby.cancel(both[0].send(Server.lobby.play_again(id))))
    expect view_of(both[1], id).rematch_code is none
    expect view_of(both[1], both[1].send(Server.lobby.play_again(id))).is_host
  })
}

test "someone who was removed from a rematch can host their own, and the first is still offered" {
  play(() => {
    everyone = [joined("ann"), joined("bo"), joined("cy")]
    [ann, bo, cy] = everyone
    id = started_by(everyone)
    finish(everyone, id)
    anns = ann.send(Server.lobby.play_again(id))
    _ = bo.send(Server.lobby.play_again(id))
    remove_player(ann, anns, 1)
    expect view_of(bo, bo.send(Server.lobby.play_again(id))).is_host
    expect cy.send(Server.lobby.play_again(id)) == anns
  })
}

// ## Through the page

test "a rematch keeps the settings and the computers, and the others choose to join"
    with test_tabs {
  play(() => {
    (ann, bo) = (joined("ann"), joined("bo"))
    id = hosted_by(ann, [copy bo], round_count: 3)
    ann.send(Server.seating.add_computer(id))
    start_game(ann, id)
    finish([copy ann, copy bo], id)
    (keen, other) = (bo.open_tab("/games/{id}"), ann.open_tab("/games/{id}"))
    keen.click("Play again")
    expect keen.is_visible("bo's game") and keen.has_text(css("hgroup"), "3 rounds")
    expect keen.texts(css(".seats strong")) == ["bo", "Pinch"]
    expect becomes_true(5s, () => other.is_visible("Join the rematch"))
    other.click("Join the rematch")
    expect other.texts(css(".seats strong")) == ["bo", "Pinch", "ann"]
  })
}

test "someone who is in 30 games has to cancel one before they can host a rematch" with test_tabs {
  play(() => {
    (di, bo) = (joined("di"), joined("bo"))
    id = started_by([copy di, copy bo])
    finish([copy di, copy bo], id)
    unfinished = List.filled_by(30, _ => hosted_by(di))
    (keen, other) = (di.open_tab("/games/{id}"), bo.open_tab("/games/{id}"))
    keen.click("Play again")
    expect keen.is_visible("You're in 30 games already. Finish or leave one first.")
    wait(5s)
    expect view_of(bo, id).rematch_code is none and not other.is_visible("Join the rematch")

    di.send(Server.lobby.cancel(unfinished[0]))
    keen.click("Play again")
    expect keen.texts(css(".seats strong")) == ["di"]
    expect becomes_true(5s, () => other.is_visible("Join the rematch"))
    other.click("Join the rematch")
    expect other.address() == keen.address()
  })
}

// What has become of the rematch that Ann hosted, as far as Bo is concerned.
type Rematch = waiting | bo_joined | bo_left | bo_removed
type Afterwards = still_open | filled | started | canceled

test "whatever has become of a rematch, a finished game's button leads to a seat in a new one"
    with test_tabs {
  (rematch, afterwards) = (Rematch.all[each(0..4)], Afterwards.all[each(0..4)])
  play(() => {
    (ann, bo) = (joined("ann"), joined("bo"))
    id = started_by([copy ann, copy bo])
    finish([copy ann, copy bo], id)
    anns = ann.send(Server.lobby.play_again(id))
    if rematch is not :waiting { _ = bo.send(Server.lobby.play_again(id)) }
    if rematch is :bo_left { bo.send(Server.lobby.leave(anns)) }
    if rematch is :bo_removed { remove_player(ann, anns, 1) }

    size = if afterwards is :filled { 8 } else { 3 }
    while view_of(ann, anns).players.size < size { ann.send(Server.seating.add_computer(anns)) }
    if afterwards is :started { start_game(ann, anns) }
    if afterwards is :canceled { ann.send(Server.lobby.cancel(anns)) }

    has_place = match afterwards {
      :still_open => rematch is not :bo_removed
      :filled => rematch is :bo_joined
      :started | :canceled => false
    }

    tab = bo.open_tab("/games/{id}")
    tab.click(css(".again button"))
    expect tab.texts(css(".seats strong")).has("bo")
    expect tab.is_visible(if has_place { "ann's game" } else { "bo's game" })

    // If Bo has hosted one, that is offered in place of Ann's, unless hers still has room.
    new_id = Text(tab.address().strip_prefix("/games/") else "")
    is_anns_offered = has_place or afterwards is :still_open
    offered = if is_anns_offered { view_of(ann, anns) } else { view_of(bo, new_id) }
    expect view_of(ann, id).rematch_code == offered.code
  })
}

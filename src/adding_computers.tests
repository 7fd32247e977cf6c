// Each click or tap on "Add a computer player" adds one, until the game has 8.
import test_tabs { BrowserTab, css, role }
import server/scenarios { becomes_true, wait }
import ./account { joined }
import ./helpers { hosted_by, view_of }
import ./main { play }
import ./seating

with scenarios, test_tabs

const add = "Add a computer player"

fn seat_count(tab: BrowserTab) -> Int { tab.count(css(".seats li")) }

// `click` would wait for a button that's busy, and a person doesn't.
fn click_at_once(tab: BrowserTab) {
  tab.pointer_down()
  tab.pointer_up()
}

test "quick clicks each add a computer player, and one whose reply is lost adds only one" {
  play(() => {
    ann = joined("ann")
    id = hosted_by(ann)
    tab = ann.open_tab("/games/{id}")
    tab.hover(add)
    for _ in 0..3 {
      click_at_once(tab)
      wait(300ms)
    }

    expect seat_count(tab) == 4
    tab.set_network(:lost_reply(1))
    click_at_once(tab)
    wait(10s)
    expect seat_count(tab) == 5

    for _ in 0..5 {
      tab.set_network(:late_reply(1s), optional: true)
      if tab.is_visible(add) { click_at_once(tab) }
      wait(300ms)
    }

    wait(10s)
    expect seat_count(tab) == 8 and view_of(ann, id).players.size == 8
    expect not tab.is_visible(add) and not tab.screen().contains("That game is full")
  })
}

test "presses that were too many don't refill a seat that the host then frees" {
  play(() => {
    ann = joined("ann")
    id = hosted_by(ann)
    for _ in 0..6 { ann.send(Server.seating.add_computer(id)) }
    tab = ann.open_tab("/games/{id}")
    tab.hover(add)
    tab.set_network(:late_reply(1s))
    for _ in 0..6 { click_at_once(tab) }
    tab.set_network(:late_reply(1s))
    expect becomes_true(5s, () => seat_count(tab) == 8)
    tab.click("Remove Pinch")
    wait(10s)
    expect seat_count(tab) == 7 and tab.texts(role(:alert)) == []
  })
}

test "however fast one spot is pressed, each press adds a player and nothing else happens" {
  set_time_limit(2m)
  (width, by_finger) = each((1280, false), (390, false), (390, true))
  (gap, delay) = each((100ms, 0s), (300ms, 1s), (700ms, 0s), (700ms, 1s))
  play(() => {
    ann = joined("ann")
    id = hosted_by(ann)
    tab = ann.open_tab("/games/{id}")
    tab.resize(width, 844)
    tab.hover(add)
    spot = tab.bounding_box(add)
    for _ in 0..7 {
      expect tab.bounding_box(add) == spot
      if delay > 0s { tab.set_network(:late_reply(delay), optional: true) }
      if by_finger { tap_at_once(tab) } else { click_at_once(tab) }
      wait(gap)
    }

    expect becomes_true(15s, () => seat_count(tab) == 8)
    expect view_of(ann, id).me == :jellyfish and tab.texts(role(:alert)) == []

    // A press too many finds nothing there.
    expect not tab.bounding_boxes(css("main button")).any(box => box.overlaps(spot))
  })
}

fn tap_at_once(tab: BrowserTab) {
  tab.finger_down(add, 20.0, 10.0)
  tab.finger_up()
}

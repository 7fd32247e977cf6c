// "Go on without them" comes on time, whatever has happened to a device. The patience is 2 minutes.
import test_tabs { BrowserTab }
import server/scenarios { move_clock, wait }
import ./absence
import ./account { joined }
import ./helpers { hurry_button, started_by }
import ./main { play_with_devices_ahead }
import ./moves

with scenarios, test_tabs

// The date runs on, and the page's timers don't.
fn sleep_for(time: Duration) { move_clock(time) }

// The line that brings changes dies with no sign, as it often has after a sleep.
fn kill_line(tab: BrowserTab) {
  tab.hide()  // so that the page has to open a new one
  tab.set_network(:late_reply(1h), only: "/_calls/live", optional: true)
  tab.show()
}

// How far ahead each of Ann's devices is, and whether it sleeps from second 15 to 130.
const devices = [(0s, false), (-1m, false), (3m, false), (0s, true)]

test "the button comes on time on a device that's right, slow, fast or has slept" {
  (ahead, sleeps) = devices[each(0..4)]
  play_with_devices_ahead(ahead, () => {
    ann = joined("ann")
    id = started_by([copy ann, joined("bo")])
    ann.send(Server.moves.seal(id, 1, :sunlight))
    tab = ann.open_tab("/games/{id}")
    wait(15s)
    if sleeps { sleep_for(100s) } else { wait(100s) }  // 1:55
    expect not tab.is_visible(hurry_button)
    if sleeps { sleep_for(15s) } else { wait(5s) }
    wait(5s)  // 2:05, or 2:15
    expect tab.is_visible(hurry_button)
  })
}

test "on each of those devices, the button waits for someone who has come back" {
  (ahead, sleeps) = devices[each(0..4)]
  play_with_devices_ahead(ahead, () => {
    (ann, bo, cy) = (joined("ann"), joined("bo"), joined("cy"))
    id = started_by([copy ann, copy bo, copy cy])
    tab = ann.open_tab("/games/{id}")
    wait(15s)
    bo.send(Server.absence.step_away(id, false))
    if sleeps { sleep_for(45s) } else { wait(45s) }  // 1:00
    bo.send(Server.absence.come_back(id))
    for player in [ann, cy] { player.send(Server.moves.seal(id, 1, :sunlight)) }
    if sleeps { sleep_for(70s) } else { wait(70s) }  // 2:10
    wait(45s)                                        // 2:55
    expect tab.is_visible("Waiting for bo") and not tab.is_visible(hurry_button)
    wait(10s)  // 3:05
    expect tab.is_visible(hurry_button)
  })
}

test "the button comes on waking, even if the line that brings changes died in the sleep" {
  play_with_devices_ahead(0s, () => {
    (ann, bo) = (joined("ann"), joined("bo"))
    id = started_by([copy ann, copy bo])
    tab = ann.open_tab("/games/{id}")
    kill_line(tab)
    ann.send(Server.moves.seal(id, 1, :sunlight))  // from another device
    sleep_for(130s)
    wait(5s)
    expect tab.is_visible(hurry_button)
  })
}

// ## Anything that a device can go through

type Seconds = Int where 0 <= it <= 150
type Minutes = Int where -2_000 <= it <= 2_000

type Event = waits(Seconds) | sleeps(Seconds) | hides(Seconds) | line_dies | bo_comes_back

test "whatever a device goes through, it has the button within 5 seconds, and never early" (
  ahead: Minutes,
  events: [Event; 4],
) {
  set_time_limit(5m)
  play_with_devices_ahead(1m * ahead, () => {
    (ann, bo) = (joined("ann"), joined("bo"))
    id = started_by([copy ann, copy bo, joined("cy")])
    ann.send(Server.moves.seal(id, 1, :sunlight))
    tab = ann.open_tab("/games/{id}")
    var elapsed = 0, returned_at: Int? = none
    for event in events {
      match event {
        :waits(seconds) => wait(1s * seconds)
        :sleeps(seconds) => sleep_for(1s * seconds)
        :hides(seconds) => {
          tab.hide()
          wait(1s * seconds)
          tab.show()
        }
        :line_dies => kill_line(tab)
        :bo_comes_back => {
          bo.send(Server.absence.step_away(id, false))
          bo.send(Server.absence.come_back(id))
          if returned_at is none { returned_at = elapsed }
        }
      }

      if event is :waits(seconds) | :sleeps(seconds) | :hides(seconds) { elapsed += seconds }
      overdue = elapsed - (returned_at else 0) - 120
      wait(5s)
      elapsed += 5
      if overdue >= 0 { expect tab.is_visible(hurry_button) }
      if overdue + 5 < 0 { expect not tab.is_visible(hurry_button) }
    }
  })
}

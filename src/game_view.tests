// Scenes that play a game through the page, and read back what it shows.
import test_tabs { css }
import server/scenarios { becomes_true }
import ./account { joined }
import ./helpers { hosted_by, started_by, view_of }
import ./main { play }

with scenarios, test_tabs

test "the host starts once there are two, and both see the same snowfall and order" {
  play(() => {
    (ann, bo) = (joined("ann"), joined("bo"))
    expect ann.open_tab("/games/{hosted_by(ann)}").is_disabled("Start the game")
    id = hosted_by(ann, [copy bo], round_count: 3)
    (host, guest) = (ann.open_tab("/games/{id}"), bo.open_tab("/games/{id}"))
    expect not guest.is_visible("Start the game")
    host.click("Start the game")
    expect becomes_true(5s, () => guest.is_visible("Round 1 of 3"))

    round = copy view_of(ann, id).rounds[0]
    order: List<Text> = if round.order[0] == :jellyfish { ["ann", "bo"] } else { ["bo", "ann"] }
    for tab in [host, guest] {
      expect tab.texts(css(".surface .flake")) == round.flakes.map(flake => "{flake}")
      expect tab.texts(css(".surface small")) == ["{round.flakes.sum()} in all"]
      expect tab.texts(css(".posted-order li")) == order
      expect tab.title() == "Your move · ann's game"
    }
  })
}

test "a depth can be tried before it's sealed, and the others see only that it has been" {
  play(() => {
    (ann, bo) = (joined("ann"), joined("bo"))
    id = started_by([copy ann, copy bo, joined("cy")])
    (mine, theirs) = (ann.open_tab("/games/{id}"), bo.open_tab("/games/{id}"))
    expect mine.is_disabled("Seal it")
    mine.click("Twilight")
    mine.click("Abyss")
    mine.set_network(:lost_reply(1))
    mine.click("Seal it")
    expect becomes_true(10s, () => mine.is_visible("Waiting for bo and cy"))

    mine.reload()
    expect mine.attribute("Abyss", "aria-pressed") == "true" and mine.is_disabled("Twilight")
    expect mine.title() == "ann's game"
    expect becomes_true(5s, () => theirs.texts(css(".posted-order li:has(.sealed)")) == ["ann"])
    expect theirs.count(css("[aria-pressed=true]")) == 0
    expect not theirs.received_text().contains(`"abyss"`)
  })
}

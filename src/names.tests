// A name doesn't change how the words around it read.
import test_tabs { css }
import server/scenarios { TestClient, wait }
import ./absence
import ./account { joined, joined_as, signed_in }
import ./helpers { started_by, view_of }
import ./main { play }
import ./moves

with scenarios, test_tabs

const sarah = "שרה"
const david = "דוד"

// The text between these two takes its own direction, and is one neutral mark to what's around it.
fn isolated(text: Str) -> Text { "\u{2068}{text}\u{2069}" }

test "Hebrew names in Your games are in seating order, and the time follows them in one piece" {
  set_time_limit(2m)
  play(() => {
    (host, ann) = (joined_as(sarah, "sarah"), joined("ann"))
    _ = started_by([copy host, joined_as(david, "david")])
    _ = started_by([copy ann, joined("bo")])
    wait(2m)
    (tab, plain) = (host.open_tab("/"), ann.open_tab("/"))
    (line, time) = (tab.bounding_box(css(".about small")), tab.bounding_box(css("time")))
    expect time.x > line.x and (time.width - plain.bounding_box(css("time")).width).abs() < 0.1
    expect tab.texts(css(".about small"))
      == ["{isolated(sarah)}, {isolated(david)} · 2 minutes ago"]
  })
}

test "a saved name that would turn the rest of a line around doesn't, and its account works" {
  name = each("Eve\u{202E}", "Eve\u{2069}\u{202E}")
  play(() => {
    (_, bo) = (joined_as(name, "eve"), joined("bo"))
    eve = signed_in("eve")
    (id, meal) = game_in_which_only_first_feasts(eve, bo)
    eve.send(Server.absence.step_away(id, false))
    tab = bo.open_tab("/games/{id}")
    expect tab.texts(css(".prompt p")) == ["Eve had the biggest meal, worth {meal}."]
    expect tab.texts(css(".standings .creature-jellyfish > span")) == ["Eve away"]
  })
}

// Returns its id, and what they ate in round 1.
fn game_in_which_only_first_feasts(first: TestClient, second: TestClient) -> (Text, Int) {
  loop {
    id = started_by([copy first, copy second])
    round = copy view_of(first, id).rounds[0]
    (most, least) = (round.flakes.max() else 0, round.flakes.min() else 0)
    if round.order[0] != :jellyfish or round.flakes.size < 3 or most == least { continue }
    for player in [copy first, copy second] { player.send(Server.moves.seal(id, 1, :sunlight)) }
    var row = copy round.flakes
    for (player, piece) in [(copy first, most), (copy second, least)] {
      position = row.find(piece) else panic("it's in the row")
      _ = row.remove(position)
      player.send(Server.moves.eat(id, 1, position))
    }

    return (id, most)
  }
}

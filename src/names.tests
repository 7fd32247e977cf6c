// What a name may be, and that it doesn't change how the words around it read.
import test_tabs { css, open_tab }
import server/scenarios { TestClient, anonymous, wait }
import ../share/names { UserName }
import ./absence
import ./account
import ./account { joined, joined_as, signed_in }
import ./helpers { hosted_by, started_by, view_of }
import ./main { play }
import ./moves
import ./state { State }

with scenarios, test_tabs

test "a name of 30 characters is shown whole, and one of 31 is refused" {
  play(() => {
    (longest, tab) = ("🦀".repeat(30), open_tab("/"))
    tab.click("Create an account")
    tab.type("Email", "ann@example.com")
    tab.type("Name", "{longest}🦀")
    tab.type("Password", "a-password")
    tab.click("Join")
    expect tab.is_visible("Enter a name of up to 30 characters.") and not tab.is_visible("Code")

    // The server refuses it too.
    for (name, status) in [("{longest}🦀", 400), (copy longest, 200)] {
      body = "\{\"name\":\"{name}\",\"email\":\"bo@example.com\",\"password\":\"a-password\"}"
      expect anonymous().post("/_calls/account/join", body).status() == status
    }

    expect names_shown_to(joined_as(longest, "ann")) == [longest, longest]
  })
}

test "a line feed in a name is shown as a space" {
  play(() => {
    ann = joined_as("Ann\nLee", "ann")
    expect ann.send(Server.account.my_name()) == "Ann Lee"
    expect names_shown_to(ann) == ["Ann Lee", "Ann Lee"]
  })
}

// In the top bar, and in their seat in a lobby.
fn names_shown_to(player: TestClient) -> List<Text> {
  player.open_tab("/games/{hosted_by(player)}").texts(css(".own-name, .seats strong"))
}

// ## Names that read from right to left

const sarah = "שרה"
const david = "דוד"

// The text between these two takes its own direction, and is one neutral mark to what's around it.
fn isolated(text: Str) -> Text { "\u{2068}{text}\u{2069}" }

test "Hebrew names in Your games are in seating order, and the time follows them in one piece" {
  set_time_limit(2m)
  play(() => {
    (host, ann) = (joined_as(sarah, "sarah"), joined("ann"))
    _ = started_by([copy host, joined_as(david, "david")])
    _ = started_by([copy ann, joined("bo")])
    wait(2m)
    (tab, plain) = (host.open_tab("/"), ann.open_tab("/"))
    (line, time) = (tab.bounding_box(css(".about small")), tab.bounding_box(css("time")))
    expect time.x > line.x and (time.width - plain.bounding_box(css("time")).width).abs() < 0.1
    expect tab.texts(css(".about small"))
      == ["{isolated(sarah)}, {isolated(david)} · 2 minutes ago"]
  })
}

test "a saved name that would turn the rest of a line around doesn't, and its account works" {
  name = each("Eve\u{202E}", "Eve\u{2069}\u{202E}")
  play(() => {
    (_, bo) = (joined_as(name, "eve"), joined("bo"))
    eve = signed_in("eve")
    (id, meal) = game_in_which_only_first_feasts(eve, bo)
    eve.send(Server.absence.step_away(id, false))
    tab = bo.open_tab("/games/{id}")
    expect tab.texts(css(".prompt p")) == ["Eve had the biggest meal, worth {meal}."]
    expect tab.texts(css(".standings .creature-jellyfish > span")) == ["Eve away"]
  })
}

// Returns its id, and what they ate in round 1.
fn game_in_which_only_first_feasts(first: TestClient, second: TestClient) -> (Text, Int) {
  loop {
    id = started_by([copy first, copy second])
    round = copy view_of(first, id).rounds[0]
    (most, least) = (round.flakes.max() else 0, round.flakes.min() else 0)
    if round.order[0] != :jellyfish or round.flakes.size < 3 or most == least { continue }
    for player in [copy first, copy second] { player.send(Server.moves.seal(id, 1, :sunlight)) }
    var row = copy round.flakes
    for (player, piece) in [(copy first, most), (copy second, least)] {
      position = row.find(piece) else panic("it's in the row")
      _ = row.remove(position)
      player.send(Server.moves.eat(id, 1, position))
    }

    return (id, most)
  }
}

// ## Any name
// This is a plain model of how a line is laid out (UAX #9). It shares nothing with
// share/names.stet.

type Kind = plain | right_to_left | embeds | isolates | ends_isolate | ends_paragraph

table kind_of(c: Char) -> Kind {
  'א' or 'م' or '٣' or 'ܐ' or 'ߊ' or '\u{8A0}' or '\u{FB2A}' or '\u{FEFB}' => :right_to_left
  '\u{10900}' or '\u{1E900}' or '\u{200F}' or '\u{61C}' => :right_to_left
  '\u{202A}' or '\u{202B}' or '\u{202C}' or '\u{202D}' or '\u{202E}' => :embeds
  '\u{2066}' or '\u{2067}' or '\u{2068}' => :isolates
  '\u{2069}'                             => :ends_isolate
  '\n' or '\r' or '\u{1C}' or '\u{1D}' or '\u{1E}' or '\u{85}' or '\u{2029}' => :ends_paragraph
  else                                   => :plain
}

// One of each kind of letter, and every character that steers a line.
const characters =
  "E3 (é李🦀\u{200D}\u{200E}אم٣ܐߊ\u{8A0}\u{FB2A}\u{FEFB}\u{10900}\u{1E900}\u{200F}\u{61C}"
    + "\u{202A}\u{202B}\u{202C}\u{202D}\u{202E}\u{2066}\u{2067}\u{2068}\u{2069}"
    + "\n\r\u{1C}\u{1D}\u{1E}\u{85}\u{2029}"

fn leaves_line_alone(shown: Str) -> Bool {
  var depth = 0
  for c in shown.chars {
    match kind_of(c) {
      :plain => {}
      :right_to_left | :embeds => if depth == 0 { return false }
      :isolates => depth += 1
      :ends_isolate => if depth == 0 { return false } else { depth -= 1 }
      :ends_paragraph => return false
    }
  }

  depth == 0
}

fn letters(text: Str) -> List<Char> {
  var found = List<Char>()
  for c in text.chars {
    if c != ' ' and kind_of(c) is :plain | :right_to_left { found.push(c) }
  }

  found
}

test "any saved name is shown with all its letters, and leaves the rest of its line alone" {
  var all = List<Char>()
  for c in characters.chars { all.push(c) }
  for first in all {
    for second in all {
      for third in all {
        var db = State {}
        saved = UserName.of("{first}{second}{third}") else continue
        db.names.insert("eve", saved)
        shown = account.name_of(db, "eve")
        expect leaves_line_alone(shown) and letters(shown) == letters(saved)
        if saved.chars.all(c => kind_of(c) is :plain) { expect shown == saved }
      }
    }
  }
}

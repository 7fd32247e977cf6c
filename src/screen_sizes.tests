// Scenes that measure the page on a phone and on a desktop. They run in Chromium.
import test_tabs { BoundingBox, BrowserTab, css }
import server/scenarios { TestClient, becomes_true, wait }
import ../share/depths { Depth }
import ../share/weather { Weather }
import ./account { joined, signed_in }
import ./helpers {
  finish, hosted_by, picker, play_round, start_game, started_by, started_with_computers, view_of,
}
import ./main { play }
import ./moves

with scenarios, test_tabs

test "a host's long name doesn't push the lobby off the side of a phone" {
  play(() => {
    host = joined("alexandra_montgomery_hammond")
    tab = host.open_tab("/games/{hosted_by(host)}")
    tab.resize(360, 740)
    expect not tab.overflows_horizontally(css("html"))
  })
}

// Add any new screen that shows a name.
test "every screen fits a phone, with the most players and rounds and the widest names" {
  set_time_limit(2m)
  play(() => {
    everyone = List.filled_by(8, i => joined("{"W".repeat(29)}{i}"))
    id = hosted_by(everyone[0], everyone[1..], round_count: 12, weather: :blizzard)
    var too_wide = List<Text>()
    tab = everyone[0].open_tab("/")
    office = signed_in("admin").open_tab("/")
    measure(edit too_wide, "invitation", office, "/join/{view_of(everyone[0], id).code}")
    measure(edit too_wide, "people", office, "/people")
    measure_question(edit too_wide, office, "Disable {"W".repeat(29)}0@example.com")
    measure(edit too_wide, "lobby", tab, "/games/{id}")
    start_game(everyone[0], id)
    measure(edit too_wide, "choosing", tab, "/games/{id}")
    everyone[0].send(Server.moves.seal(id, 1, :trench))
    measure(edit too_wide, "waiting", tab, "/games/{id}")
    wait(125s)
    measure_question(edit too_wide, tab, "Go on without them")
    for i in 1..8 { everyone[i].send(Server.moves.seal(id, 1, :sunlight)) }
    measure(edit too_wide, "feeding", tab, "/games/{id}")
    finish(everyone, id)
    measure(edit too_wide, "result", tab, "/games/{id}")
    measure(edit too_wide, "home", tab, "/")
    expect too_wide == []
  })
}

fn measure(edit too_wide: List<Text>, screen: Str, tab: BrowserTab, address: Str) {
  tab.resize(360, 740)
  tab.visit(address)
  expect tab.screen().contains("WWW")
  if tab.overflows_horizontally(css("html")) { too_wide.push(screen) }
}

fn measure_question(edit too_wide: List<Text>, tab: BrowserTab, button: Str) {
  tab.click(button)
  expect tab.has_text(css("dialog"), "WWW")
  window = BoundingBox { x: 0.0, y: 0.0, width: 360.0, height: 740.0 }
  if tab.overflows_horizontally(css("dialog"))
      or not tab.bounding_boxes(css("dialog button")).all(box => is_inside(box, window)) {
    too_wide.push(button)
  }

  tab.press("escape")
}

// ## Long rows

// Starts 12-round games until one begins with the longest row that there is.
fn with_longest_row(everyone: [TestClient]) -> Text {
  loop {
    id = started_by(everyone, 12, :blizzard)
    if view_of(everyone[0], id).rounds[0].flakes.size == 27 { return id }
  }
}

fn is_inside(inner: BoundingBox, outer: BoundingBox) -> Bool {
  outer.x <= inner.x
    and inner.x + inner.width <= outer.x + outer.width
    and outer.y <= inner.y
    and inner.y + inner.height <= outer.y + outer.height
}

// Each box is to the right of the one before, or else begins a new line below all the others.
fn reads_as_one_row(boxes: [BoundingBox]) -> Bool {
  every i in 1..boxes.size {
    (was, box) = (boxes[i - 1], boxes[i])
    (box.x >= was.x + was.width and box.y < was.y + was.height and was.y < box.y + box.height)
      or (box.x < was.x and boxes[..i].all(it => box.y >= it.y + it.height))
  }
}

fn boxes_of(tab: BrowserTab, selector: Str) -> List<BoundingBox> {
  if tab.count(css(selector)) == 0 { [] } else { tab.bounding_boxes(css(selector)) }
}

// `unit` is a piece's width before it's enlarged by 3% for each point of its value, up to 16.
fn expect_row(tab: BrowserTab, band: Str, values: [Int], unit: F64) {
  wait(2s)  // for the snow to sink
  expect tab.texts(css("{band} .flake")) == values.map(value => "{value}")
  (boxes, around) = (tab.bounding_boxes(css("{band} .flake")), tab.bounding_box(css(band)))
  expect not tab.overflows_horizontally(css("html"))
  expect boxes.all(box => is_inside(box, around)) and reads_as_one_row(boxes)
  for i, box in boxes {
    expect box.width >= unit * F64(100 + 3 * min(values[i], 16)) / 100.0
  }

  // An eater's picture is only on the piece that it ate, and a caption is on none.
  for mark in boxes_of(tab, "{band} .eaten .portrait") {
    expect boxes.count(box => box.overlaps(mark)) == 1
  }

  for caption in boxes_of(tab, "{band} small, {band} .divers") {
    expect not boxes.any(box => box.overlaps(caption))
  }
}

// The units were measured on a row of 11, in the last version that had no weather.
test "a row of 27 shows whole, in pieces as big as in a row of 11, and its last can be eaten" {
  set_time_limit(2m)
  (width, unit) = each((390, 22.77), (1280, 40.3))
  play(() => {
    everyone = List.filled_by(8, i => joined("diver{i}"))
    id = with_longest_row(everyone)
    flakes = copy view_of(everyone[0], id).rounds[0].flakes
    tab = everyone[0].open_tab("/games/{id}")
    tab.resize(width, 844)
    expect_row(tab, ".surface", flakes, unit)
    for i, player in everyone {
      player.send(Server.moves.seal(id, 1, if i == 0 { :sunlight } else { :twilight }))
    }

    expect becomes_true(5s, () => tab.is_visible("Take a piece"))
    clumps = flakes[..26].chunks(2).map(pair => pair.sum())
    tab.click("Piece 27, worth {flakes[26]}")
    expect_row(tab, ".depth-sunlight", flakes, unit)
    expect tab.count(css(".foreseen .flake")) == 13
    expect_row(tab, ".depth-twilight", clumps, unit)

    tab.click("Eat the {flakes[26]}")
    expect becomes_true(5s, () => tab.is_visible("You ate {flakes[26]}."))
    expect view_of(everyone[1], id).rounds[0].feeding().row == clumps
    expect_row(tab, ".depth-sunlight", flakes, unit)
    expect_row(tab, ".depth-twilight", clumps, unit)
  })
}

test "a long row that everyone has eaten from still shows whole, and so does what settles" {
  set_time_limit(2m)
  (width, unit) = each((390, 22.77), (1280, 40.3))
  play(() => {
    everyone = List.filled_by(8, i => joined("diver{i}"))
    id = with_longest_row(everyone)
    flakes = copy view_of(everyone[0], id).rounds[0].flakes
    for player in everyone { player.send(Server.moves.seal(id, 1, :abyss)) }
    while picker(everyone, id) is some(eater) { eater.send(Server.moves.eat(id, 1, 12)) }
    tab = everyone[0].open_tab("/games/{id}")
    tab.resize(width, 844)
    expect_row(tab, ".depth-abyss", flakes, unit)

    // What has settled is drawn at one size, on any screen and in any row.
    expect_row(tab, ".seabed", flakes[..12] + flakes[20..], 23.98)
  })
}

// ## The forecast

test "a Changing forecast lists all 12 rounds, and none is cut off" {
  set_time_limit(2m)
  width = each(390, 1280)
  play(() => {
    both = [joined("ann"), joined("bo")]
    tab = both[0].open_tab("/games/{started_by(both, 12, :changing)}")
    tab.resize(width, 844)
    expect not tab.overflows_horizontally(css("html"))
    forecast = tab.bounding_boxes(css(".forecast li"))
    expect forecast.size == 12 and reads_as_one_row(forecast)
    for i in 1..=12 {
      expect not tab.overflows_horizontally(css(".forecast li:nth-child({i})"))
    }
  })
}

test "a forecast that never changes takes one line of a phone, from the start to the result" {
  set_time_limit(2m)
  weather = each(Weather.heavy, :blizzard)
  play(() => {
    both = [joined("ann"), joined("bo")]
    id = started_by(both, 12, weather)
    tab = both[0].open_tab("/games/{id}")
    tab.resize(390, 844)
    expect_one_line_forecast(tab)
    finish(both, id)
    tab.reload()
    expect tab.is_visible("Play again")
    expect_one_line_forecast(tab)
  })
}

// Its label is a single word, so that gives the height of one line.
fn expect_one_line_forecast(tab: BrowserTab) {
  (whole, label) = (tab.bounding_box(css(".forecast")), tab.bounding_box(css(".forecast > .muted")))
  expect whole.height == label.height and not tab.overflows_horizontally(css(".forecast"))
}

// ## Tallies

test "the longest tally shows whole, on a phone and in a desktop's sidebar" {
  set_time_limit(2m)
  width = each(390, 1280)
  play(() => {
    ann = joined("ann")
    id = started_with_computers(ann, 7, round_count: 12)
    for i in 0..10 { play_round([copy ann], id, [Depth.all[4 - i % 5]]) }
    finish([copy ann], id)
    tab = ann.open_tab("/games/{id}")
    tab.resize(width, 844)
    expect tab.texts(css(".creature-jellyfish .tally"))
      == ["Sunlight 2 · Twilight 2 · Midnight 2 · Abyss 2 · Trench 2 · Stand-in 2"]
    expect not tab.overflows_horizontally(css("html"))
    for place in 1..=8 {
      row = ".standings > li:nth-child({place})"
      (entries, around) = (tab.bounding_boxes(css("{row} .tally span")), tab.bounding_box(css(row)))
      expect entries.all(box => is_inside(box, around)) and reads_as_one_row(entries)
      for other in tab.bounding_boxes(css("{row} > :not(.tally)")) {
        expect not entries.any(box => box.overlaps(other))
      }
    }
  })
}

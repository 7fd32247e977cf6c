// The practice round at /how-to-play. It starts on Light snow, whose flakes are always 3 7 2 4 4 1,
// so these answers were worked out by hand.
import test_tabs { BrowserTab, css, open_tab }
import server/scenarios
import ./main { play }

with scenarios, test_tabs

test "a visitor plays the practice round, in which the last creature goes hungry" {
  play(() => {
    tab = open_tab("/")
    tab.click("Learn to play, and try a round")
    tab.click("Piece 2, worth 7")
    expect tab.texts(css(".depth-twilight .flake")) == ["5", "8", "1"]
    expect tab.texts(css(".depth-twilight .pieces small")) == ["3+2", "4+4"]
    tab.click("Piece 1, worth 5")
    tab.click("Piece 1, worth 9")
    expect tab.texts(css(".divers li"))
      == ["Pinch ate 7", "Lumen ate 5", "Wobble ate 9", "Dawdle went hungry"]
    expect tab.is_visible("Wobble had the biggest meal, worth 9. Dawdle went hungry.")
    expect tab.count(css(".depth-abyss .eaten.creature-jellyfish")) == 1
  })
}

test "moving a creature starts the practice round over, and its scraps reach the seabed" {
  play(() => {
    tab = open_tab("/how-to-play")
    tab.click("Piece 2, worth 7")
    tab.type("Lumen's depth", "Sunlight")
    tab.type("Dawdle's depth", "Sunlight")
    for piece in ["Piece 2, worth 7", "Piece 3, worth 4", "Piece 1, worth 3"] { tab.click(piece) }
    expect tab.texts(css(".depth-sunlight .eaten")) == ["3", "7", "4"]
    expect tab.texts(css(".depth-abyss .flake")) == ["6", "1"]
    tab.click("Piece 1, worth 6")
    expect tab.texts(css(".seabed .flake")) == ["1"] and tab.is_visible("1 uneaten")
  })
}

test "two who have the biggest meal are both named, and a clump that's passed over settles" {
  play(() => {
    tab = open_tab("/how-to-play")
    tab.type("Pinch's depth", "Trench")
    for name in ["Lumen", "Wobble", "Dawdle"] { tab.type("{name}'s depth", "Sunlight") }
    for piece in ["Piece 3, worth 2", "Piece 3, worth 4", "Piece 4, worth 1"] { tab.click(piece) }
    expect tab.texts(css(".pieces button")) == ["10", "4"]
    tab.click("Piece 2, worth 4")
    expect tab.texts(css(".divers li"))
      == ["Lumen ate 2", "Wobble ate 4", "Dawdle ate 1", "Pinch ate 4"]
    expect tab.is_visible("Wobble and Pinch had the biggest meal, worth 4.")
    expect tab.texts(css(".seabed small")) == ["10 uneaten"]
  })
}

// Takes the biggest piece until the round is over, and returns each row that was offered.
fn eat_the_biggest(tab: BrowserTab) -> List<Text> {
  var offers = List<Text>()
  while not tab.is_visible("That's the round") {
    row = tab.texts(css(".pieces button"))
    offers.push(row.join(" "))
    biggest = row.max_by(piece => piece.to_int() else 0) else panic("a piece is on offer")
    tab.click("Piece {(row.find(biggest) else 0) + 1}, worth {biggest}")
  }

  offers
}

test "in the practice round, Heavy snow feeds the creature that Light leaves hungry" {
  play(() => {
    tab = open_tab("/how-to-play")
    expect tab.is_visible("The weather") and tab.value("Snow") == "light"
    tab.type("Snow", "Heavy")
    expect eat_the_biggest(tab) == ["3 7 2 4 4 1 2 5 1", "5 8 3 6", "8 6", "6"]
    expect tab.texts(css(".divers li"))
      == ["Pinch ate 7", "Lumen ate 8", "Wobble ate 8", "Dawdle ate 6"]
    expect tab.is_visible("0 uneaten")
    tab.click("Start over")
    expect tab.value("Snow") == "heavy" and tab.count(css(".pieces button")) == 9

    tab.type("Snow", "Light")
    expect eat_the_biggest(tab) == ["3 7 2 4 4 1", "5 8 1", "6"]
    expect tab.texts(css(".divers li"))
      == ["Pinch ate 7", "Lumen ate 8", "Wobble ate 6", "Dawdle went hungry"]
  })
}

test "choosing a Blizzard starts the practice round over, and keeps the depths" {
  play(() => {
    tab = open_tab("/how-to-play")
    tab.type("Wobble's depth", "Midnight")
    tab.type("Dawdle's depth", "Trench")
    tab.click("Piece 1, worth 3")
    tab.type("Snow", "Blizzard")
    expect tab.count(css(".eaten")) == 0 and tab.is_visible("43 in all")
    expect ["Pinch", "Lumen", "Wobble", "Dawdle"].map(name => tab.value("{name}'s depth"))
      == ["sunlight", "twilight", "midnight", "trench"]
    expect eat_the_biggest(tab) == ["3 7 2 4 4 1 2 5 1 3 6 2 1 2", "5 8 3 6 9 3 2", "13 9 5", "14"]
    expect tab.texts(css(".divers li"))
      == ["Pinch ate 7", "Lumen ate 9", "Wobble ate 13", "Dawdle ate 14"]

    for name in ["Wobble", "Dawdle"] { tab.type("{name}'s depth", "Abyss") }
    expect eat_the_biggest(tab)[2..] == ["13 9 5", "9 5"]
    expect tab.texts(css(".divers li")).last() == "Dawdle ate 9"
    expect tab.texts(css(".seabed .flake")) == ["5"]
  })
}

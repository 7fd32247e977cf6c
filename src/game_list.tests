import test_tabs { css }
import server/scenarios { TestClient, becomes_true }
import ./absence
import ./account { joined }
import ./helpers { hosted_by, started_by, view_of }
import ./main { play }
import ./moves

with scenarios, test_tabs

// Returns the id of a one-round game in which `first` takes the biggest flake, and `second` the
// second clump, or the only one.
fn quick_game(first: TestClient, second: TestClient) -> Text {
  id = started_by([copy first, copy second], round_count: 1)
  first.send(Server.moves.seal(id, 1, :sunlight))
  second.send(Server.moves.seal(id, 1, :trench))
  first.send(Server.absence.step_away(id, false))
  if not view_of(second, id).is_over { second.send(Server.moves.eat(id, 1, 1)) }
  id
}

test "the games that wait for a player come first, and each says how it stands" {
  play(() => {
    (ann, bo) = (joined("ann"), joined("bo"))
    tab = ann.open_tab("/")
    expect tab.has_text(css(".empty"), "The water is still.")
    my_move = started_by([copy bo, copy ann])
    ann.send(Server.moves.seal(started_by([copy ann, copy bo], round_count: 5), 1, :abyss))
    _ = (hosted_by(ann), hosted_by(bo))
    expect becomes_true(
      5s,
      () => tab.texts(css(".badge")) == ["Your move", "Gathering", "Round 1 of 5"],
    )
    expect tab.texts(css(".games strong")) == ["bo's game", "ann's game", "ann's game"]
    tab.click(css(".games li:first-child a"))
    expect tab.address() == "/games/{my_move}"
  })
}

test "finished games show a player's place and total, ten to a page, and count their wins" {
  play(() => {
    (ann, bo) = (joined("ann"), joined("bo"))
    var badges = List<Text>()
    for i in 0..12 {
      id = if i % 2 == 0 { quick_game(ann, bo) } else { quick_game(bo, ann) }
      meals = view_of(ann, id).rounds[0].feeding().meals.map(meal => meal.value)
      (mine, theirs) = (meals[i % 2], meals[1 - i % 2])
      badges.insert(0, if mine >= theirs { "Won with {mine}" } else { "2nd with {mine}" })
    }

    wins = badges.count(badge => badge.starts_with("Won"))
    expect 0 < wins < 12
    tab = ann.open_tab("/")
    expect tab.is_visible("You've won {wins} of 12.") and tab.texts(css(".badge")) == badges[..10]
    tab.click("Older games")
    expect tab.texts(css(".badge")) == badges[10..] and not tab.is_visible("Older games")
  })
}

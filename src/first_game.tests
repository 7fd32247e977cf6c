// The example in README.md, step by step.
import test_tabs { css, open_tab }
import server/scenarios
import ./account { join_by_form }
import ./main { play }

with scenarios, test_tabs

test "a newcomer creates an account, and finishes a game against a computer player" {
  play(() => {
    tab = open_tab("/")
    join_by_form(tab, "ann")
    tab.type("Rounds", "1 round")
    tab.type(css("[name=weather]"), "Blizzard")
    tab.click(css("button", text: "Host a game"))
    for button in ["Add a computer player", "Start the game", "Sunlight", "Seal it"] {
      tab.click(button)
    }

    piece = copy tab.texts(css(".pieces button"))[0]
    tab.click("Piece 1, worth {piece}")
    tab.click("Eat the {piece}")
    tab.click("See who won")
    expect tab.texts(css("tbody .player")).sorted() == ["Lumen", "ann"]
    expect tab.texts(css("tbody tr:has(.player) > *"))
      .chunks(4)
      .any(row => row[1..] == ["ann", piece, piece])
  })
}

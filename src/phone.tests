// Scenes that lay the page out on a narrow phone. They run in Chromium.
import test_tabs { BrowserTab, css }
import server/scenarios
import ./account { joined, signed_in }
import ./helpers { finish, hosted_by, start_game, view_of }
import ./main { play }
import ./moves

with scenarios, test_tabs

test "a host's long name doesn't push the lobby off the side of a phone" {
  play(() => {
    host = joined("alexandra_montgomery_hammond")
    tab = host.open_tab("/games/{hosted_by(host)}")
    tab.resize(360, 740)
    expect not tab.overflows_horizontally(css("html"))
  })
}

// Add any new screen that shows a name.
test "every screen fits a phone, with the most players and rounds and the widest names" {
  set_time_limit(2m)
  play(() => {
    everyone = List.filled_by(8, i => joined("{"W".repeat(29)}{i}"))
    id = hosted_by(everyone[0], everyone[1..], round_count: 12)
    var too_wide = List<Text>()
    tab = everyone[0].open_tab("/")
    office = signed_in("admin").open_tab("/")
    measure(edit too_wide, "invitation", office, "/join/{view_of(everyone[0], id).code}")
    measure(edit too_wide, "people", office, "/people")
    measure(edit too_wide, "lobby", tab, "/games/{id}")
    start_game(everyone[0], id)
    measure(edit too_wide, "choosing", tab, "/games/{id}")
    everyone[0].send(Server.moves.seal(id, 1, :trench))
    measure(edit too_wide, "waiting", tab, "/games/{id}")
    for i in 1..8 { everyone[i].send(Server.moves.seal(id, 1, :sunlight)) }
    measure(edit too_wide, "feeding", tab, "/games/{id}")
    finish(everyone, id)
    measure(edit too_wide, "result", tab, "/games/{id}")
    measure(edit too_wide, "home", tab, "/")
    expect too_wide == []
  })
}

fn measure(edit too_wide: List<Text>, screen: Str, tab: BrowserTab, address: Str) {
  tab.resize(360, 740)
  tab.visit(address)
  expect tab.screen().contains("WWW")
  if tab.overflows_horizontally(css("html")) { too_wide.push(screen) }
}

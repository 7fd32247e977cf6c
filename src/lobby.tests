import test_tabs { css }
import server/scenarios { anonymous, kill, start }
import ./account { joined }
import ./game_list
import ./main { play }

with scenarios

test "a game is hosted once, even if the call is sent again after a restart" {
  play(() => {
    ann = joined("ann")
    same_call = ann.with_header("idempotency-key", "k1")
    id = same_call.send(Server.lobby.host(Settings { round_count: 3 }))
    kill()
    start([])
    expect same_call.send(Server.lobby.host(Settings { round_count: 3 })) == id
    expect ann.send(Server.game_list.unfinished()).map(game => game.id) == [id]
    expect joined("bo").send(Server.game_list.unfinished()).is_empty()
    expect anonymous().send(Server.game_list.unfinished()) fails e and e.kind is :signed_out
  })
}

test "a hosted game is listed with its number of rounds" with test_tabs {
  play(() => {
    tab = joined("ann").open_tab("/")
    tab.type("Rounds", "4 rounds")
    tab.click(css("button", text: "Host a game"))
    expect tab.has_text(css(".games li"), "4 rounds")
  })
}

// Scenes that lay the page out on a narrow phone. They run in Chromium.
import test_tabs { css }
import server/scenarios
import ./account { joined }
import ./helpers { hosted_by }
import ./main { play }

with scenarios, test_tabs

test "a host's long name doesn't push the lobby off the side of a phone" {
  play(() => {
    host = joined("alexandra_montgomery_hammond")
    tab = host.open_tab("/games/{hosted_by(host)}")
    tab.resize(360, 740)
    expect not tab.overflows_horizontally(css("html"))
  })
}

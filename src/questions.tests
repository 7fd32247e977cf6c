// Nobody is hurried, disabled or given another role without a question that names them, and a yes.
import test_tabs { BrowserTab, css, open_tab }
import server/scenarios { TestClient, wait }
import ./account { joined, sign_in_by_form, signed_in }
import ./helpers { away, play_round, started_by, view_of }
import ./main { play }
import ./moves
import ./people

with scenarios, test_tabs

const hurry = "Go on without them"

// The question that's open, if there is one.
fn asked(tab: BrowserTab) -> List<Text> { tab.texts(css("dialog h2")) }

// Presses a button, and then whatever is at the same spot 0.6 seconds later.
fn press_twice(tab: BrowserTab, button: Str) {
  tab.hover(button)
  for _ in 0..2 {
    tab.pointer_down()
    tab.pointer_up()
    wait(600ms)
  }
}

// ## Hurrying

test "a second press of Seal it hurries nobody, and a hurry asks about those who are still late" {
  set_time_limit(2m)
  play(() => {
    (ann, bo) = (joined("ann"), joined("bo"))
    id = started_by([copy ann, copy bo, joined("cy")])
    wait(130s)
    tab = ann.open_tab("/games/{id}")
    tab.resize(1280, 800)
    tab.click("Sunlight")
    _ = tab.bounding_box("Seal it")  // Only Chromium knows what's at a spot.
    press_twice(tab, "Seal it")
    expect view_of(ann, id).my_depth == :sunlight and away(view_of(ann, id)) == []
    expect asked(tab) == ["Go on without bo and cy?"]
    tab.click("Keep waiting")

    bo.send(Server.moves.seal(id, 1, :trench))
    wait(1s)
    tab.click(hurry)
    expect asked(tab) == ["Go on without cy?"]
    tab.click("Go on")
    expect away(view_of(ann, id)) == ["cy"]
    expect ["jellyfish", "anglerfish", "crab"].flat_map(
      it => tab.texts(css(".creature-{it} .tally"))
    ) == ["Sunlight 1", "Trench 1", "Stand-in 1"]
  })
}

test "agreeing to a question from an earlier round sends nobody away" {
  play(() => {
    (ann, bo) = (joined("ann"), joined("bo"))
    id = started_by([copy ann, copy bo])
    ann.send(Server.moves.seal(id, 1, :sunlight))
    wait(2m)
    tab = ann.open_tab("/games/{id}")
    tab.click(hurry)
    expect asked(tab) == ["Go on without bo?"]

    bo.send(Server.moves.seal(id, 1, :trench))
    ann.send(Server.moves.eat(id, 1, 0))
    if view_of(bo, id).rounds.size == 1 { bo.send(Server.moves.eat(id, 1, 0)) }
    ann.send(Server.moves.seal(id, 2, :sunlight))
    wait(130s)
    tab.click("Go on")
    expect away(view_of(ann, id)) == []
    expect tab.screen().contains("That move was for round 1, but this is round 2.")
  })
}

// ## Accounts

// As in "gus member" or "fi staff invited".
fn accounts(admin: TestClient) -> List<Text> {
  admin.send(Server.people.list())[1..].map(it => {
    "{it.name} {it.role.name}{if it.is_invited { " invited" } else { "" }}"
      + if it.is_disabled { " disabled" } else { "" }
  })
}

// The admin invites Fi, and then Gus creates an account.
fn with_fi_and_gus(scene: fn(TestClient, BrowserTab, TestClient)) {
  play(() => {
    admin = signed_in("admin")
    admin.send(Server.people.invite("fi", "fi@example.com", :member))
    gus = joined("gus")
    scene(admin, admin.open_tab("/people"), gus)
  })
}

test "a second press of an invitation's Delete doesn't disable the next person" {
  set_time_limit(2m)
  with_fi_and_gus((admin, tab, _) => {
    _ = tab.bounding_box("Delete fi@example.com")  // Only Chromium knows what's at a spot.
    press_twice(tab, "Delete fi@example.com")
    expect accounts(admin) == ["fi member invited", "gus member"]
  })
}

test "an admin is asked before deleting an invitation, disabling someone or changing their role" {
  with_fi_and_gus((admin, tab, gus) => {
    tab.click("Delete fi@example.com")
    expect asked(tab) == ["Delete the invitation to fi (fi@example.com)?"]
    tab.click("Delete")
    tab.click("Disable gus@example.com")
    expect asked(tab) == ["Disable gus (gus@example.com)?"]
    tab.click("Cancel")
    tab.click("Make gus@example.com admin")
    expect asked(tab) == ["Make gus (gus@example.com) admin?"]
    tab.click("Cancel")
    expect accounts(admin) == ["gus member"] and gus.send(Server.account.my_name()) == "gus"

    tab.click("Disable gus@example.com")
    tab.click("Disable")
    visitor = open_tab("/")
    sign_in_by_form(visitor, "gus", "a-password")
    expect visitor.is_visible("That account has been disabled.")
    tab.click("Enable gus@example.com")
    expect accounts(admin) == ["gus member"]
  })
}

// Nobody is hurried, disabled or given another role without a question that names them, and a yes.
import test_tabs { BrowserTab, css, open_tab }
import server/scenarios { TestClient, becomes_true, wait }
import ./absence
import ./account { joined, sign_in_by_form, signed_in }
import ./helpers { away, started_by, view_of }
import ./main { play }
import ./moves
import ./people

with scenarios, test_tabs

const hurry = "Go on without them"

// The question that's open, if there is one.
fn asked(tab: BrowserTab) -> List<Text> { tab.texts(css("dialog h2")) }

// Presses a button, and then whatever is at the same spot 0.6 seconds later.
fn press_twice(tab: BrowserTab, button: Str) {
  tab.hover(button)
  for _ in 0..2 {
    tab.pointer_down()
    tab.pointer_up()
    wait(600ms)
  }
}

// ## Hurrying

test "a second press of Seal it hurries nobody, and a hurry asks about those who are still late" {
  set_time_limit(2m)
  play(() => {
    (ann, bo) = (joined("ann"), joined("bo"))
    id = started_by([copy ann, copy bo, joined("cy")])
    wait(130s)
    tab = ann.open_tab("/games/{id}")
    tab.resize(1280, 800)
    tab.click("Sunlight")
    _ = tab.bounding_box("Seal it")  // Only Chromium knows what's at a spot.
    press_twice(tab, "Seal it")
    expect view_of(ann, id).my_depth == :sunlight and away(view_of(ann, id)) == []
    expect asked(tab) == ["Go on without bo and cy?"]
    tab.click("Keep waiting")

    bo.send(Server.moves.seal(id, 1, :trench))
    wait(1s)
    tab.click(hurry)
    expect asked(tab) == ["Go on without cy?"]
    tab.click("Go on")
    expect away(view_of(ann, id)) == ["cy"]
    expect ["jellyfish", "anglerfish", "crab"].flat_map(
      it => tab.texts(css(".creature-{it} .tally"))
    ) == ["Sunlight 1", "Trench 1", "Stand-in 1"]
  })
}

test "a question from an earlier round has gone, or else agreeing to it sends nobody away" {
  is_cut_off = each(false, true)
  play(() => {
    (ann, bo) = (joined("ann"), joined("bo"))
    id = started_by([copy ann, copy bo])
    ann.send(Server.moves.seal(id, 1, :sunlight))
    wait(2m)
    tab = ann.open_tab("/games/{id}")
    tab.click(hurry)
    expect asked(tab) == ["Go on without bo?"]
    if is_cut_off { tab.set_network(:offline) }

    bo.send(Server.moves.seal(id, 1, :trench))
    ann.send(Server.moves.eat(id, 1, 0))
    if view_of(bo, id).rounds.size == 1 { bo.send(Server.moves.eat(id, 1, 0)) }
    ann.send(Server.moves.seal(id, 2, :sunlight))
    wait(130s)
    if is_cut_off {
      tab.click("Go on")
      tab.set_network(:ok)
      expect becomes_true(10s, () => tab.screen().contains("That move was for round 1"))
    }

    expect asked(tab) == [] and away(view_of(ann, id)) == []
  })
}

// ## Accounts

// As in "gus member" or "fi staff invited".
fn accounts(admin: TestClient) -> List<Text> {
  admin.send(Server.people.list())[1..].map(it => {
    "{it.name} {it.role.name}{if it.is_invited { " invited" } else { "" }}"
      + if it.is_disabled { " disabled" } else { "" }
  })
}

// The admin invites Fi, and then Gus creates an account.
fn with_fi_and_gus(scene: fn(TestClient, BrowserTab, TestClient)) {
  play(() => {
    admin = signed_in("admin")
    admin.send(Server.people.invite("fi", "fi@example.com", :member))
    gus = joined("gus")
    scene(admin, admin.open_tab("/people"), gus)
  })
}

test "a second press of an invitation's Delete doesn't disable the next person" {
  set_time_limit(2m)
  with_fi_and_gus((admin, tab, _) => {
    _ = tab.bounding_box("Delete fi@example.com")  // Only Chromium knows what's at a spot.
    press_twice(tab, "Delete fi@example.com")
    expect accounts(admin) == ["fi member invited", "gus member"]
  })
}

test "an admin is asked before deleting an invitation, disabling someone or changing their role" {
  with_fi_and_gus((admin, tab, gus) => {
    tab.click("Delete fi@example.com")
    expect asked(tab) == ["Delete the invitation to fi (fi@example.com)?"]
    tab.click("Delete")
    tab.click("Disable gus@example.com")
    expect asked(tab) == ["Disable gus (gus@example.com)?"]
    tab.click("Cancel")
    tab.click("Make gus@example.com admin")
    expect asked(tab) == ["Make gus (gus@example.com) admin?"]
    tab.click("Cancel")
    expect accounts(admin) == ["gus member"] and gus.send(Server.account.my_name()) == "gus"

    tab.click("Disable gus@example.com")
    tab.click("Disable")
    visitor = open_tab("/")
    sign_in_by_form(visitor, "gus", "a-password")
    expect visitor.is_visible("That account has been disabled.")
    tab.click("Enable gus@example.com")
    expect accounts(admin) == ["gus member"]
  })
}

// Every way that the People screen has to change someone's account. Add any new one here.
type Change = make_staff | make_admin | disable | delete | invite_as_staff
type Answer = yes | no | escape

fn ask_for(tab: BrowserTab, change: Change, name: Str) {
  match change {
    :make_staff => tab.click("Make {name}@example.com staff")
    :make_admin => tab.click("Make {name}@example.com admin")
    :disable => tab.click("Disable {name}@example.com")
    :delete => tab.click("Delete {name}@example.com")
    :invite_as_staff => {
      tab.type("Their name", name)
      tab.type("Their email", "{name}@Example.com")
      tab.type("Their role", "staff")
      tab.click("Invite")
    }
  }
}

table after_change(change: Change, name: Str) -> List<Text> {
  :make_staff or :invite_as_staff | _ => ["{name} staff invited"]
  :make_admin                     | _ => ["{name} admin invited"]
  :disable                        | _ => ["{name} member invited disabled"]
  :delete                         | _ => []
}

test "an account only changes after a yes to a question that names it, however the list has moved" {
  (change, answer) = (Change.all[each(0..5)], Answer.all[each(0..3)])
  play(() => {
    admin = signed_in("admin")
    for name in ["di", "ed", "fi"] {
      admin.send(Server.people.invite(name, "{name}@example.com", :member))
    }

    (before, tab) = (accounts(admin), admin.open_tab("/people"))
    ask_for(tab, change, "ed")
    expect accounts(admin) == before
    expect asked(tab) is [question] and question.contains("ed (ed@example.com)")

    admin.send(Server.people.withdraw(admin.send(Server.people.list())[1].id))
    expect becomes_true(5s, () => not tab.screen().contains("di@example.com"))
    match answer {
      :yes => tab.click(css("dialog button:last-child"))
      :no => tab.click("Cancel")
      :escape => tab.press("escape")
    }

    ed = if answer is :yes { after_change(change, "ed") } else { copy before[1..2] }
    expect accounts(admin) == ed + before[2..]
  })
}

test "inviting someone again doesn't change a role that the screen didn't know they had" {
  play(() => {
    admin = signed_in("admin")
    tab = admin.open_tab("/people")
    tab.set_network(:late_request(1s))
    ask_for(tab, :invite_as_staff, "fi")
    for _ in 0..2 {
      admin.send(Server.people.invite("fi", "fi@example.com", :member))
    }

    expect becomes_true(15s, () => tab.is_visible("They've already been invited as member."))
    expect accounts(admin) == ["fi member invited"]
  })
}

// Ann is asked about Bo and Cy, and then the others do any two of these before she answers.
type Meanwhile = seal | step_away | come_back

test "a player is only hurried after a yes to a question that names them" {
  acts = [(each(1..=3), Meanwhile.all[each(0..3)]), (each(1..=3), Meanwhile.all[each(0..3)])]
  agrees = each(true, false)
  play(() => {
    everyone = ["ann", "bo", "cy", "di"].map(name => joined(name))
    id = started_by(everyone)
    everyone[0].send(Server.moves.seal(id, 1, :sunlight))

    // Everyone uses their first return up, so that a later one leaves the question open.
    for player in everyone[1..] {
      player.send(Server.absence.step_away(id, false))
      player.send(Server.absence.come_back(id))
    }

    everyone[3].send(Server.absence.step_away(id, false))
    wait(2m)
    tab = everyone[0].open_tab("/games/{id}")
    tab.click(hurry)
    expect away(view_of(everyone[0], id)) == ["di"] and asked(tab) == ["Go on without bo and cy?"]

    for (who, act) in acts {
      _ = everyone[who].post_call(match act {
        :seal => Server.moves.seal(id, 1, :abyss)
        :step_away => Server.absence.step_away(id, false)
        :come_back => Server.absence.come_back(id)
      })
    }

    wait(1s)
    before = view_of(everyone[0], id)
    late = before.players.filter(it => before.awaited.has(it.creature)).map(it => it.name)
    is_open = before.rounds[0].is_sealed()  // A reveal takes the question away.
    expect asked(tab).is_empty() != is_open
    if is_open {
      tab.click(if agrees { "Go on" } else { "Keep waiting" })
    }

    if is_open and agrees and late.all(name => name == "bo" or name == "cy") {
      expect away(view_of(everyone[0], id)) == (away(before) + late).sorted()
    } else {
      expect view_of(everyone[0], id) == before
    }
  })
}

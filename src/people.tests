import test_tabs { BrowserTab, css, open_tab }
import server/scenarios { TestClient, anonymous, becomes_true, checkpoint }
import ./account { joined, mailed_code, sign_in_by_form, signed_in }
import ./helpers { asked, press_twice }
import ./main { play }
import ./people
import ./reset
import ./roles { Role }

with scenarios, test_tabs

// Returns someone whom the admin has invited, and their account's id.
pub fn invited(name: Str, role: Role = :member) -> (TestClient, Text) {
  (admin, since) = (signed_in("admin"), checkpoint())
  admin.send(Server.people.invite(name, "{name}@example.com", role))
  anonymous().send(Server.reset.set_password(mailed_code(name, since), "a-password"))
  (signed_in(name), id_of(admin, name))
}

fn id_of(staff: TestClient, name: Str) -> Text {
  everyone = staff.send(Server.people.list())
  copy (everyone.first_where(it => it.email == "{name}@example.com") else panic("not listed")).id
}

test "an admin invites someone as staff, demotes them, and disables them" {
  play(() => {
    (office, since) = (signed_in("admin").open_tab("/account"), checkpoint())
    office.click("People")
    office.type("Their name", "ann")
    office.type("Their email", "ann@example.com")
    office.type("Their role", "staff")
    office.click("Invite")
    anonymous().send(Server.reset.set_password(mailed_code("ann", since), "a-password"))

    ann = signed_in("ann")
    expect ann.send(Server.people.list()).size == 2
    office.click("Make ann@example.com member")
    office.click("Make member")
    expect ann.send(Server.people.list()) fails e and e.kind is :forbidden
    office.click("Disable ann@example.com")
    office.click("Disable")
    expect ann.send(Server.people.list()) fails e and e.kind is :signed_out
  })
}

test "staff can't give a role, or change their equals or an admin" {
  play(() => {
    ((ann, _), _) = (invited("ann", :staff), invited("bo", :staff))
    inviting = Server.people.invite("cy", "cy@example.com", :staff)
    expect ann.send(inviting) fails e and e.kind is :forbidden
    for person in ann.send(Server.people.list()) {
      expect ann.send(Server.people.set_disabled(person.id, true)) fails e and e.kind is :forbidden
    }
  })
}

test "an admin can disable another, even the first, but not themselves" {
  play(() => {
    ((ann, ann_id), first) = (invited("ann", :admin), signed_in("admin"))
    ann.send(Server.people.set_disabled(id_of(ann, "admin"), true))
    expect first.send(Server.people.list()) fails e and e.kind is :signed_out
    expect ann.send(Server.people.set_disabled(ann_id, true)) fails e and e.kind is :forbidden
  })
}

// ## Asking first
// No account is changed without a question that names it, and a yes.

// As in "gus member" or "fi staff invited".
fn accounts(admin: TestClient) -> List<Text> {
  admin.send(Server.people.list())[1..].map(it => {
    "{it.name} {it.role.name}{if it.is_invited { " invited" } else { "" }}"
      + if it.is_disabled { " disabled" } else { "" }
  })
}

// The admin invites Fi, and then Gus creates an account.
fn with_fi_and_gus(scene: fn(TestClient, BrowserTab, TestClient)) {
  play(() => {
    admin = signed_in("admin")
    admin.send(Server.people.invite("fi", "fi@example.com", :member))
    gus = joined("gus")
    scene(admin, admin.open_tab("/people"), gus)
  })
}

test "a second press of an invitation's Delete doesn't disable the next person" {
  set_time_limit(2m)
  with_fi_and_gus((admin, tab, _) => {
    _ = tab.bounding_box("Delete fi@example.com")  // Only Chromium knows what's at a spot.
    press_twice(tab, "Delete fi@example.com")
    expect accounts(admin) == ["fi member invited", "gus member"]
  })
}

test "an admin is asked before deleting an invitation, disabling someone or changing their role" {
  with_fi_and_gus((admin, tab, gus) => {
    tab.click("Delete fi@example.com")
    expect asked(tab) == ["Delete the invitation to fi (fi@example.com)?"]
    tab.click("Delete")
    tab.click("Disable gus@example.com")
    expect asked(tab) == ["Disable gus (gus@example.com)?"]
    tab.click("Cancel")
    tab.click("Make gus@example.com admin")
    expect asked(tab) == ["Make gus (gus@example.com) admin?"]
    tab.click("Cancel")
    expect accounts(admin) == ["gus member"] and gus.send(Server.account.my_name()) == "gus"

    tab.click("Disable gus@example.com")
    tab.click("Disable")
    visitor = open_tab("/")
    sign_in_by_form(visitor, "gus", "a-password")
    expect visitor.is_visible("That account has been disabled.")
    tab.click("Enable gus@example.com")
    expect accounts(admin) == ["gus member"]
  })
}

// Every way that the People screen has to change someone's account. Add any new one here.
type Change = make_staff | make_admin | disable | delete | invite_as_staff
type Answer = yes | no | escape

fn ask_for(tab: BrowserTab, change: Change, name: Str) {
  match change {
    :make_staff => tab.click("Make {name}@example.com staff")
    :make_admin => tab.click("Make {name}@example.com admin")
    :disable => tab.click("Disable {name}@example.com")
    :delete => tab.click("Delete {name}@example.com")
    :invite_as_staff => {
      tab.type("Their name", name)
      tab.type("Their email", "{name}@Example.com")
      tab.type("Their role", "staff")
      tab.click("Invite")
    }
  }
}

table after_change(change: Change, name: Str) -> List<Text> {
  :make_staff or :invite_as_staff | _ => ["{name} staff invited"]
  :make_admin                     | _ => ["{name} admin invited"]
  :disable                        | _ => ["{name} member invited disabled"]
  :delete                         | _ => []
}

test "an account only changes after a yes to a question that names it, however the list has moved" {
  (change, answer) = (Change.all[each(0..5)], Answer.all[each(0..3)])
  play(() => {
    admin = signed_in("admin")
    for name in ["di", "ed", "fi"] {
      admin.send(Server.people.invite(name, "{name}@example.com", :member))
    }

    (before, tab) = (accounts(admin), admin.open_tab("/people"))
    ask_for(tab, change, "ed")
    expect accounts(admin) == before
    expect asked(tab) is [question] and question.contains("ed (ed@example.com)")

    admin.send(Server.people.withdraw(admin.send(Server.people.list())[1].id))
    expect becomes_true(5s, () => not tab.screen().contains("di@example.com"))
    match answer {
      :yes => tab.click(css("dialog button:last-child"))
      :no => tab.click("Cancel")
      :escape => tab.press("escape")
    }

    ed = if answer is :yes { after_change(change, "ed") } else { copy before[1..2] }
    expect accounts(admin) == ed + before[2..]
  })
}

test "inviting someone again doesn't change a role that the screen didn't know they had" {
  play(() => {
    admin = signed_in("admin")
    tab = admin.open_tab("/people")
    tab.set_network(:late_request(1s))
    ask_for(tab, :invite_as_staff, "fi")
    for _ in 0..2 {
      admin.send(Server.people.invite("fi", "fi@example.com", :member))
    }

    expect becomes_true(15s, () => tab.is_visible("They've already been invited as member."))
    expect accounts(admin) == ["fi member invited"]
  })
}

test "inviting an address again with the same role only changes its name, and doesn't ask" {
  play(() => {
    admin = signed_in("admin")
    admin.send(Server.people.invite("Fi", "fi@example.com", :member))
    tab = admin.open_tab("/people")
    tab.type("Their name", "Fiona")
    tab.type("Their email", "fi@example.com")
    tab.type("Their role", "member")
    tab.click("Invite")
    expect asked(tab) == [] and accounts(admin) == ["Fiona member invited"]
    expect tab.texts(css(".list li > div"))[1..] == ["Fiona (fi@example.com) member, invited"]
  })
}

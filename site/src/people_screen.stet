// The staff's list of accounts. For anyone else the query is refused, and they get the error page.
import widgets/dialog
import ../../share/names { UserName }
import ../../src/account
import ../../src/people { Person }
import ../../src/roles { Role }
import ./layout { Field, PlayerLayout }

view PeopleScreen() at "/people" in PlayerLayout {
  live everyone = await Server.people.list()
  live is_admin = await Server.account.is_admin()

  // The server won't change a role by an invitation, so if the address has an earlier one with
  // another role, this asks and saves the new role first. Returns false if the admin declines.
  fn invite(name: UserName, email: Text, role: Role) -> Bool {
    earlier = copy @everyone.first_where(it => is_open_invitation(it, email) and it.role != role)
    if earlier is some(person) and not await set_role_if_confirmed(person, role) { return false }
    await Server.people.invite(name, email, role)
    true
  }

  <title>"People"</title>
  <nav><a href="/account">"Back"</a></nav>
  <h1>"People"</h1>
  <ul class="list">
    for person in @everyone { <PersonRow person={person} is_admin={@is_admin}/> }
  </ul>
  <h2>"Invite someone"</h2>
  <form class="card" on.submit={if await invite(form) { form.reset() }}>
    <Field label="Their name" name="name" required autocomplete="off"/>
    <Field label="Their email" name="email" type="email" required autocomplete="off"/>
    <label>
      "Their role"
      <select name="role">
        for role in Role.all.filter(it => @is_admin or it is :member) key role {
          <option value={role}>{role.name}</option>
        }
      </select>
    </label>
    if @is_admin {
      <p class="muted">"An admin can demote or disable any other admin, including you."</p>
    }
    <button class="primary">"Invite"</button>
  </form>
}

view PersonRow(person: Person, is_admin: Bool) {
  <li tabindex="-1">
    <div>
      {name_and_email(person)}
      <small>
        {person.role.name}
        if person.is_invited { ", invited" }
      </small>
    </div>
    if person.may_change {
      for role in Role.all.filter(it => is_admin and it != person.role) key role {
        <button
          aria-label="Make {person.email} {role.name}"
          on.click={_ = await set_role_if_confirmed(person, role)}
        >
          "Make {role.name}"
        </button>
      }
      verb = if person.is_disabled { "Enable" } else { "Disable" }
      <button
        aria-label="{verb} {person.email}"
        on.click={
          if person.is_disabled {
            await Server.people.set_disabled(person.id, false)
          } else {
            await disable_if_confirmed(person)
          }
        }
      >
        {verb}
      </button>
      if person.is_invited {
        <button aria-label="Delete {person.email}" on.click={await withdraw_if_confirmed(person)}>
          "Delete"
        </button>
      }
    }
  </li>
}

// Two people can have the same name, but not the same address.
fn name_and_email(person: Person) -> Text { "{person.name} ({person.email})" }

fn is_open_invitation(person: Person, email: Str) -> Bool {
  person.is_invited
    and person.may_change
    and not person.is_disabled
    and person.email.equals_no_case_ascii(email.trim())
}

// Returns whether the admin agreed, in which case the role has been saved.
fn set_role_if_confirmed(person: Person, role: Role) -> Bool {
  title = "Make {name_and_email(person)} {role.name}?"
  if not await dialog.confirm(title, accept: "Make {role.name}") { return false }
  await Server.people.set_role(person.id, role)
  true
}

fn disable_if_confirmed(person: Person) {
  if await dialog.confirm(
    "Disable {name_and_email(person)}?",
    "They'll be signed out, and can't sign in until they're enabled again.",
    accept: "Disable",
    is_destructive: true,
  ) {
    await Server.people.set_disabled(person.id, true)
  }
}

fn withdraw_if_confirmed(person: Person) {
  if await dialog.confirm(
    "Delete the invitation to {name_and_email(person)}?",
    "Their link will stop working.",
    accept: "Delete",
    is_destructive: true,
  ) {
    await Server.people.withdraw(person.id)
  }
}

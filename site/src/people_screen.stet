// The staff's list of accounts. For anyone else the query is refused, and they get the error page.
import widgets/dialog
import ../../share/names
import ../../share/roles { Role }
import ../../src/account { UserName }
import ../../src/people { Person }
import ./layout { Field, Shell }

view PeopleScreen() at "/people" in Shell {
  live everyone = await Server.people.list()
  live is_admin = await Server.account.is_admin()

  // Returns whether it was sent. Inviting someone again can raise the role that they were given.
  fn invite(name: UserName, email: Text, role: Role) -> Bool {
    await Server.people.invite(name, email, role, may_raise: false) catch e {
      if e.code != "raises_role" { fail e }
      if not await confirm_raise(name, email, role) { return false }
      await Server.people.invite(name, email, role, may_raise: true)
    }

    true
  }

  <title>"People"</title>
  <h1>"People"</h1>
  <ul class="list">
    for person in @everyone { <PersonRow person={person} is_admin={@is_admin}/> }
  </ul>
  <h2>"Invite someone"</h2>
  <form class="card form-page" on.submit={if await invite(form) { form.reset() }}>
    <Field label="Their name" name="name" required autocomplete="off"/>
    <Field label="Their email" name="email" type="email" required autocomplete="off"/>
    <label>
      "Their role"
      <select name="role">
        for role in Role.all.filter(it => @is_admin or it is :winery) key role {
          <option value={role}>{role.name}</option>
        }
      </select>
    </label>
    if @is_admin {
      <p class="muted">"An admin can demote or disable any other admin, including you."</p>
    }
    <button class="primary">"Invite"</button>
  </form>
}

fn confirm_raise(name: Str, email: Str, role: Role) -> Bool {
  (title, powers) = match role {
    :admin => ("an admin", "They'll see every winery's offers, and can disable you.")
    else => ("one of the staff", "They'll see every winery's offers.")
  }

  await dialog.confirm(
    "Make {names.plain(name)} ({email}) {title}?",
    detail: powers,
    accept: "Make them {role.name}",
    is_destructive: true,
  )
}

view PersonRow(person: Person, is_admin: Bool) {
  fn set_role(role: Role) {
    is_raise = role.rank() > person.role.rank()
    if is_raise and not await confirm_raise(person.name, person.email, role) { return }
    await Server.people.set_role(person.id, role, may_raise: is_raise)
  }

  <li tabindex="-1">
    <div>
      "{person.name} ({person.email})"
      <small>
        {person.role.name}
        if person.is_invited { ", invited" }
      </small>
    </div>
    if person.may_change {
      for role in Role.all.filter(it => is_admin and it != person.role) key role {
        <button aria-label="Make {person.email} {role.name}" on.click={await set_role(role)}>
          "Make {role.name}"
        </button>
      }
      verb = if person.is_disabled { "Enable" } else { "Disable" }
      <button
        aria-label="{verb} {person.email}"
        on.click={await Server.people.set_disabled(person.id, not person.is_disabled)}
      >
        {verb}
      </button>
      if person.is_invited {
        <button
          aria-label="Delete {person.email}"
          on.click={await Server.people.delete_invitation(person.id)}
        >
          "Delete"
        </button>
      }
    }
  </li>
}

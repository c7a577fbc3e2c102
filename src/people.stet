// What staff and admins do to other people's accounts. `access.may_change` says whose.
//
// Nothing here sets a password or an address, since whoever can do that can sign in as anyone, and
// read what's private to them. People choose their own passwords, by a link that's mailed to them.
import calls
import server/backend { After, Staff, Tx, User }
import server/members
import server/password_reset
import ../share/roles { Role }
import ./access
import ./account { UserName }
import ./account_mail
import ./specs
import ./state { database, State }

// If the role went to whoever joined first, a stranger could take over a new server. If no admin
// can sign in, a new ADMIN_EMAIL adds another, who can then disable the old ones.
pub fn add_first_admin() {
  members.add_admin_from_env_with(
    "ADMIN_EMAIL",
    "ADMIN_PASSWORD",
    database,
    Role.admin.rank(),
    (draft, admin) => { draft.state.names.insert(admin.id, "Admin") },
  )
}

pub data Person {
  key id: Text,
  name: Text,
  email: Text,
  role: Role,
  is_invited: Bool,
  is_disabled: Bool,
  may_change: Bool,
}

export query list(staff: Staff) -> List<Person> {
  database.members().list().items.map(member => Person {
    id: member.id,
    name: account.name_of(database.state(), member.id),
    email: member.name,
    role: roles.with_rank(member.role),
    is_invited: member.invited,
    is_disabled: member.disabled,
    may_change: access.may_change(staff, member),
  })
}

// So that staff can write to a winery about its offer.
export query email_of(_: Staff, id: Text) -> Text {
  database.members().get(id)?.name else fail calls.not_found()
}

// Adds a member, and mails them a link. Until they've used it, inviting them again sends a new one.
// Checking the mail settings needs a port, which a transaction can't use. So this returns `After`,
// and Invitation's `save` is the transaction.
export mutation invite(
  _: Staff,
  name: UserName,
  email: Text,
  role: Role,
  may_raise: Bool = false,
) -> After<Invitation, ()> {
  account_mail.check_can_send()
  After(Invitation { name, email, role, may_raise })
}

data Invitation { name: UserName, email: Text, role: Role, may_raise: Bool }

Invitation is backend.Change {
  fn save(self, staff: Staff, edit db: State, edit tx: Tx) {
    if @role is not :winery { access.check_is_admin(staff) }
    member = password_reset.invite(edit tx, @email, members.as_staff(staff), database)
    is_new = not db.names.has(member.id)
    give_role(staff, db, edit tx, member.id, @role, @may_raise or is_new)
    db.names.put(member.id, @name)
  }
}

// Removes someone who hasn't accepted, which ends their link and frees their address.
export mutation delete_invitation(staff: Staff, edit db: State, edit tx: Tx, id: Text) {
  members.withdraw_invitation(edit tx, id, members.as_staff(staff), database)
  db.names.remove(id)
}

export mutation set_role(
  staff: Staff,
  edit db: State,
  edit tx: Tx,
  id: Text,
  role: Role,
  may_raise: Bool = false,
) {
  access.check_is_admin(staff)
  give_role(staff, db, edit tx, id, role, may_raise)
}

// `may_raise` is false unless the page says that it has asked. It can't always tell that a role
// would go up, since its list may be out of date, and an address can be spelled in several ways.
pub fn give_role(staff: Staff, db: State, edit tx: Tx, id: Text, role: Role, may_raise: Bool) {
  // Staff see every offer, so nobody becomes one of them while they're bidding.
  spec was_winery = (old tx).members.get(id) is some(member) and member.role < Role.staff.rank()
  claim if succeeds and was_winery and role is not :winery {
    every tank_id: Text { not specs.is_open(db, tank_id, id) }
  }

  claim if succeeds and not may_raise and (old tx).members.get(id) is some(earlier) {
    role.rank() <= earlier.role
  }

  if not may_raise and access.would_raise(tx, id, role) {
    fail calls.invalid("That would raise their role, so it wasn't saved.").with_code("raises_role")
  }

  is_promotion = role is not :winery and not access.is_staff_now(tx, id)
  if is_promotion and has_open_offer(db, User.of_staff(staff), id) {
    fail calls.invalid("This winery has open offers. They have to end first.")
  }

  members.set_role(edit tx, id, role.rank(), members.as_staff(staff), database)
}

fn has_open_offer(db: State, user: User, winery_id: Text) -> Bool {
  claim if succeeds {
    result == any tank_id: Text { specs.is_open(db, tank_id, winery_id) }
  }

  for (tank_id, _) in db.offers.all_with_key(it => it.winery, winery_id).keys() {
    if access.deal(db, user, tank_id, winery_id).standing().is_open() { return true }
  }

  false
}

// For someone who has left. They're signed out and can't sign in, and their rows stay.
export mutation set_disabled(
  staff: Staff,
  edit _db: State,
  edit tx: Tx,
  id: Text,
  is_disabled: Bool,
) {
  if is_disabled {
    members.disable(edit tx, id, members.as_staff(staff), database)
  } else {
    members.enable(edit tx, id, members.as_staff(staff), database)
  }
}

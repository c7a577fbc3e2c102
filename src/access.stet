// Who may see and do what. Queries and mutations get their rows from these functions, and don't
// test the user themselves.
import calls
import server/backend { Staff, Tx, User }
import server/members { Member }
import server/private_rows { Private }
import ../share/bargaining { Side }
import ../share/roles { Role }
import ./deal { Deal }
import ./rows { SavedCellar, Step, Tank }
import ./state { State }

// ## Roles

pub fn is_staff(user: User) -> Bool { user.role >= Role.staff.rank() }
pub fn is_admin(user: User) -> Bool { user.role >= Role.admin.rank() }
pub fn is_on_staff(member: Member) -> Bool { member.role >= Role.staff.rank() }

// A caller's own role is from when their call arrived, and they may have been made staff since.
pub fn is_staff_now(tx: Tx, id: Str) -> Bool {
  tx.members.get(id) is some(member) and is_on_staff(member)
}

pub fn check_is_winery(user: User) {
  if is_staff(user) { fail calls.forbidden("Only a winery can do that.") }
}

pub fn check_is_admin(staff: Staff) {
  if not is_admin(User.of_staff(staff)) { fail calls.forbidden("You aren't allowed to do that.") }
}

// Staff can change those of a lower rank, and admins can also demote or disable each other. Nobody
// can change their own account, so an admin is always left. server/members enforces this.
pub fn may_change(staff: Staff, member: Member) -> Bool {
  member.role < staff.role
    or (member.role == staff.role and is_admin(User.of_staff(staff)) and member.id != staff.id)
}

pub fn would_raise(tx: Tx, id: Str, role: Role) -> Bool {
  tx.members.get(id) is some(member) and role.rank() > member.role
}

// ## Private rows

// Returns none if the row is another winery's.
pub fn open<T>(user: User, row: Private<T>) -> read T? {
  from row

  claim (result is not none) == (row.owner == user.id or user.role >= Role.staff.rank())

  row.read(private_rows.read_as(if is_staff(user) { row.owner } else { user.id }))
}

// ## Tanks

// The newest comes first. A winery's board has just the tanks that are for sale.
pub fn tanks(db: State, user: User) -> List<(Text, Tank)> {
  db.tanks.all().to_list().filter(((_, row)) => row.status is :listed or is_staff(user)).reversed()
}

// Anyone who is signed in may open a tank, so that an old link says what became of it.
pub fn tank(db: State, id: Str) -> Tank {
  db.tanks.get(id) else fail calls.not_found("There's no such tank.")
}

// ## Cellars

// Returns none if the winery hasn't entered its cellar yet.
pub fn cellar(db: State, user: User, winery_id: Str) -> SavedCellar? {
  if winery_id != user.id and not is_staff(user) { fail calls.not_found() }
  row = try db.cellars.get(winery_id)
  open(user, row) else panic("a cellar is saved under its owner's id")
}

// ## Offers

// A winery that has since been made staff stays on its own side, so it can't sell to itself.
fn side_of(user: User, winery_id: Str) -> Side? {
  if user.id == winery_id { :winery } else if is_staff(user) { :builder } else { none }
}

pub fn deal(db: State, user: User, tank_id: Str, winery_id: Str) -> Deal {
  side = side_of(user, winery_id) else fail calls.not_found("There's no such offer.")
  saved_offer = db.offers.get((tank_id, winery_id)).map(row => {
    copy (open(user, row) else panic("an offer belongs to the winery in its key"))
  })

  // Staff make no offers, and don't see a winery's cellar unless it has made one.
  if saved_offer is none and is_staff(user) { fail calls.not_found("There's no such offer.") }

  Deal {
    tank_id,
    winery_id,
    side,
    is_staff: is_staff(user),
    tank: tank(db, tank_id),
    cellar: cellar(db, user, winery_id),
    saved_offer,
  }
}

// Each is a tank and a winery. Staff get every offer, and a winery its own.
pub fn offer_keys(db: State, user: User) -> List<(Text, Text)> {
  if is_staff(user) {
    db.offers.all().keys()
  } else {
    db.offers.all_with_key(it => it.winery, user.id).keys()
  }
}

// The oldest comes first.
pub fn steps(db: State, user: User, about: Deal) -> List<Step> {
  rows = db.steps.all().under((about.tank_id, about.winery_id)).to_list()
  rows.filter_map(((_, row)) => open(user, row))
}

pub fn last_step(db: State, user: User, about: Deal) -> Step? {
  open(user, try db.steps.get((about.tank_id, about.winery_id, try about.saved_offer?.step_count)))
}

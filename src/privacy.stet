// Proves that what a winery is sent doesn't depend on another's cellar, offer or purchase. Each
// function makes one call in two stores that differ only in those, and compares the replies, or the
// refusals. Nothing runs this code. Add a function here for each export that a winery can call.
import calls { Edit }
import time
import server/backend { Tx, User }
import server/private_rows { Private }
import ../share/cellar { Cellar }
import ../share/roles { Role }
import ./access
import ./account
import ./cellars
import ./fair_calls { MoveCall }
import ./offers
import ./rows { Step, Tank }
import ./specs
import ./state { State }
import ./tanks

// The user is a winery, and the stores agree on its own rows and on the tanks, apart from who
// bought them. Every other row may differ in any way, or be missing from one.
spec fn look_alike(a: State, b: State, user: User) -> Bool {
  user.role < Role.staff.rank()
    and a.names.row(user.id) == b.names.row(user.id)
    and identical(a.cellars.row(user.id), b.cellars.row(user.id))
    and every id: Text {
      identical(without_buyer(a.tanks.row(id)), without_buyer(b.tanks.row(id)))
    }
    and every id: Text {
      identical(a.offers.row((id, user.id)), b.offers.row((id, user.id)))
    }
    and every id: Text {
      every n: Int {
        identical(a.steps.row((id, user.id, n)), b.steps.row((id, user.id, n)))
      }
    }
}

spec fn without_buyer(row: Tank?) -> Tank? {
  tank = try row
  if tank.status is :sold_to(_) { Tank { ..tank, status: :sold_to("") } } else { tank }
}

type Outcome<T, E> = replied(T) | refused(E)

fn outcome<T, E>(call: fn() -> T fails E) -> Outcome<T, E> {
  :replied(call() catch failure { return :refused(failure) })
}

// ## Queries

pub fn same_name(a: State, b: State, user: User) -> ProofOnly<Bool> fails nothing {
  proved require look_alike(a, b, user)
  claim result

  first = outcome(() => account.my_name(user, a))
  second = outcome(() => account.my_name(user, b))
  proof_only(identical(first, second))
}

pub fn same_cellar(a: State, b: State, user: User) -> ProofOnly<Bool> fails nothing {
  proved require look_alike(a, b, user)
  claim result

  first = outcome(() => cellars.mine(user, a))
  second = outcome(() => cellars.mine(user, b))
  proof_only(identical(first, second))
}

pub fn same_tank(a: State, b: State, user: User, id: Text) -> ProofOnly<Bool> fails nothing {
  proved require look_alike(a, b, user)
  claim result

  first = outcome(() => tanks.one(user, a, id))
  second = outcome(() => tanks.one(user, b, id))
  proof_only(identical(first, second))
}

pub fn same_board(a: State, b: State, user: User) -> ProofOnly<Bool> fails nothing {
  proved require look_alike(a, b, user)
  claim result

  in_a =
    a.tanks.all().to_list().filter(((_, row)) => row.status is :listed or access.is_staff(user))
  in_b =
    b.tanks.all().to_list().filter(((_, row)) => row.status is :listed or access.is_staff(user))
  prove every row in in_a {
    a.tanks.row(row.0) == row.1 and b.tanks.row(row.0) == row.1 and b.tanks.entries().has(row)
  }

  prove every row in in_b {
    a.tanks.row(row.0) == row.1 and b.tanks.row(row.0) == row.1 and a.tanks.entries().has(row)
  }

  proof same_members_sorted(in_a, in_b, (left, right) => left.0 < right.0)

  first = outcome(() => tanks.list(user, a))
  second = outcome(() => tanks.list(user, b))
  proof_only(identical(first, second))
}

pub fn same_offer(a: State, b: State, user: User, tank_id: Text, winery_id: Text) -> ProofOnly<Bool>
    fails nothing {
  proved require look_alike(a, b, user)
  claim result

  has_same_history(a, b, user, tank_id)
  first = outcome(() => offers.one(user, a, tank_id, winery_id))
  second = outcome(() => offers.one(user, b, tank_id, winery_id))
  proof_only(identical(first, second))
}

pub fn same_own_offer(a: State, b: State, user: User, tank_id: Text) -> ProofOnly<Bool>
    fails nothing {
  proved require look_alike(a, b, user)
  claim result

  has_same_history(a, b, user, tank_id)
  first = outcome(() => offers.mine(user, a, tank_id))
  second = outcome(() => offers.mine(user, b, tank_id))
  proof_only(identical(first, second))
}

fn history(db: State, user: User, tank_id: Text) -> List<((Text, Text, Int), Private<Step>)> {
  db.steps.all().under((tank_id, user.id)).to_list()
}

fn has_same_history(a: State, b: State, user: User, tank_id: Text) {
  proved require look_alike(a, b, user)
  claim identical(history(a, user, tank_id), history(b, user, tank_id))

  (in_a, in_b) = (history(a, user, tank_id), history(b, user, tank_id))
  prove every row in in_a { b.steps.row(row.0) == row.1 }
  prove every row in in_b { a.steps.row(row.0) == row.1 }
  prove every row in in_a { in_b.map(it => it.0).has(row.0) }
  prove every row in in_b { in_a.map(it => it.0).has(row.0) }
  prove every row in in_a { in_b.has(row) }
  prove every row in in_b { in_a.has(row) }
  proof same_members_sorted(in_a, in_b, (left, right) => left.0 < right.0)
}

pub fn same_waiting_count(a: State, b: State, user: User) -> ProofOnly<Bool> fails nothing {
  proved require look_alike(a, b, user) and specs.is_valid(a) and specs.is_valid(b)
  claim result

  (keys, keys_in_b) = (access.offer_keys(a, user), access.offer_keys(b, user))
  proof same_members_sorted(keys, keys_in_b, (left, right) => left < right)
  proof count_same(
    keys,
    key => specs.waits_for(a, user, key.0, key.1),
    key => specs.waits_for(b, user, key.0, key.1),
  )

  first = outcome(() => offers.waiting_count(user, a))
  second = outcome(() => offers.waiting_count(user, b))
  proof_only(identical(first, second))
}

pub fn same_offers(a: State, b: State, user: User) -> ProofOnly<Bool> fails nothing {
  proved require look_alike(a, b, user) and specs.is_valid(a) and specs.is_valid(b)
  claim result

  (keys, keys_in_b) = (access.offer_keys(a, user), access.offer_keys(b, user))
  proof same_members_sorted(keys, keys_in_b, (left, right) => left < right)
  prove every key in keys { key.1 == user.id and a.offers.row(key) is not none }
  prove every key in keys {
    specs.has_real_approval(a, key.0, key.1) and a.tanks.row(key.0) is not none
  }

  in_a = offers.summaries(a, user, keys) catch _ { return proof_only(false) }
  in_b = offers.summaries(b, user, keys) catch _ { return proof_only(false) }
  prove every i in 0..keys.size { identical(in_a[i], in_b[i]) }
  prove identical(in_a, in_b)

  first = outcome(() => offers.list(user, a))
  second = outcome(() => offers.list(user, b))
  proof_only(identical(first, second))
}

// ## Mutations
// The stores still look alike afterward, so this holds for any run of a winery's calls.

pub fn same_move(
  edit a: State,
  edit b: State,
  user: User,
  edit tx_a: Tx,
  edit tx_b: Tx,
  call: MoveCall,
) -> ProofOnly<Bool> fails nothing {
  proved require look_alike(a, b, user) and identical(tx_a, tx_b)
  claim result

  has_same_daily_count(a, b, user, time.date(tx_a.now))
  first = outcome(() => call.send(user, edit a, edit tx_a))
  second = outcome(() => call.send(user, edit b, edit tx_b))
  prove identical(first, second)
  proof_only(identical(first, second) and look_alike(a, b, user))
}

fn has_same_daily_count(a: State, b: State, user: User, day: time.Date) {
  proved require look_alike(a, b, user)
  claim a.steps.count_by(it => it.daily, (user.id, day))
    == b.steps.count_by(it => it.daily, (user.id, day))

  in_a = a.steps.all_with_key(it => it.daily, (user.id, day)).keys()
  in_b = b.steps.all_with_key(it => it.daily, (user.id, day)).keys()
  proof same_members_sorted(in_a, in_b, (left, right) => left < right)
}

pub fn same_remeasuring(
  edit a: State,
  edit b: State,
  user: User,
  change: Edit<Cellar?>,
) -> ProofOnly<Bool> fails nothing {
  proved require look_alike(a, b, user)
  claim result

  first = outcome(() => cellars.save(user, edit a, change))
  second = outcome(() => cellars.save(user, edit b, change))
  proof_only(identical(first, second) and look_alike(a, b, user))
}

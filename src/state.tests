// These tests break each rule in `State.rules` on purpose. The mutations never do, so nothing else
// would notice if a rule were weakened or removed.
import ./fixtures { old_cellar, slim_tank, wide_tank }

const staff = Role.staff.rank()

fn is_allowed(user_id: Str, role: Int = 0, make_edit: fn(edit State)) -> Bool {
  broken_rule(sample_state(), user_id, role, make_edit) is none
}

// This names the rule, since a change that a later one refuses too would hide the loss of this one.
fn breaks(rule: Str, user_id: Str, role: Int = 0, make_edit: fn(edit State)) -> Bool {
  broken_rule(sample_state(), user_id, role, make_edit) == rule
}

// Returns the first that's broken.
fn broken_rule(before: State, user_id: Str, role: Int, make_edit: fn(edit State)) -> Text? {
  var after = copy before, tx = saved_state.fake_tx(user_id, Moment.epoch(), role)
  make_edit(edit after)
  saved_state.run_rules(before, after, edit tx)
  tx.broken_rule.map(error => "{error.text()}")
}

// Tank 1 is on the board, and another was taken off. Ann has a cellar, and has offered on tank 1.
fn sample_state() -> State {
  var before = State {}
  before.tanks.insert("1", Tank { listing: slim_tank() })
  before.tanks.insert("gone", Tank { listing: slim_tank(), status: :taken_off })
  before.cellars.insert("ann", cellar_row("ann", 2_900, 1))
  before.offers.insert(("1", "ann"), Private("ann", anns_offer()))
  before.steps.insert(("1", "ann", 1), first_step(3_000))
  before
}

fn cellar_row(owner: Str, ceiling: Int, revision: Int) -> Private<SavedCellar> {
  Private(owner, SavedCellar { cellar: old_cellar(ceiling: ceiling), revision })
}

fn anns_offer() -> Offer {
  revisions = Revisions { tank: 1, cellar: 1 }
  approved = Measurements { size: slim_tank().size, cellar: old_cellar(), revisions }
  Offer { bid: 3_000, approved }
}

fn first_step(price: Euros) -> Private<Step> {
  Private("ann", Step { at: Moment.epoch(), side: :winery, move: :offer, price, note: "" })
}

fn put_offer(edit current: State, offer: Offer) {
  current.offers.put(("1", "ann"), Private("ann", offer))
}

test "only staff can set someone else's name" {
  rule = "only staff can set someone else's name"
  expect is_allowed("ann", current => current.names.put("ann", "Ann"))
  expect breaks(rule, "bo", current => current.names.put("ann", "Ann"))
  expect is_allowed("bo", staff, current => current.names.put("ann", "Ann"))
}

test "only staff can list or change a tank" {
  rule = "only staff can list or change a tank"
  tank = Tank { listing: wide_tank(), revision: 2 }
  expect is_allowed("sam", staff, current => current.tanks.put(each("1", "2"), tank))
  expect breaks(rule, "ann", current => current.tanks.put(each("1", "2"), tank))
}

test "a tank that has left the board never changes" {
  rule = "a tank that has left the board never changes"
  relisted = Tank { listing: slim_tank() }
  expect breaks(rule, "sam", staff, current => current.tanks.put("gone", relisted))
  expect breaks(rule, "sam", staff, current => current.tanks.remove(each("1", "gone")))
}

test "each change to a tank's size is counted" {
  rule = "each change to a tank's size is counted"
  tank = each(Tank { listing: wide_tank() }, Tank { listing: slim_tank(), revision: 0 })
  expect breaks(rule, "sam", staff, current => current.tanks.put("1", tank))
}

test "only a winery can change its cellar" {
  rule = "only a winery can change its cellar"
  higher = cellar_row("ann", 3_000, 2)
  expect is_allowed("ann", current => current.cellars.put("ann", higher))
  expect breaks(rule, "sam", staff, current => current.cellars.put("ann", higher))
  expect breaks(rule, "bo", current => current.cellars.put(each("ann", "bo"), higher))
  expect breaks(rule, "ann", current => current.cellars.remove("ann"))
}

test "each change to a cellar's measurements is counted" {
  rule = "each change to a cellar's measurements is counted"
  row = each(cellar_row("ann", 3_000, 1), cellar_row("ann", 2_900, 0))
  expect breaks(rule, "ann", current => current.cellars.put("ann", row))
}

test "each of a cellar's doorways has its own id" {
  var cellar = old_cellar()
  cellar.doorways[1].id = cellar.doorways[0].id
  row = Private("ann", SavedCellar { cellar, revision: 1 })
  expect broken_rule(sample_state(), "ann", 0, current => current.cellars.put("ann", row))
    == "each of a cellar's doorways has its own id"
}

test "only a winery can make, approve or withdraw its offer" {
  rule = "only a winery can make, approve or withdraw its offer"
  offer = each(Offer { ..anns_offer(), bid: 3_500 }, Offer { ..anns_offer(), status: :withdrawn })
  expect is_allowed("ann", current => put_offer(edit current, offer))
  expect breaks(rule, "sam", staff, current => put_offer(edit current, offer))
  expect breaks(rule, "bo", current => put_offer(edit current, offer))
  expect breaks(rule, "ann", current => current.offers.put(("1", "ann"), Private("bo", offer)))
  expect breaks(rule, "ann", current => current.offers.remove(("1", "ann")))
}

test "a winery only offers on a tank that's for sale and goes in" {
  rule = "a winery only offers on a tank that's for sale and goes in"
  expect breaks(rule, "ann", current => {
    current.offers.put(("gone", "ann"), Private("ann", anns_offer()))
  })

  var offer = anns_offer()
  ceiling = each(2_683, 2_684)
  offer.approved.cellar.ceiling = ceiling
  offer.approved.revisions.cellar = 2
  expect breaks(rule, "ann", current => put_offer(edit current, offer))

  is_approved = is_allowed("ann", current => {
    current.cellars.put("ann", cellar_row("ann", ceiling, 2))
    put_offer(edit current, offer)
  })

  expect is_approved == (ceiling == 2_684)
}

test "an offer's history is never rewritten" {
  rule = "an offer's history is never rewritten"
  expect breaks(rule, "ann", current => current.steps.put(("1", "ann", 1), first_step(1)))
  expect breaks(rule, "ann", current => current.steps.remove(("1", "ann", 1)))
}

test "only the builder can counter or decline" {
  rule = "only the builder can counter or decline"
  offer =
    each(Offer { ..anns_offer(), counter: 4_000 }, Offer { ..anns_offer(), status: :declined })
  expect is_allowed("sam", staff, current => put_offer(edit current, offer))
  expect breaks(rule, "ann", each(0, staff), current => put_offer(edit current, offer))

  var before = sample_state()
  put_offer(edit before, Offer { ..anns_offer(), counter: 4_000, status: :declined })
  reopened = Offer { ..anns_offer(), counter: 4_000 }
  expect broken_rule(before, "ann", 0, current => put_offer(edit current, reopened)) == rule
}

test "a counter isn't below the winery's offer" {
  counter = each(2_999, 3_000)
  broken = broken_rule(sample_state(), "sam", staff, current => {
    put_offer(edit current, Offer { ..anns_offer(), counter })
  })

  expect broken == if counter < 3_000 { "a counter isn't below the winery's offer" } else { none }
}

test "a winery's next offer isn't above the counter" {
  var before = sample_state()
  (status, bid) = (each(OfferStatus.open, :withdrawn, :declined), each(4_000, 4_001))
  put_offer(edit before, Offer { ..anns_offer(), counter: 4_000, status })
  broken = broken_rule(before, "ann", 0, current => {
    put_offer(edit current, Offer { ..anns_offer(), bid })
  })

  is_over = status is :open and bid > 4_000
  expect broken == if is_over { "a winery's next offer isn't above the counter" } else { none }
}

// ## Sales

// Sells tank 1 without any of the mutation's checks.
fn force_sale(edit current: State, winery_id: Str, offer: Offer) {
  _ = current.tanks.update("1", tank => { tank.status = :sold_to(winery_id) })
  current.offers.put(("1", winery_id), Private(winery_id, Offer { ..offer, status: :accepted }))
}

test "a price is only accepted by the side that didn't name it" {
  rule = "a price is only accepted by the side that didn't name it"
  var before = sample_state()
  offer = Offer { ..anns_offer(), counter: each(none, some(4_000)) }
  put_offer(edit before, offer)
  by_builder = broken_rule(before, "sam", staff, current => force_sale(edit current, "ann", offer))
  by_winery =
    broken_rule(before, "ann", each(0, staff), current => force_sale(edit current, "ann", offer))
  expect by_builder == if offer.counter is none { none } else { rule }
  expect by_winery == if offer.counter is none { rule } else { none }

  dearer = Offer { ..anns_offer(), counter: 9_000 }
  expect breaks(rule, "sam", staff, current => force_sale(edit current, "ann", dearer))
}

test "a tank is only sold on measurements that pass, and that the winery approved" {
  var before = sample_state()
  match each("tank", "cellar", "too low") {
    "tank" => before.tanks.put("1", Tank { listing: slim_tank(), revision: 2 })
    "cellar" => before.cellars.put("ann", cellar_row("ann", 3_000, 2))
    else => before.cellars.put("ann", cellar_row("ann", 2_500, 1))
  }

  expect broken_rule(before, "sam", staff, current => force_sale(edit current, "ann", anns_offer()))
    == "a tank is only sold on measurements that pass, and that the winery approved"
}

test "each tank is sold once" {
  rule = "each tank is sold once"
  var before = sample_state()
  before.cellars.insert("bo", cellar_row("bo", 2_900, 1))
  before.offers.insert(("1", "bo"), Private("bo", anns_offer()))
  twice = broken_rule(before, "sam", staff, current => {
    for winery_id in ["ann", "bo"] { force_sale(edit current, winery_id, anns_offer()) }
  })

  expect twice == rule

  without_offer = Tank { listing: slim_tank(), status: :sold_to("ann") }
  expect breaks(rule, "ann", current => current.tanks.put("1", without_offer))

  force_sale(edit before, "ann", anns_offer())
  expect broken_rule(before, "sam", staff, current => force_sale(edit current, "bo", anns_offer()))
    == "a tank that has left the board never changes"
  undone = Offer { ..anns_offer(), status: :withdrawn }
  expect broken_rule(before, "ann", 0, current => put_offer(edit current, undone)) == rule
}

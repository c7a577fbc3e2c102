// These tests break each rule in `State.rules` on purpose. The mutations never do, so nothing else
// would notice if a rule were weakened or removed.
import ./fixtures { old_cellar, slim_tank, wide_tank }

// Returns whether the rules let `user_id` make this edit, starting from a State that has tank
// 1 on the board, and another that was taken off. Ann has measured her cellar, and offered on
// tank 1.
fn is_allowed(user_id: Str, role: Int = 0, make_edit: fn(edit State)) -> Bool {
  var before = State {}
  before.tanks.insert("1", Tank { listing: slim_tank() })
  before.tanks.insert("gone", Tank { listing: slim_tank(), status: :taken_off })
  before.cellars.insert("ann", cellar_row("ann", 2_900, 1))
  before.offers.insert(("1", "ann"), Private("ann", anns_offer()))
  before.steps.insert(("1", "ann", 1), first_step(3_000))
  var after = copy before, tx = saved_state.fake_tx(user_id, Moment.epoch(), role)
  make_edit(edit after)
  saved_state.run_rules(before, after, edit tx)
  tx.broken_rule is none  // It's an Error, whose text() is the rule's message, or else its name.
}

fn cellar_row(owner: Str, ceiling: Int, revision: Int) -> Private<SavedCellar> {
  Private(owner, SavedCellar { cellar: old_cellar(ceiling: ceiling), revision })
}

fn anns_offer() -> Offer {
  revisions = Revisions { tank: 1, cellar: 1 }
  approved = Measurements { size: slim_tank().size, cellar: old_cellar(), revisions }
  Offer { bid: 3_000, approved }
}

fn first_step(price: Euros) -> Private<Step> {
  Private("ann", Step { at: Moment.epoch(), side: :winery, move: :offer, price, note: "" })
}

fn put_offer(edit current: State, offer: Offer) {
  current.offers.put(("1", "ann"), Private("ann", offer))
}

test "only staff can set someone else's name" {
  expect is_allowed("ann", current => current.names.put("ann", "Ann"))
  expect not is_allowed("bo", current => current.names.put("ann", "Ann"))
  expect is_allowed("bo", Role.staff.rank(), current => current.names.put("ann", "Ann"))
}

test "only staff can list or change a tank" {
  tank = Tank { listing: wide_tank(), revision: 2 }
  expect is_allowed("sam", Role.staff.rank(), current => current.tanks.put(each("1", "2"), tank))
  expect not is_allowed("ann", current => current.tanks.put(each("1", "2"), tank))
}

test "a tank that has left the board never changes" {
  relisted = Tank { listing: slim_tank() }
  expect not is_allowed("sam", Role.staff.rank(), current => current.tanks.put("gone", relisted))
  expect not is_allowed(
    "sam",
    Role.staff.rank(),
    current => current.tanks.remove(each("1", "gone")),
  )
}

test "each change to a tank's size is counted" {
  tank = each(Tank { listing: wide_tank() }, Tank { listing: slim_tank(), revision: 0 })
  expect not is_allowed("sam", Role.staff.rank(), current => current.tanks.put("1", tank))
}

test "only a winery can change its cellar" {
  higher = cellar_row("ann", 3_000, 2)
  expect is_allowed("ann", current => current.cellars.put("ann", higher))
  expect not is_allowed("sam", Role.staff.rank(), current => current.cellars.put("ann", higher))
  expect not is_allowed("bo", current => current.cellars.put(each("ann", "bo"), higher))
  expect not is_allowed("ann", current => current.cellars.remove("ann"))
}

test "each change to a cellar's measurements is counted" {
  row = each(cellar_row("ann", 3_000, 1), cellar_row("ann", 2_900, 0))
  expect not is_allowed("ann", current => current.cellars.put("ann", row))
}

test "only a winery can make, approve or withdraw its offer" {
  offer = each(Offer { ..anns_offer(), bid: 3_500 }, Offer { ..anns_offer(), status: :withdrawn })
  expect is_allowed("ann", current => put_offer(edit current, offer))
  expect not is_allowed("sam", Role.staff.rank(), current => put_offer(edit current, offer))
  expect not is_allowed("bo", current => put_offer(edit current, offer))
  expect not is_allowed("ann", current => current.offers.put(("1", "ann"), Private("bo", offer)))
  expect not is_allowed("ann", current => current.offers.remove(("1", "ann")))
}

test "a winery only offers on a tank that's for sale and goes in" {
  expect not is_allowed("ann", current => {
    current.offers.put(("gone", "ann"), Private("ann", anns_offer()))
  })

  var offer = anns_offer()
  ceiling = each(2_683, 2_684)
  offer.approved.cellar.ceiling = ceiling
  offer.approved.revisions.cellar = 2
  expect not is_allowed("ann", current => put_offer(edit current, offer))

  is_approved = is_allowed("ann", current => {
    current.cellars.put("ann", cellar_row("ann", ceiling, 2))
    put_offer(edit current, offer)
  })

  expect is_approved == (ceiling == 2_684)
}

test "an offer's history is never rewritten" {
  expect not is_allowed("ann", current => current.steps.put(("1", "ann", 1), first_step(1)))
  expect not is_allowed("ann", current => current.steps.remove(("1", "ann", 1)))
}

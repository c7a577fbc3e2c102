// These tests break each rule in `State.rules` on purpose. The mutations never do, so nothing else
// would notice if a rule were weakened or removed.
import ../share/bargaining { Changed, Move, Side }
import ../share/listing { Listing }
import ../share/measures { Euros }
import ./fixtures { narrow_cellar, slim_tank, wide_tank }
import ./rows { OfferStatus, Revisions, Snapshot }

const staff = Role.staff.rank()

fn is_allowed(user_id: Str, role: Int = 0, make_edit: fn(edit State)) -> Bool {
  broken_rule(sample_state(), user_id, role, make_edit) is none
}

// This names the rule, since a change that a later one refuses too would hide the loss of this one.
fn breaks(rule: Str, user_id: Str, role: Int = 0, make_edit: fn(edit State)) -> Bool {
  broken_rule(sample_state(), user_id, role, make_edit) == rule
}

// Returns the first that's broken.
fn broken_rule(before: State, user_id: Str, role: Int, make_edit: fn(edit State)) -> Text? {
  var after = copy before, tx = saved_state.fake_tx(user_id, Moment.epoch(), role)
  make_edit(edit after)
  saved_state.run_rules(before, after, edit tx)
  tx.broken_rule.map(error => "{error.text()}")
}

// Tank 1 is on the board, and another was taken off. Ann has a cellar, and has offered on tank 1.
fn sample_state() -> State {
  var before = State {}
  before.tanks.insert("1", Tank { listing: slim_tank() })
  before.tanks.insert("gone", Tank { listing: slim_tank(), status: :taken_off })
  before.cellars.insert("ann", cellar_row("ann", 2_900, 1))
  before.offers.insert(("1", "ann"), Private("ann", anns_offer()))
  before.steps.insert(("1", "ann", 1), first_step(3_000))
  before
}

fn cellar_row(owner: Str, ceiling: Int, revision: Int) -> Private<SavedCellar> {
  Private(owner, SavedCellar { cellar: narrow_cellar(ceiling: ceiling), revision })
}

fn anns_offer() -> Offer {
  revisions = Revisions { size: 1, cellar: 1 }
  approved = Snapshot { size: slim_tank().size, cellar: narrow_cellar(), revisions }
  Offer { bid: 3_000, approved, step_count: 1, asking_seen: 4_500 }
}

fn first_step(price: Euros) -> Private<Step> {
  Private("ann", Step { at: Moment.epoch(), side: :winery, move: :offer, price, note: "" })
}

fn put_offer(edit current: State, offer: Offer) {
  current.offers.put(("1", "ann"), Private("ann", offer))
}

fn line_for(side: Side, move: Move, offer: Offer) -> Step {
  changed = Changed(measurements: move is :approve and offer.approved != anns_offer().approved)
  Step { at: Moment.epoch(), side, move, price: offer.counter else offer.bid, note: "", changed }
}

// Saves the second state of Ann's offer, with a line of history.
fn record(edit current: State, step: Step, offer: Offer) {
  put_offer(edit current, Offer { ..offer, step_count: 2 })
  current.steps.put(("1", "ann", 2), Private("ann", step))
}

fn make_move(edit current: State, side: Side, move: Move, offer: Offer) {
  record(edit current, line_for(side, move, offer), offer)
}

test "only staff can set someone else's name" {
  rule = "only staff can set someone else's name"
  expect is_allowed("ann", current => current.names.put("ann", "Ann"))
  expect breaks(rule, "bo", current => current.names.put("ann", "Ann"))
  expect is_allowed("bo", staff, current => current.names.put("ann", "Ann"))
}

test "only staff can list or change a tank" {
  rule = "only staff can list or change a tank"
  tank = Tank { listing: wide_tank(), size_revision: 2, wording_revision: 2 }
  expect is_allowed("sam", staff, current => current.tanks.put(each("1", "2"), tank))
  expect breaks(rule, "ann", current => current.tanks.put(each("1", "2"), tank))
}

fn back_on_board() -> Tank { Tank { listing: slim_tank(), size_revision_by_round: [1] } }

test "only staff can put a tank back" {
  put_back = back_on_board()
  expect is_allowed("sam", staff, current => current.tanks.put("gone", put_back))
  expect breaks("only staff can list or change a tank", "ann", it => it.tanks.put("gone", put_back))
}

const stays_as_it_left =
  "a tank that has left the board never changes, unless it was taken off and is put back"

test "a tank that has left the board never changes, unless it was taken off and is put back" {
  repriced = Listing { ..slim_tank(), price: 4_000 }
  changed = each(
    Tank { listing: repriced, status: :taken_off },
    Tank { ..back_on_board(), listing: repriced },
    Tank { listing: slim_tank(), status: :sold_to("ann") },
  )
  expect breaks(stays_as_it_left, "sam", staff, current => current.tanks.put("gone", changed))
  expect breaks(stays_as_it_left, "sam", staff, current => current.tanks.remove(each("1", "gone")))
}

test "a tank that was sold can't be put back, or taken off first" {
  var before = sample_state()
  force_sale(edit before, "ann", anns_offer())
  tank = each(back_on_board(), Tank { listing: slim_tank(), status: each(:listed, :taken_off) })
  expect broken_rule(before, "sam", staff, it => it.tanks.put("1", tank)) == stays_as_it_left
}

test "a tank starts a new round just when it's put back" {
  (id, tank) = each(
    ("gone", Tank { listing: slim_tank() }),
    ("gone", Tank { listing: slim_tank(), size_revision_by_round: [2] }),
    ("gone", Tank { ..back_on_board(), status: :taken_off }),
    ("1", back_on_board()),
  )
  rule = "a tank starts a new round just when it's put back"
  expect breaks(rule, "sam", staff, current => current.tanks.put(id, tank))
}

test "a tank's revision goes up just when its size changes" {
  rule = "a tank's revision goes up just when its size changes"
  repriced = Listing { ..slim_tank(), name: "Slender", price: 4_000 }
  expect is_allowed("sam", staff, it => it.tanks.put("1", Tank {
    listing: repriced,
    wording_revision: 2,
  }))

  tank = each(
    Tank { listing: wide_tank() },
    Tank { listing: slim_tank(), size_revision: 0 },
    Tank { listing: repriced, size_revision: 2 },
  )
  expect breaks(rule, "sam", staff, current => current.tanks.put("1", tank))
}

test "a tank's wording goes up just when its name or description changes" {
  (listing, is_reworded) = each(
    (Listing { ..slim_tank(), name: "Scrap" }, true),
    (Listing { ..slim_tank(), description: "Leaks" }, true),
    (Listing { ..slim_tank(), price: 4_000 }, false),
  )
  wording = each(0..3)
  rule = "a tank's wording goes up just when its name or description changes"
  expect broken_rule(sample_state(), "sam", staff, it => it.tanks.put("1", Tank {
    listing,
    wording_revision: wording,
  })) == if wording == (if is_reworded { 2 } else { 1 }) { none } else { rule }
}

test "only a winery can change its cellar" {
  rule = "only a winery can change its cellar"
  higher = cellar_row("ann", 3_000, 2)
  expect is_allowed("ann", current => current.cellars.put("ann", higher))
  expect breaks(rule, "sam", staff, current => current.cellars.put("ann", higher))
  expect breaks(rule, "bo", current => current.cellars.put(each("ann", "bo"), higher))
  expect breaks(rule, "ann", current => current.cellars.remove("ann"))
}

test "a cellar's revision goes up just when a measurement changes" {
  rule = "a cellar's revision goes up just when a measurement changes"
  row = each(cellar_row("ann", 3_000, 1), cellar_row("ann", 2_900, each(0, 2)))
  expect breaks(rule, "ann", current => current.cellars.put("ann", row))
}

test "each of a cellar's doorways and corners has its own id" {
  var cellar = narrow_cellar()
  cellar.way_in[1].id = cellar.way_in[0].id
  row = Private("ann", SavedCellar { cellar, revision: 1 })
  expect broken_rule(sample_state(), "ann", 0, current => current.cellars.put("ann", row))
    == "each of a cellar's doorways and corners has its own id"
}

test "only a winery can make, approve or withdraw its offer" {
  rule = "only a winery can make, approve or withdraw its offer"
  (move, offer) = each(
    (Move.offer, Offer { ..anns_offer(), bid: 3_500 }),
    (Move.withdraw, Offer { ..anns_offer(), status: :withdrawn }),
  )
  expect is_allowed("ann", current => make_move(edit current, :winery, move, offer))
  expect breaks(rule, "sam", staff, current => put_offer(edit current, offer))
  expect breaks(rule, "bo", current => put_offer(edit current, offer))
  expect breaks(rule, "ann", current => current.offers.put(("1", "ann"), Private("bo", offer)))
  expect breaks(rule, "ann", current => current.offers.remove(("1", "ann")))
}

test "staff don't open an offer or keep a cellar" {
  rule = "staff don't open an offer or keep a cellar"
  expect breaks(
    rule,
    "sam",
    staff,
    current => current.cellars.put("sam", cellar_row("sam", 2_900, 1)),
  )
  expect breaks(rule, "sam", staff, current => {
    current.offers.put(("1", "sam"), Private("sam", anns_offer()))
  })

  var before = sample_state()
  status = each(OfferStatus.open, :withdrawn, :declined)
  put_offer(edit before, Offer { ..anns_offer(), status })
  broken = broken_rule(before, "ann", staff, current => {
    make_move(edit current, :winery, :offer, Offer { ..anns_offer(), bid: 3_500 })
  })

  expect broken == if status is :open { none } else { rule }
}

test "a winery only offers on a tank that's for sale and goes in" {
  rule = "a winery only offers on a tank that's for sale and goes in"
  expect breaks(rule, "ann", current => {
    current.offers.put(("gone", "ann"), Private("ann", anns_offer()))
  })

  var offer = anns_offer()
  ceiling = each(2_683, 2_684)
  offer.approved.cellar.ceiling = ceiling
  offer.approved.revisions.cellar = 2
  expect breaks(rule, "ann", current => put_offer(edit current, offer))

  is_approved = is_allowed("ann", current => {
    current.cellars.put("ann", cellar_row("ann", ceiling, 2))
    make_move(edit current, :winery, :approve, offer)
  })

  expect is_approved == (ceiling == 2_684)
}

test "only the builder can counter or decline" {
  rule = "only the builder can counter or decline"
  (move, offer) = each(
    (Move.counter, Offer { ..anns_offer(), counter: 4_000 }),
    (Move.decline, Offer { ..anns_offer(), status: :declined }),
  )
  expect is_allowed("sam", staff, current => make_move(edit current, :builder, move, offer))
  expect breaks(rule, "ann", each(0, staff), current => put_offer(edit current, offer))

  var before = sample_state()
  put_offer(edit before, Offer { ..anns_offer(), counter: 4_000, status: :declined })
  reopened = Offer { ..anns_offer(), counter: 4_000 }
  expect broken_rule(before, "ann", 0, current => put_offer(edit current, reopened)) == rule
}

test "a counter isn't below the winery's offer" {
  counter = each(2_999, 3_000)
  broken = broken_rule(sample_state(), "sam", staff, current => {
    make_move(edit current, :builder, :counter, Offer { ..anns_offer(), counter })
  })

  expect broken == if counter < 3_000 { "a counter isn't below the winery's offer" } else { none }
}

test "a winery's next offer isn't above the counter" {
  var before = sample_state()
  (status, bid) = (each(OfferStatus.open, :withdrawn, :declined), each(4_000, 4_001))
  put_offer(edit before, Offer { ..anns_offer(), counter: 4_000, status })
  broken = broken_rule(before, "ann", 0, current => {
    make_move(edit current, :winery, :offer, Offer { ..anns_offer(), bid })
  })

  is_over = status is :open and bid > 4_000
  expect broken == if is_over { "a winery's next offer isn't above the counter" } else { none }
}

test "an approval is of real measurements" {
  var approved = anns_offer().approved
  match each("ahead", "another tank", "another cellar", "earlier") {
    "ahead" => approved.revisions = each(
      Revisions { size: 2, cellar: 1 },
      Revisions { size: 1, cellar: 2 },
      Revisions { size: 1, cellar: 1, wording: 2 },
    )
    "another tank" => approved.size = wide_tank().size
    "another cellar" => approved.cellar.ceiling = 3_000
    else => approved = Snapshot {
      size: wide_tank().size,
      cellar: narrow_cellar(ceiling: 3_000),
      revisions: Revisions { size: 0, cellar: 0 },
    }
  }

  before = each(State {}, sample_state())  // A start, or a change.
  var after = sample_state()
  put_offer(edit after, Offer { ..anns_offer(), approved })
  expect rules.approvals_are_real(before, after) == (approved.revisions.size == 0)
}

test "a counter was named on the tank that was approved, or a later one that's real" {
  var after = sample_state()
  after.tanks.put("1", Tank { listing: slim_tank(), size_revision: 2 })
  countered_on = each(0..4)
  put_offer(edit after, Offer { ..anns_offer(), counter: 4_000, countered_on })
  expect rules.approvals_are_real(each(State {}, sample_state()), after) == (1 <= countered_on <= 2)
}

// ## Sales

// Sells tank 1 without any of the mutation's checks.
fn force_sale(edit current: State, winery_id: Str, offer: Offer, side: Side = :builder) {
  _ = current.tanks.update("1", tank => { tank.status = :sold_to(winery_id) })
  sale = Offer { ..offer, status: :accepted, step_count: 2 }
  current.offers.put(("1", winery_id), Private(winery_id, sale))
  current.steps.put(("1", winery_id, 2), Private(winery_id, line_for(side, :accept, offer)))
}

test "a price is only accepted by the side that didn't name it" {
  rule = "a price is only accepted by the side that didn't name it"
  var before = sample_state()
  offer = Offer { ..anns_offer(), counter: each(none, some(4_000)) }
  put_offer(edit before, offer)
  by_builder = broken_rule(before, "sam", staff, current => force_sale(edit current, "ann", offer))
  by_winery = broken_rule(before, "ann", each(0, staff), current => {
    force_sale(edit current, "ann", offer, side: :winery)
  })

  expect by_builder == if offer.counter is none { none } else { rule }
  expect by_winery == if offer.counter is none { rule } else { none }

  dearer = Offer { ..anns_offer(), counter: 9_000 }
  expect breaks(rule, "sam", staff, current => force_sale(edit current, "ann", dearer))
}

test "a tank is only sold on measurements that pass, and as the winery approved it" {
  var before = sample_state()
  match each("tank", "wording", "cellar", "too low") {
    "wording" => before.tanks.put("1", Tank { listing: slim_tank(), wording_revision: 2 })
    "tank" => before.tanks.put("1", Tank { listing: slim_tank(), size_revision: 2 })
    "cellar" => before.cellars.put("ann", cellar_row("ann", 3_000, 2))
    else => before.cellars.put("ann", cellar_row("ann", 2_500, 1))
  }

  expect broken_rule(before, "sam", staff, current => force_sale(edit current, "ann", anns_offer()))
    == "a tank is only sold on measurements that pass, and as the winery approved it"
}

test "a counter that has lapsed can't be kept or accepted, and limits nothing" {
  var before = sample_state(), offer = Offer { ..anns_offer(), counter: 4_000 }
  offer.countered_on = each(none, some(1))
  put_offer(edit before, offer)
  before.tanks.put("1", Tank { listing: slim_tank(), size_revision: 2 })
  expect broken_rule(before, "ann", 0, it => force_sale(edit it, "ann", offer, side: :winery))
    == "only the builder can counter or decline"

  offer.approved.revisions.size = 2
  expect broken_rule(before, "ann", 0, it => make_move(edit it, :winery, :approve, offer))
    == "only the builder can counter or decline"

  higher = Offer { ..anns_offer(), bid: 4_500, approved: offer.approved }
  expect broken_rule(before, "ann", 0, it => make_move(edit it, :winery, :offer, higher)) is none
}

test "a tank is only sold above its asking price to a winery that saw one as low" {
  rule = "a tank is only sold above its asking price to a winery that saw one as low"
  var before = sample_state()
  (asking, asking_seen) = (each(2_999, 3_000), each(none, some(2_999), some(3_000)))
  offer = Offer { ..anns_offer(), asking_seen }
  put_offer(edit before, offer)
  before.tanks.put("1", Tank { listing: Listing { ..slim_tank(), price: asking } })
  broken = broken_rule(before, "sam", staff, current => force_sale(edit current, "ann", offer))
  expect broken == if asking == 3_000 or asking_seen == 2_999 { none } else { rule }
}

test "each tank is sold once" {
  rule = "each tank is sold once"
  var before = sample_state()
  before.cellars.insert("bo", cellar_row("bo", 2_900, 1))
  before.offers.insert(("1", "bo"), Private("bo", anns_offer()))
  twice = broken_rule(before, "sam", staff, current => {
    for winery_id in ["ann", "bo"] { force_sale(edit current, winery_id, anns_offer()) }
  })

  expect twice == rule

  without_offer = Tank { listing: slim_tank(), status: :sold_to("ann") }
  expect breaks(rule, "ann", current => current.tanks.put("1", without_offer))

  force_sale(edit before, "ann", anns_offer())
  expect broken_rule(before, "sam", staff, current => force_sale(edit current, "bo", anns_offer()))
    == stays_as_it_left
  undone = Offer { ..anns_offer(), status: :withdrawn }
  expect broken_rule(before, "ann", 0, current => put_offer(edit current, undone)) == rule
}

// ## Offers that ended when their tank left

fn after_put_back() -> State {
  var before = sample_state()
  before.tanks.put("1", back_on_board())
  before
}

test "an offer that ended when its tank left can't be accepted, countered or approved" {
  before = after_put_back()
  expect broken_rule(before, "sam", staff, it => force_sale(edit it, "ann", anns_offer()))
    == "staff don't open an offer or keep a cellar"

  offer = Offer { ..anns_offer(), round: each(0, 1) }
  countered = Offer { ..offer, counter: 4_000 }
  expect broken_rule(before, "sam", staff, it => make_move(edit it, :builder, :counter, countered))
    == "only a winery can make, approve or withdraw its offer"
  expect broken_rule(before, "ann", 0, it => make_move(edit it, :winery, :approve, offer))
    == if offer.round == 0 {
      "a winery only offers on a tank that's for sale and goes in"
    } else {
      "each move adds a true line to its offer's history"
    }
}

test "a winery can't accept a counter that ended when its tank left" {
  var before = after_put_back()
  offer = Offer { ..anns_offer(), counter: 4_000 }
  put_offer(edit before, offer)
  expect broken_rule(before, "ann", 0, it => force_sale(edit it, "ann", offer, side: :winery))
    == "only the builder can counter or decline"
}

test "a new offer is for the tank's present round, and isn't made by staff" {
  offer = Offer { ..anns_offer(), round: each(0..3) }
  expect broken_rule(after_put_back(), "ann", 0, it => make_move(edit it, :winery, :offer, offer))
    == if offer.round == 1 {
      none
    } else {
      "a winery only offers on a tank that's for sale and goes in"
    }

  expect broken_rule(
    after_put_back(),
    "ann",
    staff,
    it => make_move(edit it, :winery, :offer, offer),
  ) == "staff don't open an offer or keep a cellar"
}

test "no offer is saved for a round that hasn't begun" {
  var after = after_put_back()
  round = each(0..3)
  put_offer(edit after, Offer { ..anns_offer(), round })
  expect rules.approvals_are_real(each(State {}, sample_state()), after) == (round <= 1)
}

// ## History

test "an offer's history is never rewritten" {
  rule = "an offer's history is never rewritten"
  expect breaks(rule, "ann", current => current.steps.put(("1", "ann", 1), first_step(1)))
  expect breaks(rule, "ann", current => current.steps.remove(("1", "ann", 1)))
}

test "each move adds a true line to its offer's history" {
  rule = "each move adds a true line to its offer's history"
  offer = Offer { ..anns_offer(), counter: 4_000 }
  line = line_for(:builder, :counter, offer)
  expect is_allowed("sam", staff, current => record(edit current, line, offer))

  false_line = each(
    Step { ..line, price: 3_000 },
    Step { ..line, side: :winery },
    Step { ..line, changed: each(Changed.measurements, :wording, :both) },
    Step { ..line, at: Moment.epoch() + 1s },
    Step { ..line, move: each(Move.offer, :approve, :withdraw, :decline, :accept) },
  )
  expect breaks(rule, "sam", staff, current => record(edit current, false_line, offer))
}

test "an approval's line says whether the measurements and the wording were new" {
  var before = sample_state(), offer = anns_offer()
  (revision, wording) = (each(1, 2), each(1, 2))
  before.tanks.put("1", Tank {
    listing: slim_tank(),
    size_revision: revision,
    wording_revision: wording,
  })

  offer.approved.revisions = Revisions { size: revision, cellar: 1, wording }
  (changed, true_of) = each(
    (Changed.neither, (1, 1)),
    (Changed.measurements, (2, 1)),
    (Changed.wording, (1, 2)),
    (Changed.both, (2, 2)),
  )
  line = Step { ..line_for(:winery, :approve, offer), changed }
  is_true = (revision, wording) == true_of
  expect broken_rule(before, "ann", 0, it => record(edit it, line, offer))
    == if is_true { none } else { "each move adds a true line to its offer's history" }
}

test "the asking price that a winery saw is the tank's, and only its offer or approval sets it" {
  offer = Offer { ..anns_offer(), asking_seen: each(none, some(1)) }
  expect breaks("each move adds a true line to its offer's history", "ann", current => {
    make_move(edit current, :winery, each(Move.offer, :approve), offer)
  })

  expect breaks("only a winery can make, approve or withdraw its offer", "sam", staff, current => {
    make_move(edit current, :builder, :counter, Offer { ..offer, counter: 4_000 })
  })
}

test "a move can't go without a line, or skip one" {
  rule = "each move adds a true line to its offer's history"
  offer = Offer { ..anns_offer(), counter: 4_000, step_count: each(1, 2, 3) }
  expect breaks(rule, "sam", staff, current => {
    put_offer(edit current, offer)
    current.steps.put(("1", "ann", 3), Private("ann", line_for(:builder, :counter, offer)))
  })
}

test "a line can't hide a second change, or be put down to the other side" {
  rule = "each move adds a true line to its offer's history"
  (side, move, offer) = each(
    (Side.winery, Move.approve, Offer { ..anns_offer(), bid: 3_500 }),
    (Side.winery, Move.withdraw, Offer { ..anns_offer(), bid: 3_500, status: :withdrawn }),
    (Side.winery, Move.offer, Offer { ..anns_offer(), status: :withdrawn }),
    (Side.builder, Move.decline, Offer { ..anns_offer(), status: :withdrawn }),
  )
  expect breaks(rule, "ann", current => make_move(edit current, side, move, offer))
}

test "only a move adds a line to a history" {
  rule = "only a move adds a line to a history"
  (user_id, role) = each(("ann", 0), ("bo", 0), ("sam", staff))
  key = each(("1", "ann", 2), ("1", "ann", 0), ("gone", "ann", 1))
  expect breaks(rule, user_id, role, current => current.steps.put(key, first_step(3_000)))

  offer = Offer { ..anns_offer(), bid: 3_500 }
  expect breaks(rule, "ann", current => {
    make_move(edit current, :winery, :offer, offer)
    current.steps.put(("1", "ann", 3), first_step(3_500))
  })

  // Bo could read a line that was saved as his.
  expect breaks(rule, "ann", current => {
    make_move(edit current, :winery, :offer, offer)
    current.steps.put(("1", "ann", 2), Private("bo", line_for(:winery, :offer, offer)))
  })
}

test "a winery's offers and approvals stay within the daily limit" {
  var before = sample_state()
  (owner, at) = (each("ann", "bo"), Moment.epoch() + each(-1ms, 0s, 24h - 1ms, 24h))
  (move, count) = (each(Move.offer, :approve, :withdraw, :counter), each(198, 199))
  for revision in 0..count {
    step = Step { at, side: :winery, move, price: 3_000, note: "" }
    before.steps.insert(("gone", owner, revision), Private(owner, step))
  }

  // With her first offer, this may be her 201st.
  broken = broken_rule(before, "ann", 0, current => {
    make_move(edit current, :winery, each(Move.offer, :approve), anns_offer())
  })

  is_today = Moment.epoch() <= at < Moment.epoch() + 24h
  is_over = owner == "ann" and is_today and move is :offer | :approve and count == 199
  rule = "a winery's offers and approvals stay within the daily limit"
  expect broken == if is_over { rule } else { none }
}

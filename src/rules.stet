// The tests behind `State.rules`. In each, `was` is none for a row that's being added, and `now` is
// none for one that's being removed.
import time
import server/private_rows { Private }
import server/saved_state { Tx }
import ../share/bargaining { Side }
import ../share/fit
import ../share/measures { Euros }
import ../share/roles { Role }
import ./rows { Offer, Revisions, Snapshot, Step, Tank }
import ./specs
import ./state { State, daily_limit }

fn is_staff(tx: Tx) -> Bool { tx.role >= Role.staff.rank() }

fn is_builder(tx: Tx, winery_id: Str) -> Bool { is_staff(tx) and tx.user_id != winery_id }

// The rules look inside every winery's rows, and only ever answer yes or no.
fn opened<T: Copy + Owned>(row: Private<T>?) -> T? {
  stored = try row
  stored.read(private_rows.read_as(stored.owner))
}

pub fn names_are_own(before: State, after: State, tx: Tx) -> Bool {
  is_staff(tx) or after.names.all_changes(before.names, (id, _, _) => id == tx.user_id)
}

// ## Tanks

// All that a winery can do to a tank is buy it.
pub fn staff_keep_tanks(before: State, after: State, tx: Tx) -> Bool {
  after.tanks.all_changes(before.tanks, (_, was, now) => {
    is_staff(tx) or (was is some(tank) and now == Tank { ..tank, status: :sold_to(tx.user_id) })
  })
}

pub fn tanks_stay_as_they_left(before: State, after: State) -> Bool {
  after.tanks.all_changes(before.tanks, (_, was, now) => {
    earlier = was else return true
    later = now else return false
    match earlier.status {
      :listed => true
      :sold_to(_) => later == earlier
      :taken_off => later.status is not :sold_to(_) and later.listing == earlier.listing
    }
  })
}

// The new round is what keeps the offers that ended from opening again.
pub fn rounds_are_counted(before: State, after: State) -> Bool {
  after.tanks.all_changes(before.tanks, (_, was, now) => {
    (some(earlier), some(later)) = (was, now) else return true
    if earlier.status is :taken_off and later.status is :listed {
      later.size_revision_by_round == earlier.size_revision_by_round + [earlier.size_revision]
    } else {
      later.size_revision_by_round == earlier.size_revision_by_round
    }
  })
}

pub fn tanks_are_revised(before: State, after: State) -> Bool {
  after.tanks.all_changes(before.tanks, (_, was, now) => {
    (some(earlier), some(later)) = (was, now) else return true
    is_same = later.listing.size == earlier.listing.size
    if is_same {
      later.size_revision == earlier.size_revision
    } else {
      later.size_revision > earlier.size_revision
    }
  })
}

pub fn wordings_are_counted(before: State, after: State) -> Bool {
  after.tanks.all_changes(before.tanks, (_, was, now) => {
    (some(earlier), some(later)) = (was, now) else return true
    is_same = later.listing.name == earlier.listing.name
      and later.listing.description == earlier.listing.description
    if is_same {
      later.wording_revision == earlier.wording_revision
    } else {
      later.wording_revision > earlier.wording_revision
    }
  })
}

// ## Cellars

pub fn cellars_are_own(before: State, after: State, tx: Tx) -> Bool {
  after.cellars.all_changes(before.cellars, (id, _, now) => id == tx.user_id and now?.owner == id)
}

pub fn cellars_are_revised(before: State, after: State) -> Bool {
  after.cellars.all_changes(before.cellars, (_, was, now) => {
    (some(earlier), some(later)) = (opened(was), opened(now)) else return true
    is_same = later.cellar.measures_same_as(earlier.cellar)
    if is_same { later.revision == earlier.revision } else { later.revision > earlier.revision }
  })
}

pub fn places_are_distinct(before: State, after: State) -> Bool {
  after.cellars.all_changes(before.cellars, (_, _, now) => {
    saved = opened(now) else return true
    saved.cellar.has_distinct_ids()
  })
}

// ## Offers

// An offer as it stood before a change. A counter that had lapsed is no part of it, and it wasn't
// open if its tank had been taken off since it was made.
data Stood { offer: Offer, was_open: Bool }

fn stood(before: State, tank_id: Str, was: Private<Offer>?) -> Stood? {
  (offer, tank) = (try opened(was), try before.tanks.get(tank_id))
  was_open = offer.status is :open and not offer.was_taken_off_with(tank)
  Stood { offer: offer.without_lapsed_counter(tank), was_open }
}

// Whether a change puts the winery's name to a price or to measurements.
fn commits_winery(was: Stood?, now: Offer) -> Bool {
  Stood { offer: earlier, was_open } = was else return true
  now.bid != earlier.bid
    or now.approved != earlier.approved
    or now.asking_seen != earlier.asking_seen
    or now.round != earlier.round
    or (now.counter is none and earlier.counter is not none)
    or (now.status is :open and not was_open)
}

fn measured(db: State, tank_id: Str, winery_id: Str) -> Snapshot? {
  (tank, saved) = (try db.tanks.get(tank_id), try opened(db.cellars.get(winery_id)))
  revisions = Revisions {
    size: tank.size_revision,
    cellar: saved.revision,
    wording: tank.wording_revision,
  }

  Snapshot { size: tank.listing.size, cellar: saved.cellar, revisions }
}

pub fn wineries_make_offers(before: State, after: State, tx: Tx) -> Bool {
  after.offers.all_changes(before.offers, ((tank_id, winery_id), was, now) => {
    offer = opened(now) else return false
    needs_winery = commits_winery(stood(before, tank_id, was), offer) or offer.status is :withdrawn
    now?.owner == winery_id and (tx.user_id == winery_id or (is_staff(tx) and not needs_winery))
  })
}

// Staff see every winery's price. One who was a winery may only finish the offers that were open.
pub fn staff_are_not_buyers(before: State, after: State, tx: Tx) -> Bool {
  opens_none = after.offers.all_changes(before.offers, ((tank_id, _), was, _) => {
    stood(before, tank_id, was)?.was_open == true
  })

  if is_staff(tx) {
    return opens_none and after.cellars.all_changes(before.cellars, (_, _, _) => false)
  }

  // `tx.role` is from when the call arrived, and they may have been made staff since.
  opens_none or (tx.members.get(tx.user_id)?.role else tx.role) < Role.staff.rank()
}

// Reopening an offer that had a counter, or keeping one that has lapsed, would name the builder's
// price again, so those count too.
pub fn builder_answers(before: State, after: State, tx: Tx) -> Bool {
  after.offers.all_changes(before.offers, ((tank_id, winery_id), was, now) => {
    offer = opened(now) else return true
    earlier = stood(before, tank_id, was)
    standing_counter = if earlier?.was_open == true { earlier?.offer.counter } else { none }
    is_countering = offer.counter is not none and offer.counter != standing_counter
    is_builder(tx, winery_id) or not (is_countering or offer.status is :declined)
  })
}

pub fn offered_tanks_go_in(before: State, after: State) -> Bool {
  after.offers.all_changes(before.offers, ((tank_id, winery_id), was, now) => {
    offer = opened(now) else return true
    if not commits_winery(stood(before, tank_id, was), offer) { return true }
    tank = after.tanks.get(tank_id) else return false
    tank.status is :listed
      and offer.round == tank.round()
      and measured(after, tank_id, winery_id) == offer.approved
      and fit.goes_in(offer.approved.size, offer.approved.cellar)
  })
}

// An approval is of the tank and the cellar as they are, or as they were at an earlier revision. A
// counter was named on the tank that was approved, or on a later revision of it. An offer's round
// has begun, so that putting its tank back can't open it.
pub fn approvals_are_real(before: State, after: State) -> Bool {
  // At a start, `before` is empty.
  if before.offers.size() == 0 { return all_approvals_are_real(after) }

  after.offers.all_changes(before.offers, ((tank_id, winery_id), _, _) => {
    is_approval_real(after, tank_id, winery_id)
  })
}

fn all_approvals_are_real(db: State) -> Bool {
  claim if result { specs.is_valid(db) }

  for (tank_id, winery_id) in db.offers.all().keys() {
    if not is_approval_real(db, tank_id, winery_id) { return false }
  }

  true
}

fn is_approval_real(db: State, tank_id: Text, winery_id: Text) -> Bool {
  claim result == specs.has_real_approval(db, tank_id, winery_id)

  offer = opened(db.offers.get((tank_id, winery_id))) else return true
  approved = offer.approved
  current = measured(db, tank_id, winery_id) else return false
  (then, latest) = (approved.revisions, current.revisions)
  (then.size < latest.size or (then.size == latest.size and approved.size == current.size))
    and (then.cellar < latest.cellar
      or (then.cellar == latest.cellar and approved.cellar.measures_same_as(current.cellar)))
    and then.wording <= latest.wording
    and then.size <= (offer.countered_on else then.size) <= latest.size
    and db.tanks.get(tank_id) is some(tank)
    and offer.round <= tank.round()
}

pub fn counters_cover_bids(before: State, after: State) -> Bool {
  after.offers.all_changes(before.offers, (_, was, now) => {
    offer = opened(now) else return true
    counter = offer.counter else return true
    counter >= offer.bid or (opened(was)?.bid == offer.bid and opened(was)?.counter == counter)
  })
}

// A counter stops being a limit once it has lapsed, or its offer has ended.
pub fn bids_stay_under_counters(before: State, after: State) -> Bool {
  after.offers.all_changes(before.offers, ((tank_id, _), was, now) => {
    Stood { offer: earlier, was_open } = stood(before, tank_id, was) else return true
    later = opened(now) else return true
    counter = earlier.counter else return true
    is_new_bid = later.bid != earlier.bid or later.counter is none
    not was_open or not is_new_bid or later.bid <= counter
  })
}

// ## Sales

pub fn sales_are_agreed(before: State, after: State, tx: Tx) -> Bool {
  after.offers.all_changes(before.offers, ((tank_id, winery_id), was, now) => {
    sale = accepted(now) else return true
    Stood { offer, was_open } = stood(before, tank_id, was) else return false
    was_open
      and (sale.bid, sale.counter) == (offer.bid, offer.counter)
      and if offer.counter is none { is_builder(tx, winery_id) } else { tx.user_id == winery_id }
  })
}

pub fn sales_are_approved(before: State, after: State) -> Bool {
  after.offers.all_changes(before.offers, ((tank_id, winery_id), was, now) => {
    sale = accepted(now) else return true
    current = measured(after, tank_id, winery_id) else return false
    opened(was)?.approved == sale.approved
      and sale.approved.revisions == current.revisions
      and fit.goes_in(current.size, current.cellar)
  })
}

// A winery that accepts does so at today's asking price. By `moves_are_recorded`, `asking_seen` is
// the one at which it last offered or approved.
pub fn nobody_overpays(before: State, after: State, tx: Tx) -> Bool {
  after.offers.all_changes(before.offers, ((tank_id, winery_id), _, now) => {
    sale = accepted(now) else return true
    asking = after.tanks.get(tank_id)?.listing.price else return false
    (sale.counter else sale.bid) <= asking
      or tx.user_id == winery_id
      or (sale.asking_seen is some(seen) and seen <= asking)
  })
}

// An offer is accepted just when its tank goes from listed to sold to that winery. The offer then
// never changes, and by `tanks_stay_as_they_left`, nor does the tank.
pub fn tanks_sell_once(before: State, after: State) -> Bool {
  offers_sell_tanks = after.offers.all_changes(before.offers, ((tank_id, winery_id), was, now) => {
    if accepted(was) is not none { return now == was }
    accepted(now) is none
      or (before.tanks.get(tank_id)?.status == :listed
        and after.tanks.get(tank_id)?.status == :sold_to(winery_id))
  })

  sold_by_offers = after.tanks.all_changes(before.tanks, (tank_id, _, now) => {
    some(:sold_to(winery_id)) = now?.status else return true
    accepted(after.offers.get((tank_id, winery_id))) is not none
  })

  offers_sell_tanks and sold_by_offers
}

fn accepted(row: Private<Offer>?) -> Offer? {
  offer = try opened(row)
  if offer.status is :accepted { offer } else { none }
}

// ## History

pub fn history_is_fixed(before: State, after: State) -> Bool {
  after.steps.all_old_rows(before.steps, _ => false)
}

pub fn moves_are_recorded(before: State, after: State, tx: Tx) -> Bool {
  after.offers.all_changes(before.offers, ((tank_id, winery_id), was, now) => {
    offer = opened(now) else return true
    key = (tank_id, winery_id, offer.step_count)
    step = opened(after.steps.get(key)) else return false
    current = measured(after, tank_id, winery_id)
    asking = after.tanks.get(tank_id)?.listing.price
    side: Side = if tx.user_id == winery_id { :winery } else { :builder }
    offer.step_count == (opened(was)?.step_count else 0) + 1
      and not before.steps.has(key)
      and (step.at, step.side, step.price) == (tx.now, side, offer.counter else offer.bid)
      and describes(step, stood(before, tank_id, was), offer, current, asking)
  })
}

// Whether the line's move is its side's to make, and is all that happened to the offer.
fn describes(step: Step, was: Stood?, now: Offer, current: Snapshot?, asking: Euros?) -> Bool {
  if not says_what_was_approved(step, was?.offer, now) { return false }
  if step.move is :offer {
    return step.side is :winery
      and now.status is :open
      and now.counter is none
      and now.approved == current
      and now.asking_seen == asking
  }

  Stood { offer: earlier, was_open } = was else return false
  if not was_open { return false }
  var expected = copy earlier
  expected.step_count = now.step_count
  match (step.side, step.move) {
    (:winery, :approve) => {
      expected.approved = current else return false
      expected.asking_seen = asking
    }
    (:winery, :withdraw) => expected.status = :withdrawn
    (:builder, :counter) => {
      expected.counter = now.counter else return false
      expected.countered_on = now.countered_on
    }
    (:builder, :decline) => expected.status = :declined
    (_, :accept) => expected.status = :accepted
    else => return false
  }

  now == expected
}

fn says_what_was_approved(step: Step, was: Offer?, now: Offer) -> Bool {
  if step.move is not :approve { return step.changed is :neither }

  (then, latest) = (was?.approved.revisions else return false, now.approved.revisions)
  (step.changed is :measurements | :both)
      == (then.size != latest.size or then.cellar != latest.cellar)
    and (step.changed is :wording | :both) == (then.wording != latest.wording)
}

// A new line is the one for its offer's move, and by `wineries_make_offers`, only that winery and
// staff can move.
pub fn lines_are_moves(before: State, after: State) -> Bool {
  after.steps.all_changes(before.steps, ((tank_id, winery_id, number), _, now) => {
    key = (tank_id, winery_id)
    now?.owner == winery_id
      and opened(after.offers.get(key))?.step_count == number
      and opened(before.offers.get(key))?.step_count != number
  })
}

pub fn moves_are_limited(before: State, after: State) -> Bool {
  after.steps.all_changes(before.steps, ((_, winery_id, _), _, now) => {
    step = opened(now) else return true
    step.move is not (:offer | :approve)
      or after.steps.count_by(it => it.daily, (winery_id, time.date(step.at))) <= daily_limit
  })
}

// The rules of NOTES.md, said of all the saved rows. Only proofs read these. They check the code in
// deal.stet, moves.stet and rules.stet, so keep them apart from it.
import server/backend { User }
import server/private_rows { Private }
import ../share/bargaining { Move, Reason, Standing }
import ../share/fit
import ../share/listing { Listing }
import ../share/measures { Euros }
import ../share/roles { Role }
import ./deal { Deal }
import ./offers { Terms }
import ./rows { Offer, Revisions, SavedCellar, Snapshot, Step }
import ./state { State }
import ./tanks

pub spec fn inside<T: Copy + Owned>(row: Private<T>?) -> T? {
  stored = try row
  stored.read(private_rows.read_as(stored.owner))
}

pub spec fn offer_in(db: State, tank_id: Text, winery_id: Text) -> Offer? {
  inside(db.offers.row((tank_id, winery_id)))
}

pub spec fn cellar_in(db: State, winery_id: Text) -> SavedCellar? {
  inside(db.cellars.row(winery_id))
}

// ## What each side is shown

pub spec fn shows_tank(db: State, shown: tanks.Tank) -> Bool {
  saved = db.tanks.row(shown.id) else return false
  shown.listing == saved.listing
    and shown.round == saved.size_revision_by_round.size
    and (shown.availability is :for_sale) == (saved.status is :listed)
    and (shown.availability is :taken_off) == (saved.status is :taken_off)
}

spec fn deal_in(db: State, tank_id: Text, winery_id: Text) -> Deal? {
  tank = try db.tanks.row(tank_id)
  (cellar, saved_offer) = (cellar_in(db, winery_id), offer_in(db, tank_id, winery_id))
  Deal { tank_id, winery_id, side: :winery, is_staff: false, tank, cellar, saved_offer }
}

// These two are the code's own answers, which `sends_back_just_when_due` checks.
pub spec fn standing_in(db: State, tank_id: Text, winery_id: Text) -> Standing {
  deal_in(db, tank_id, winery_id)?.standing() else :no_offer
}

pub spec fn reason_in(db: State, tank_id: Text, winery_id: Text) -> Reason? {
  deal_in(db, tank_id, winery_id)?.sent_back_for()
}

// The counter that stands. This is the code's own answer, which `counters_last_until_resized`
// checks.
pub spec fn counter_in(db: State, tank_id: Text, winery_id: Text) -> Euros? {
  deal_in(db, tank_id, winery_id)?.counter()
}

// A sale keeps the measurements that it was made on, and staff only follow a cellar while its offer
// is open.
pub spec fn measurements_shown(db: State, user: User, tank_id: Text, winery_id: Text) -> Snapshot? {
  offer = offer_in(db, tank_id, winery_id)
  if offer?.status == :accepted or (user.id != winery_id and not is_open(db, tank_id, winery_id)) {
    return offer?.approved
  }

  (tank, saved) = (try db.tanks.row(tank_id), try cellar_in(db, winery_id))
  revisions = Revisions {
    size: tank.size_revision,
    cellar: saved.revision,
    wording: tank.wording_revision,
  }

  Snapshot { size: tank.listing.size, cellar: saved.cellar, revisions }
}

pub spec fn waits_for(db: State, user: User, tank_id: Text, winery_id: Text) -> Bool {
  standing = standing_in(db, tank_id, winery_id)
  if user.id == winery_id { standing is :countered | :sent_back } else { standing is :with_builder }
}

// ## What's always true of the rows

pub spec fn is_valid(db: State) -> Bool {
  every tank_id: Text {
    every winery_id: Text { has_real_approval(db, tank_id, winery_id) }
  }
}

pub spec fn has_real_approval(db: State, tank_id: Text, winery_id: Text) -> Bool {
  offer = offer_in(db, tank_id, winery_id) else return true
  approved = offer.approved
  tank = db.tanks.row(tank_id) else return false
  saved = cellar_in(db, winery_id) else return false
  approved.revisions.size <= tank.size_revision
    and approved.revisions.cellar <= saved.revision
    and approved.revisions.wording <= tank.wording_revision
    and (approved.revisions.size < tank.size_revision or approved.size == tank.listing.size)
    and (approved.revisions.cellar < saved.revision
      or approved.cellar.measures_same_as(saved.cellar))
    and offer.round <= tank.size_revision_by_round.size
    and if offer.countered_on is some(named) {
      approved.revisions.size <= named <= tank.size_revision
    }
}

pub proof fn new_state_is_valid() { claim is_valid(State {}) }

// ## Sending an offer back

// Every change keeps to this. So an open offer is shown as sent back for its measurements just when
// one has changed since its winery last approved it, even if that was then changed back, and
// likewise for its tank's name or description. It's shown as sent back for the price just while
// it's undercut, and never for anything else.
pub spec fn sends_back_just_when_due(before: State, after: State) -> Bool {
  every tank_id: Text {
    every winery_id: Text { has_true_reason(before, after, tank_id, winery_id) }
  }
}

spec fn has_true_reason(before: State, after: State, tank_id: Text, winery_id: Text) -> Bool {
  (reason, open) = (reason_in(after, tank_id, winery_id), is_open(after, tank_id, winery_id))
  earlier = reason_in(before, tank_id, winery_id)
  is_unanswered = open and not gets_approved(before, after, tank_id, winery_id)
  for_measurements = is_unanswered
    and (is_for_measurements(earlier) or gets_remeasured(before, after, tank_id, winery_id))
  for_wording = is_unanswered and (is_for_wording(earlier) or gets_reworded(before, after, tank_id))
  for_price = open and is_undercut(after, tank_id, winery_id)

  (standing_in(after, tank_id, winery_id) is :sent_back) == (reason is not none)
    and (reason is not none) == (for_measurements or for_wording or for_price)
    and is_for_measurements(reason) == for_measurements
    and is_for_wording(reason) == for_wording
    and (reason?.is_undercut == true) == for_price
}

spec fn is_for_measurements(reason: Reason?) -> Bool {
  reason?.changed is some(:measurements | :both)
}

spec fn is_for_wording(reason: Reason?) -> Bool { reason?.changed is some(:wording | :both) }

spec fn is_undercut(db: State, tank_id: Text, winery_id: Text) -> Bool {
  asking = db.tanks.row(tank_id)?.listing.price else return false
  is_undercut_at(db, tank_id, winery_id, asking)
}

pub spec fn is_undercut_at(db: State, tank_id: Text, winery_id: Text, asking: Int) -> Bool {
  offer = offer_in(db, tank_id, winery_id) else return false
  asking < offer.bid and if offer.asking_seen is some(seen) { asking < seen }
}

pub spec fn is_open(db: State, tank_id: Text, winery_id: Text) -> Bool {
  offer = offer_in(db, tank_id, winery_id) else return false
  tank = db.tanks.row(tank_id) else return false
  offer.status is :open
    and tank.status is :listed
    and offer.round == tank.size_revision_by_round.size
}

// A winery approves by saying so, or by naming a price.
spec fn gets_approved(before: State, after: State, tank_id: Text, winery_id: Text) -> Bool {
  new_step(before, after, tank_id, winery_id)?.move is some(:offer | :approve)
}

spec fn new_step(before: State, after: State, tank_id: Text, winery_id: Text) -> Step? {
  offer = try offer_in(after, tank_id, winery_id)
  if offer_in(before, tank_id, winery_id)?.step_count == offer.step_count { return none }
  inside(after.steps.row((tank_id, winery_id, offer.step_count)))
}

spec fn gets_resized(before: State, after: State, tank_id: Text) -> Bool {
  before.tanks.row(tank_id)?.listing.size != after.tanks.row(tank_id)?.listing.size
}

spec fn gets_reworded(before: State, after: State, tank_id: Text) -> Bool {
  (was, now) = (before.tanks.row(tank_id)?.listing, after.tanks.row(tank_id)?.listing)
  was?.name != now?.name or was?.description != now?.description
}

spec fn gets_remeasured(before: State, after: State, tank_id: Text, winery_id: Text) -> Bool {
  (some(was), some(now)) =
    (cellar_in(before, winery_id), cellar_in(after, winery_id)) else return false
  gets_resized(before, after, tank_id) or not now.cellar.measures_same_as(was.cellar)
}

// The harm to rule out is a sale on figures that the winery never saw.
pub spec fn sells_only_what_was_approved(before: State, after: State) -> Bool {
  every tank_id: Text {
    every winery_id: Text {
      if gets_sold(before, after, tank_id, winery_id) {
        offer_in(before, tank_id, winery_id) is some(offer)
          and after.tanks.row(tank_id)?.listing.size == offer.approved.size
          and cellar_in(after, winery_id) is some(saved)
          and saved.cellar.measures_same_as(offer.approved.cellar)
      }
    }
  }
}

// The harm to rule out is a sale under a listing that its buyer never saw. So whatever changes in
// one, apart from the asking price, sends its open offers back, and no such offer buys the tank.
// This names no other field, so it covers any that's added.
pub spec fn sells_only_as_listed(before: State, after: State) -> Bool {
  every tank_id: Text {
    every winery_id: Text { is_held_to_listing(before, after, tank_id, winery_id) }
  }
}

spec fn is_held_to_listing(before: State, after: State, tank_id: Text, winery_id: Text) -> Bool {
  (some(was), some(now)) = (before.tanks.row(tank_id), after.tanks.row(tank_id)) else return true
  is_relisted = Listing { ..was.listing, price: now.listing.price } != now.listing
  if gets_sold(before, after, tank_id, winery_id) {
    return not is_relisted and standing_in(before, tank_id, winery_id) is not :sent_back
  }

  if is_relisted and is_open(after, tank_id, winery_id) {
    standing_in(after, tank_id, winery_id) is :sent_back
  }
}

spec fn gets_sold(before: State, after: State, tank_id: Text, winery_id: Text) -> Bool {
  before.tanks.row(tank_id)?.status != :sold_to(winery_id)
    and after.tanks.row(tank_id)?.status == :sold_to(winery_id)
}

// ## Counters

// Every change keeps to this. So an open offer's counter stands from when it's named until the
// winery names a price or the tank changes size, and nothing brings it back.
pub spec fn counters_last_until_resized(before: State, after: State) -> Bool {
  every tank_id: Text {
    every winery_id: Text {
      if is_open(after, tank_id, winery_id) {
        counter_in(after, tank_id, winery_id) == next_counter(before, after, tank_id, winery_id)
      }
    }
  }
}

spec fn next_counter(before: State, after: State, tank_id: Text, winery_id: Text) -> Euros? {
  step = new_step(before, after, tank_id, winery_id)
  if gets_resized(before, after, tank_id) or step?.move == :offer { return none }
  if step?.move == :counter { step?.price } else { counter_in(before, tank_id, winery_id) }
}

// The harm to rule out is a sale at a price that the builder named for a different tank.
pub spec fn sells_at_no_old_counter(before: State, after: State) -> Bool {
  every tank_id: Text {
    every winery_id: Text {
      if gets_sold(before, after, tank_id, winery_id) {
        not gets_resized(before, after, tank_id)
          and offer_in(after, tank_id, winery_id)?.counter == counter_in(before, tank_id, winery_id)
      }
    }
  }
}

// ## Putting a tank back

spec fn is_taken_off(db: State, tank_id: Text, winery_id: Text) -> Bool {
  offer = offer_in(db, tank_id, winery_id) else return false
  tank = db.tanks.row(tank_id) else return false
  is_round_over = tank.status is :taken_off or offer.round != tank.size_revision_by_round.size
  offer.status is :open and is_round_over
}

// So what follows is also about the standing that each side is shown.
pub proof fn endings_are_shown(db: State, tank_id: Text, winery_id: Text) {
  spec standing = standing_in(db, tank_id, winery_id)
  claim standing.is_open() == is_open(db, tank_id, winery_id)
  claim (standing is :taken_off) == is_taken_off(db, tank_id, winery_id)
}

// Every change keeps to this. So an offer ends as its tank is taken off, and stays ended until its
// winery names a new price.
pub spec fn ended_offers_stay_ended(before: State, after: State) -> Bool {
  every tank_id: Text {
    every winery_id: Text {
      is_taken_off(after, tank_id, winery_id) == is_due_to_be_off(before, after, tank_id, winery_id)
    }
  }
}

spec fn is_due_to_be_off(before: State, after: State, tank_id: Text, winery_id: Text) -> Bool {
  if is_taken_off(before, tank_id, winery_id) {
    new_step(before, after, tank_id, winery_id)?.move != :offer
  } else {
    is_open(before, tank_id, winery_id) and after.tanks.row(tank_id)?.status == :taken_off
  }
}

// fair_calls.stet claims this of each call that changes a tank.
pub spec fn ended_offers_keep_prices(before: State, after: State) -> Bool {
  every tank_id: Text {
    every winery_id: Text {
      if is_taken_off(before, tank_id, winery_id) {
        offer_in(after, tank_id, winery_id)?.bid == offer_in(before, tank_id, winery_id)?.bid
          and counter_in(after, tank_id, winery_id) == counter_in(before, tank_id, winery_id)
      }
    }
  }
}

// The harm to rule out is holding a winery to an offer after it may have bought elsewhere. So a
// tank returns with no offer open, only a winery's new price opens one, and only an open one buys.
pub spec fn holds_nobody_to_an_ended_offer(before: State, after: State) -> Bool {
  every tank_id: Text {
    every winery_id: Text { is_not_held(before, after, tank_id, winery_id) }
  }
}

spec fn is_not_held(before: State, after: State, tank_id: Text, winery_id: Text) -> Bool {
  if is_open(before, tank_id, winery_id) { return true }
  step = new_step(before, after, tank_id, winery_id)
  offers_anew = step is some(line)
    and (line.side, line.move) == (:winery, :offer)
    and before.tanks.row(tank_id)?.status == :listed

  not gets_sold(before, after, tank_id, winery_id)
    and (offers_anew or (step is none and not is_open(after, tank_id, winery_id)))
}

// ## Moves

pub spec fn may_move(db: State, user: User, tank_id: Text, winery_id: Text, move: Move) -> Bool {
  tank = db.tanks.row(tank_id) else return false
  offer = offer_in(db, tank_id, winery_id)
  is_staff = user.role >= Role.staff.rank()
  (is_winery, is_builder) = (user.id == winery_id, is_staff and user.id != winery_id)
  passes = cellar_in(db, winery_id) is some(saved) and fit.goes_in(tank.listing.size, saved.cellar)
  has_open_offer = is_open(db, tank_id, winery_id)
  is_sent_back = standing_in(db, tank_id, winery_id) is :sent_back

  match move {
    :offer => is_winery
      and (has_open_offer or not is_staff)
      and tank.status is :listed
      and offer?.status != :accepted
      and passes
    :approve => is_winery and has_open_offer and is_sent_back and passes
    :withdraw => is_winery and has_open_offer
    :counter | :decline => is_builder and has_open_offer
    :accept => has_open_offer
      and not is_sent_back
      and passes
      and if counter_in(db, tank_id, winery_id) is none { is_builder } else { is_winery }
  }
}

// Whether a screen shows the listing, the measurements and the offer as they are now.
pub spec fn is_up_to_date(db: State, terms: Terms) -> Bool {
  tank = db.tanks.row(terms.tank.id) else return false
  revisions = cellar_in(db, terms.winery_id).map(it => Revisions {
    size: tank.size_revision,
    cellar: it.revision,
    wording: tank.wording_revision,
  })

  terms.tank.listing == tank.listing
    and terms.tank.availability is :for_sale
    and terms.tank.round == tank.size_revision_by_round.size
    and terms.revisions == revisions
    and terms.step_count == offer_in(db, terms.tank.id, terms.winery_id)?.step_count
}

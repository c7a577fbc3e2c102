// The tests behind `State.rules`. In each, `was` is none for a row that's being added, and `now` is
// none for one that's being removed.
import server/private_rows { Private }
import server/saved_state { Tx }
import ../share/fit
import ./roles { Role }
import ./state { Measurements, Offer, Revisions, State }

fn is_staff(tx: Tx) -> Bool { tx.role >= Role.staff.rank() }

// The rules look inside every winery's rows, and only ever answer yes or no.
fn opened<T: Copy + Owned>(row: Private<T>?) -> T? {
  stored = try row
  stored.read(private_rows.read_as(stored.owner))
}

pub fn names_are_own(before: State, after: State, tx: Tx) -> Bool {
  is_staff(tx) or after.names.all_changes(before.names, (id, _, _) => id == tx.user_id)
}

// ## Tanks

pub fn staff_keep_tanks(before: State, after: State, tx: Tx) -> Bool {
  after.tanks.all_changes(before.tanks, (_, _, _) => is_staff(tx))
}

pub fn leaving_is_final(before: State, after: State) -> Bool {
  after.tanks.all_changes(before.tanks, (_, was, now) => {
    earlier = was else return true
    now is not none and (earlier.status is :listed or now == was)
  })
}

pub fn tanks_are_revised(before: State, after: State) -> Bool {
  after.tanks.all_changes(before.tanks, (_, was, now) => {
    (some(earlier), some(later)) = (was, now) else return true
    later.revision > earlier.revision
      or (later.revision == earlier.revision and later.listing.size == earlier.listing.size)
  })
}

// ## Cellars

pub fn cellars_are_own(before: State, after: State, tx: Tx) -> Bool {
  after.cellars.all_changes(before.cellars, (id, _, now) => id == tx.user_id and now?.owner == id)
}

pub fn cellars_are_revised(before: State, after: State) -> Bool {
  after.cellars.all_changes(before.cellars, (_, was, now) => {
    (some(earlier), some(later)) = (opened(was), opened(now)) else return true
    later.revision > earlier.revision
      or (later.revision == earlier.revision and later.cellar.measures_same_as(earlier.cellar))
  })
}

// ## Offers

// Whether a change puts the winery's name to a price or to measurements.
fn commits_winery(was: Offer?, now: Offer) -> Bool {
  earlier = was else return true
  now.bid != earlier.bid
    or now.approved != earlier.approved
    or (now.status is :open and earlier.status is not :open)
}

fn measured(db: State, tank_id: Str, winery_id: Str) -> Measurements? {
  (tank, saved) = (try db.tanks.get(tank_id), try opened(db.cellars.get(winery_id)))
  revisions = Revisions { tank: tank.revision, cellar: saved.revision }
  Measurements { size: tank.listing.size, cellar: saved.cellar, revisions }
}

pub fn wineries_make_offers(before: State, after: State, tx: Tx) -> Bool {
  after.offers.all_changes(before.offers, ((_, winery_id), _, now) => {
    now?.owner == winery_id and winery_id == tx.user_id
  })
}

pub fn offered_tanks_go_in(before: State, after: State) -> Bool {
  after.offers.all_changes(before.offers, ((tank_id, winery_id), was, now) => {
    offer = opened(now) else return true
    if not commits_winery(opened(was), offer) { return true }
    after.tanks.get(tank_id)?.status == :listed
      and measured(after, tank_id, winery_id) == offer.approved
      and fit.goes_in(offer.approved.size, offer.approved.cellar)
  })
}

pub fn history_is_fixed(before: State, after: State) -> Bool {
  after.steps.all_old_rows(before.steps, _ => false)
}

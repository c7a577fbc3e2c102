// The tests behind `State.rules`. In each, `was` is none for a row that's being added, and `now` is
// none for one that's being removed.
import server/private_rows { Private }
import server/saved_state { Tx }
import ./roles { Role }
import ./state { State }

fn is_staff(tx: Tx) -> Bool { tx.role >= Role.staff.rank() }

// The rules look inside every winery's rows, and only ever answer yes or no.
fn opened<T: Copy + Owned>(row: Private<T>?) -> T? {
  stored = try row
  stored.read(private_rows.read_as(stored.owner))
}

pub fn names_are_own(before: State, after: State, tx: Tx) -> Bool {
  is_staff(tx) or after.names.all_changes(before.names, (id, _, _) => id == tx.user_id)
}

// ## Tanks

pub fn staff_keep_tanks(before: State, after: State, tx: Tx) -> Bool {
  after.tanks.all_changes(before.tanks, (_, _, _) => is_staff(tx))
}

pub fn leaving_is_final(before: State, after: State) -> Bool {
  after.tanks.all_changes(before.tanks, (_, was, now) => {
    earlier = was else return true
    now is not none and (earlier.status is :listed or now == was)
  })
}

pub fn tanks_are_revised(before: State, after: State) -> Bool {
  after.tanks.all_changes(before.tanks, (_, was, now) => {
    (some(earlier), some(later)) = (was, now) else return true
    later.revision > earlier.revision
      or (later.revision == earlier.revision and later.listing.size == earlier.listing.size)
  })
}

// ## Cellars

pub fn cellars_are_own(before: State, after: State, tx: Tx) -> Bool {
  after.cellars.all_changes(before.cellars, (id, _, now) => id == tx.user_id and now?.owner == id)
}

pub fn cellars_are_revised(before: State, after: State) -> Bool {
  after.cellars.all_changes(before.cellars, (_, was, now) => {
    (some(earlier), some(later)) = (opened(was), opened(now)) else return true
    later.revision > earlier.revision
      or (later.revision == earlier.revision and later.cellar.measures_same_as(earlier.cellar))
  })
}

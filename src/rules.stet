// What `State.rules` asks of each row that changes. `was` is none for a row that's being added, and
// `now` is none for one that's being removed.
import server/private_rows { Private }
import ./state { SavedCellar, Tank }

// The rules look inside every winery's rows. They only ever answer yes or no.
fn opened<T>(row: Private<T>) -> read T {
  from row

  row.read(private_rows.read_as(row.owner)) else never
}

// ## Tanks

pub fn tank_may_change(was: Tank?, now: Tank?) -> Bool {
  old_tank = was else return true
  now is not none and (old_tank.status is :listed or now == was)
}

pub fn tank_is_revised(was: Tank?, now: Tank?) -> Bool {
  (some(old_tank), some(new_tank)) = (was, now) else return true
  new_tank.revision > old_tank.revision
    or (new_tank.revision == old_tank.revision and new_tank.listing.size == old_tank.listing.size)
}

// ## Cellars

pub fn cellar_is_revised(was: Private<SavedCellar>?, now: Private<SavedCellar>?) -> Bool {
  (some(old_row), some(new_row)) = (was, now) else return true
  (earlier, later) = (opened(old_row), opened(new_row))
  later.revision > earlier.revision
    or (later.revision == earlier.revision and later.cellar.measures_same_as(earlier.cellar))
}

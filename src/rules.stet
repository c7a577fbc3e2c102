// What `State.rules` asks of each row that changes. `was` is none for a row that's being added, and
// `now` is none for one that's being removed.
import ./state { Tank }

// ## Tanks

pub fn tank_may_change(was: Tank?, now: Tank?) -> Bool {
  old_tank = was else return true
  now is not none and (old_tank.status is :listed or now == was)
}

pub fn tank_is_revised(was: Tank?, now: Tank?) -> Bool {
  (some(old_tank), some(new_tank)) = (was, now) else return true
  new_tank.revision > old_tank.revision
    or (new_tank.revision == old_tank.revision and new_tank.listing.size == old_tank.listing.size)
}

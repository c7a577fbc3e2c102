// What has changed since a winery last approved its offer.
import ../../share/bargaining { Reason }
import ../../share/cellar { Corner, Opening, Place }
import ../../share/measures { Euros }
import ../../share/names
import ../../src/offers { Negotiation, Summary }
import ../../src/rows { Snapshot }
import ./words { euros, liters, mm }

// For an offer that's sent back.
pub view Changes(deal: Negotiation, reason: Reason) {
  <ul class="changes" aria-label="What has changed">
    if reason.changed.has_measurements
        and (deal.approved, deal.measurements) is (some(was), some(now)) {
      for i, line in changes(was, now) key i { <li>{line}</li> }
    }
    if reason.changed.has_wording {
      <li>"The name or description was edited. Both are at the top of this page."</li>
    }
    if reason.is_undercut {
      <li>{price_change(deal.asking_seen, deal.terms.tank.listing.price)}</li>
    }
    if deal.lapsed_counter is some(price) {
      <li>"The counter of {euros(price)} has lapsed, because the tank's measurements changed."</li>
    }
  </ul>
}

// For a form in which a cellar or a listing has been changed, but not yet saved.
pub view SendBackWarning(affected: List<Summary>) {
  count = affected.count(offer => offer.standing.is_open())

  if count > 0 {
    <p class="alert warning" role="status">
      "Saving this sends {count.with_noun("open offer", "open offers")} back for approval."
    </p>
  }
}

fn price_change(was: Euros?, now: Euros) -> Text {
  earlier = was else return "Asking price: {euros(now)}"
  "Asking price: {euros(earlier)} → {euros(now)}"
}

fn changes(was: Snapshot, now: Snapshot) -> List<Text> {
  lines = differences(was, now)
  if lines.is_empty() { ["A measurement was changed, and then changed back."] } else { lines }
}

fn differences(was: Snapshot, now: Snapshot) -> List<Text> {
  // Nobody is told that a measurement was changed back when it wasn't.
  claim if result.is_empty() and was.cellar.has_distinct_ids() {
    now.size == was.size and now.cellar.measures_same_as(was.cellar)
  }

  var lines = List<Text>()
  if was.size.capacity != now.size.capacity {
    lines.push("Tank capacity: {liters(was.size.capacity)} → {liters(now.size.capacity)}")
  }

  compare(edit lines, "Tank height", was.size.height, now.size.height)
  compare(edit lines, "Tank diameter", was.size.diameter, now.size.diameter)
  compare_places(edit lines, was.cellar.way_in, now.cellar.way_in)
  compare(edit lines, "Ceiling", was.cellar.ceiling, now.cellar.ceiling)
  compare(edit lines, "Skates", was.cellar.skates_height(), now.cellar.skates_height())
  compare(edit lines, "Room for the hoist", was.cellar.hoist_room(), now.cellar.hoist_room())
  lines
}

fn compare_places(edit lines: List<Text>, was: [Place], now: [Place]) {
  spec are_distinct = every i in 0..was.size {
    every j in 0..i { was[i].id != was[j].id }
  }

  claim lines.size >= old lines.size
  claim if are_distinct and lines.size == old lines.size {
    now.size == was.size and every i in 0..now.size { now[i].opening == was[i].opening }
  }

  for at, place in now {
    invariant lines.size >= old lines.size
    invariant if lines.size == old lines.size {
      every i in 0..at {
        any earlier in was {
          earlier.id == now[i].id and earlier.opening == now[i].opening
        }
      }
    }

    name = names.plain(place.name)
    if was.first_where(it => it.id == place.id) is some(earlier) {
      compare_openings(edit lines, name, earlier.opening, place.opening)
    } else {
      lines.push("{name} was added.")
    }
  }

  (old_ids, new_ids) = (was.map(it => it.id), now.map(it => it.id))
  spec listed = lines.size
  for at, place in was {
    invariant lines.size >= listed
    invariant if lines.size == listed {
      every i in 0..at { new_ids.has(old_ids[i]) }
    }

    if not new_ids.has(place.id) { lines.push("{names.plain(place.name)} was removed.") }
  }

  // If nothing has been listed, no place was added or removed, so this compares the whole lists.
  prove if lines.size == old lines.size { old_ids.filter(id => new_ids.has(id)) == old_ids }
  prove if lines.size == old lines.size { new_ids.filter(id => old_ids.has(id)) == new_ids }
  if old_ids.filter(id => new_ids.has(id)) != new_ids.filter(id => old_ids.has(id)) {
    lines.push(new_order(now))
  }
}

fn new_order(now: [Place]) -> Text {
  if now.all(it => it.opening is :doorway(_)) { return "The doorways are in another order." }
  "The way in is in another order: {now.map(it => names.plain(it.name)).join(", then ")}."
}

fn compare_openings(edit lines: List<Text>, name: Str, was: Opening, now: Opening) {
  match (was, now) {
    (:doorway(earlier), :doorway(later)) => {
      compare(edit lines, "{name} width", earlier.width, later.width)
      compare(edit lines, "{name} height", earlier.height, later.height)
    }
    (:corner(earlier), :corner(later)) => {
      compare(edit lines, "{name} width before the turn", earlier.width_before, later.width_before)
      compare(edit lines, "{name} width after the turn", earlier.width_after, later.width_after)
      if earlier.headroom != later.headroom {
        lines.push("{name} headroom: {headroom(earlier)} → {headroom(later)}")
      }
    }
    (:doorway(_), :corner(_)) => lines.push("{name} is now a corner.")
    (:corner(_), :doorway(_)) => lines.push("{name} is now a doorway.")
  }
}

fn headroom(corner: Corner) -> Text { corner.headroom.map(it => mm(it)) else "outdoors" }

fn compare(edit lines: List<Text>, what: Str, was: Int, now: Int) {
  if was != now { lines.push("{what}: {mm(was)} → {mm(now)}") }
}

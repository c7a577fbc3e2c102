// What has been measured differently since a winery last approved its offer.
import ../../share/cellar { Doorway }
import ../../src/offers { Summary }
import ../../src/state { Measurements }
import ./words { liters, mm }

pub view Changes(approved: Measurements, current: Measurements) {
  <ul class="changes" aria-label="What has changed">
    for i, line in changes(approved, current) key i { <li>{line}</li> }
  </ul>
}

// For a form in which a measurement has been changed, but not yet saved.
pub view SendBackWarning(affected: List<Summary>) {
  count = affected.count(offer => offer.standing.is_open())

  if count > 0 {
    <p class="alert warning" role="status">
      "Saving this sends {count.with_noun("open offer", "open offers")} back for approval."
    </p>
  }
}

fn changes(was: Measurements, now: Measurements) -> List<Text> {
  var lines = List<Text>()
  compare(edit lines, "Tank capacity", liters(was.size.capacity), liters(now.size.capacity))
  compare(edit lines, "Tank height", mm(was.size.height), mm(now.size.height))
  compare(edit lines, "Tank diameter", mm(was.size.diameter), mm(now.size.diameter))
  compare_doorways(edit lines, was.cellar.doorways, now.cellar.doorways)
  compare(edit lines, "Ceiling", mm(was.cellar.ceiling), mm(now.cellar.ceiling))
  if lines.is_empty() {
    lines.push("A measurement was changed, and then changed back.")
  }

  lines
}

fn compare_doorways(edit lines: List<Text>, was: [Doorway], now: [Doorway]) {
  for doorway in now {
    if was.first_where(it => it.id == doorway.id) is some(earlier) {
      compare(edit lines, "{doorway.name} width", mm(earlier.width), mm(doorway.width))
      compare(edit lines, "{doorway.name} height", mm(earlier.height), mm(doorway.height))
    } else {
      lines.push("{doorway.name} was added.")
    }
  }

  (old_ids, new_ids) = (was.map(it => it.id), now.map(it => it.id))
  for doorway in was {
    if not new_ids.has(doorway.id) { lines.push("{doorway.name} was removed.") }
  }

  if old_ids.filter(id => new_ids.has(id)) != new_ids.filter(id => old_ids.has(id)) {
    lines.push("The doorways are in another order.")
  }
}

fn compare(edit lines: List<Text>, what: Str, was: Str, now: Str) {
  if was != now { lines.push("{what}: {was} → {now}") }
}

// The board of tanks, which the builder's staff keep.
import calls { Edit, Seen }
import server/backend { Staff, Tx, User }
import ../share/bargaining { Changed }
import ../share/listing { Listing }
import ./access
import ./news { News }
import ./notices
import ./rows
import ./specs
import ./state { State }

// This leaves out who bought a tank.
pub type Availability = for_sale | sold | taken_off

// Without `round`, a screen would seem up to date after its tank had gone off and on again.
pub data Tank { key id: Text, listing: Listing, availability: Availability, round: Int }

pub fn shown(id: Str, saved: rows.Tank) -> Tank {
  availability: Availability = match saved.status {
    :listed => :for_sale
    :sold_to(_) => :sold
    :taken_off => :taken_off
  }

  Tank { id, listing: saved.listing, availability, round: saved.round() }
}

export query list(user: User, db: State) -> List<Tank> {
  access.tanks(db, user).map(((id, saved)) => shown(id, saved))
}

export query one(_: User, db: State, id: Text) -> Tank {
  claim succeeds == (db.tanks.row(id) is not none)
  claim if succeeds { result.id == id and specs.shows_tank(db, result) }

  shown(id, access.tank(db, id))
}

export mutation add(_: Staff, edit db: State, edit tx: Tx, listing: Listing) -> Text {
  id = tx.new_id()
  db.tanks.insert(id, rows.Tank { listing })
  id
}

export mutation update(
  staff: Staff,
  edit db: State,
  edit tx: Tx,
  id: Text,
  change: Edit<Listing>,
) -> Listing {
  var tank = still_listed(db, id)
  listing = change.over(tank.listing)
  changed = changed_between(tank.listing, listing)
  if changed.has_measurements { tank.size_revision += 1 }
  if changed.has_wording { tank.wording_revision += 1 }
  if news_of_edit(changed) is some(news) {
    notices.tell_bidders(edit db, edit tx, id, tank.round(), news)
  } else if listing.price < tank.listing.price {
    notices.tell_undercut(edit db, edit tx, staff, id, tank.round(), listing.price)
  }

  tank.listing = copy listing
  db.tanks.put(id, tank)
  listing
}

fn changed_between(was: Listing, now: Listing) -> Changed {
  Changed(
    measurements: now.size != was.size,
    wording: now.name != was.name or now.description != was.description,
  )
}

table news_of_edit(changed: Changed) -> News? {
  :neither      => none
  :measurements => :resized
  :wording      => :reworded
  :both         => :resized_and_reworded
}

// For a tank that was scrapped, or sold some other way.
export mutation take_off(_: Staff, edit db: State, edit tx: Tx, seen: Seen<Tank>) {
  id = seen.value.id
  tank = still_listed(db, id)
  seen.check_unchanged(shown(id, tank))
  db.tanks.put(id, rows.Tank { ..tank, status: :taken_off })
  notices.tell_bidders(edit db, edit tx, id, tank.round(), :gone)
}

// The offers that ended when it left belong to the last round, so they stay ended.
export mutation put_back(_: Staff, edit db: State, edit tx: Tx, seen: Seen<Tank>) {
  id = seen.value.id
  var tank = access.tank(db, id)
  match tank.status {
    :listed => fail calls.invalid("This tank is already on the board.")
    :sold_to(_) => fail calls.invalid("This tank has been sold, and a sale can't be undone.")
    :taken_off => seen.check_unchanged(shown(id, tank))
  }

  notices.tell_bidders(edit db, edit tx, id, tank.round(), :back)
  tank.status = :listed
  tank.size_revision_by_round.push(tank.size_revision)
  db.tanks.put(id, tank)
}

fn still_listed(db: State, id: Str) -> rows.Tank {
  tank = access.tank(db, id)
  match tank.status {
    :listed => tank
    :sold_to(_) => fail calls.invalid("This tank has been sold.")
    :taken_off => fail calls.invalid("This tank has been taken off the board.")
  }
}

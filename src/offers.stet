// What each side is shown of an offer. moves.stet has what they can do about it.
import server/backend { User }
import ../share/bargaining { Changed, Move, Reason, Side, Standing }
import ../share/measures { Euros }
import ../share/roles { Role }
import ./access
import ./account
import ./deal { Deal }
import ./rows { Revisions, Snapshot }
import ./specs
import ./state { State }
import ./tanks { Tank }

// All that a decision rests on. A move is refused if any of it has changed since it was shown.
pub data Terms { tank: Tank, winery_id: Text, step_count: Int?, revisions: Revisions? }

pub data Step { at: Moment, side: Side, move: Move, price: Int, note: Text, changed: Changed }

pub data Negotiation {
  terms: Terms,
  winery: Text,
  side: Side,
  standing: Standing,
  sent_back_for: Reason?,
  price: Int?,
  is_counter: Bool,
  lapsed_counter: Euros?,
  measurements: Snapshot?,
  are_current: Bool,
  approved: Snapshot?,
  asking_seen: Euros?,
  moves: List<Move>,
  steps: List<Step>,
}

// A sale keeps the measurements that it was made on. The builder only follows a winery's cellar
// while its offer is open.
fn shows_current(deal: Deal) -> Bool {
  standing = deal.standing()
  standing.is_open() or (deal.side is :winery and standing is not :accepted)
}

fn measurements_for(deal: Deal) -> Snapshot? {
  if shows_current(deal) { deal.current() } else { deal.saved_offer?.approved }
}

pub fn terms_of(deal: Deal) -> Terms {
  Terms {
    tank: tanks.shown(deal.tank_id, deal.tank),
    winery_id: deal.winery_id,
    step_count: deal.saved_offer?.step_count,
    revisions: measurements_for(deal)?.revisions,
  }
}

fn shown_step(saved: rows.Step) -> Step {
  rows.Step { at, side, move, price, note, changed } = saved
  Step { at, side, move, price, note, changed }
}

export query one(user: User, db: State, tank_id: Text, winery_id: Text) -> Negotiation {
  claim if succeeds { is_true_of(result, db, user, tank_id, winery_id) }
  claim if fails {
    every move: Move { not specs.may_move(db, user, tank_id, winery_id, move) }
  }

  negotiation(db, user, tank_id, winery_id)
}

// This is none for staff. A winery gets one even before it has made an offer.
export query mine(user: User, db: State, tank_id: Text) -> Negotiation? {
  claim if succeeds and result is some(shown) { is_true_of(shown, db, user, tank_id, user.id) }
  claim if user.role < Role.staff.rank() and db.tanks.row(tank_id) is not none {
    succeeds and result is not none
  }

  if access.is_staff(user) { none } else { negotiation(db, user, tank_id, user.id) }
}

// The page has a button for each of `moves`, and sends `terms` back with it.
spec fn is_true_of(
  shown: Negotiation,
  db: State,
  user: User,
  tank_id: Text,
  winery_id: Text,
) -> Bool {
  offer = specs.offer_in(db, tank_id, winery_id)
  counter = specs.counter_in(db, tank_id, winery_id)
  shown.standing == specs.standing_in(db, tank_id, winery_id)
    and shown.sent_back_for == specs.reason_in(db, tank_id, winery_id)
    and shown.price == offer.map(it => counter else it.bid)
    and shown.is_counter == (counter is not none)
    and shown.lapsed_counter == (if counter is none { offer?.counter } else { none })
    and (shown.side is :winery) == (user.id == winery_id)
    and specs.shows_tank(db, shown.terms.tank)
    and (shown.terms.tank.id, shown.terms.winery_id) == (tank_id, winery_id)
    and every move: Move {
      shown.moves.has(move) == specs.may_move(db, user, tank_id, winery_id, move)
    }
    and (shown.moves.is_empty() or specs.is_up_to_date(db, shown.terms))
    and shown.approved == offer?.approved
    and shown.asking_seen == offer?.asking_seen
    and shown.measurements == specs.measurements_shown(db, user, tank_id, winery_id)
    and shown.terms.revisions == shown.measurements?.revisions
}

fn negotiation(db: State, user: User, tank_id: Str, winery_id: Str) -> Negotiation {
  deal = access.deal(db, user, tank_id, winery_id)
  Negotiation {
    terms: terms_of(deal),
    winery: account.name_of(db, deal.winery_id),
    side: deal.side,
    standing: deal.standing(),
    sent_back_for: deal.sent_back_for(),
    price: deal.price(),
    is_counter: deal.counter() is not none,
    lapsed_counter: deal.lapsed_counter(),
    measurements: measurements_for(deal),
    are_current: shows_current(deal),
    approved: deal.saved_offer?.approved,
    asking_seen: deal.saved_offer?.asking_seen,
    moves: deal.moves(),
    steps: access.steps(db, user, deal).map(shown_step),
  }
}

// ## Lists

pub data Summary {
  tank_id: Text,
  winery_id: Text,
  tank: Text,
  winery: Text,
  asking: Int,
  asking_floor: Int,  // An asking price below this sends an open offer back.
  price: Int,
  side: Side,
  standing: Standing,
  moved_at: Moment,
}

// Those that wait for the caller come first, then the other open ones, and the latest within each.
export query list(user: User, db: State) -> List<Summary> {
  claim if succeeds {
    every shown in result {
      shown.standing == specs.standing_in(db, shown.tank_id, shown.winery_id)
    }
  }

  // The form that warns of a cut goes by this.
  claim if succeeds {
    every shown in result {
      every asking: Int {
        (asking < shown.asking_floor)
          == specs.is_undercut_at(db, shown.tank_id, shown.winery_id, asking)
      }
    }
  }

  summaries(db, user, access.offer_keys(db, user))
    .sorted_by(it => (it.standing.turn() != it.side, not it.standing.is_open(), -it.moved_at.ms()))
}

export query waiting_count(user: User, db: State) -> Int {
  claim if succeeds {
    result == access.offer_keys(db, user).count(key => specs.waits_for(db, user, key.0, key.1))
  }

  claim if specs.is_valid(db) { succeeds }

  var count = 0
  for (tank_id, winery_id) in access.offer_keys(db, user) {
    deal = access.deal(db, user, tank_id, winery_id)
    if deal.standing().turn() == deal.side { count += 1 }
  }

  count
}

pub fn summaries(db: State, user: User, keys: [(Text, Text)]) -> List<Summary> {
  claim if succeeds { result.size == keys.size }
  claim if succeeds {
    every i in 0..keys.size {
      identical(some(result[i]), summary_in(db, user, keys[i].0, keys[i].1))
    }
  }

  claim if fails {
    any key in keys { summary(db, user, key.0, key.1) fails _ }
  }

  var all = List<Summary>()
  for (tank_id, winery_id) in keys { all.push(summary(db, user, tank_id, winery_id)) }
  all
}

pub fn summary(db: State, user: User, tank_id: Text, winery_id: Text) -> Summary {
  claim if succeeds {
    identical(some(result), summary_in(db, user, tank_id, winery_id))
  }

  deal = access.deal(db, user, tank_id, winery_id)
  Summary {
    tank_id,
    winery_id,
    tank: deal.tank.listing.name,
    winery: account.name_of(db, deal.winery_id),
    asking: deal.tank.listing.price,
    asking_floor: deal.saved_offer?.asking_floor() else panic("each key has an offer"),
    price: deal.price() else panic("each key has an offer"),
    side: deal.side,
    standing: deal.standing(),
    moved_at: access.last_step(db, user, deal)?.at else panic("each move has a line"),
  }
}

// The proofs about lists go by this, since they can't rest on a call that may panic.
spec fn summary_in(db: State, user: User, tank_id: Text, winery_id: Text) -> Summary? {
  (tank, offer) = (try db.tanks.row(tank_id), try specs.offer_in(db, tank_id, winery_id))
  last_step = try specs.inside(db.steps.row((tank_id, winery_id, offer.step_count)))
  Summary {
    tank_id,
    winery_id,
    tank: tank.listing.name,
    winery: account.name_of(db, winery_id),
    asking: tank.listing.price,
    asking_floor: offer.asking_floor(),
    price: specs.counter_in(db, tank_id, winery_id) else offer.bid,
    side: if user.id == winery_id { :winery } else { :builder },
    standing: specs.standing_in(db, tank_id, winery_id),
    moved_at: last_step.at,
  }
}

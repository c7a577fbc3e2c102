// What a winery and the builder can do about an offer. deal.stet says when they may.
import calls { Seen }
import time
import server/backend { Tx, User }
import server/private_rows { Private }
import ../share/bargaining { Move, Note }
import ../share/measures { Euros }
import ./access
import ./deal { Deal }
import ./notices
import ./offers { Terms }
import ./rows { Offer, Step, Tank }
import ./specs
import ./state { State, daily_limit }

// This also replaces an earlier offer on the tank, and approves whatever has changed.
export mutation make_offer(
  user: User,
  edit db: State,
  edit tx: Tx,
  seen: Seen<Terms>,
  price: Euros,
  note: Note = "",
) {
  deal = begin(db, user, seen, :offer)
  if not deal.standing().is_open() and access.is_staff_now(tx, user.id) {
    fail calls.invalid("Staff can't make an offer.")
  }

  check_daily_limit(db, deal, tx.now)
  if deal.standing().is_open() and deal.counter() is some(asked) and price > asked {
    fail calls.invalid("That's more than the builder's counter.", field: "price")
  }

  approved = deal.current() else panic("an offer needs a cellar")
  (asking_seen, round) = (deal.tank.listing.price, deal.tank.round())
  offer = Offer { bid: price, approved, asking_seen, round }
  save(edit db, edit tx, deal, :offer, offer, note)
}

export mutation approve(
  user: User,
  edit db: State,
  edit tx: Tx,
  seen: Seen<Terms>,
  note: Note = "",
) {
  deal = begin(db, user, seen, :approve)
  check_daily_limit(db, deal, tx.now)
  approved = deal.current() else panic("an offer needs a cellar")
  asking_seen = deal.tank.listing.price
  save(edit db, edit tx, deal, :approve, Offer { ..open_offer(deal), approved, asking_seen }, note)
}

export mutation withdraw(
  user: User,
  edit db: State,
  edit tx: Tx,
  seen: Seen<Terms>,
  note: Note = "",
) {
  deal = begin(db, user, seen, :withdraw)
  save(edit db, edit tx, deal, :withdraw, Offer { ..open_offer(deal), status: :withdrawn }, note)
}

export mutation counter(
  user: User,
  edit db: State,
  edit tx: Tx,
  seen: Seen<Terms>,
  price: Euros,
  note: Note = "",
) {
  deal = begin(db, user, seen, :counter)
  offer = open_offer(deal)

  // The winery could accept at once, so a dropped digit would be a sale.
  if price < offer.bid {
    fail calls.invalid("That's less than they've offered.", field: "price")
  }

  countered = Offer { ..offer, counter: price, countered_on: deal.tank.size_revision }
  save(edit db, edit tx, deal, :counter, countered, note)
}

export mutation decline(
  user: User,
  edit db: State,
  edit tx: Tx,
  seen: Seen<Terms>,
  note: Note = "",
) {
  deal = begin(db, user, seen, :decline)
  save(edit db, edit tx, deal, :decline, Offer { ..open_offer(deal), status: :declined }, note)
}

// The builder accepts an offer, or the winery a counter. Either sells the tank.
export mutation accept(
  user: User,
  edit db: State,
  edit tx: Tx,
  seen: Seen<Terms>,
  note: Note = "",
) {
  deal = begin(db, user, seen, :accept)
  if tx.members.get(deal.winery_id)?.disabled == true {
    fail calls.invalid("This winery's account has been disabled. Enable it first, or decline.")
  }

  db.tanks.put(deal.tank_id, Tank { ..deal.tank, status: :sold_to(deal.winery_id) })
  save(edit db, edit tx, deal, :accept, Offer { ..open_offer(deal), status: :accepted }, note)
  notices.tell_bidders(edit db, edit tx, deal.tank_id, deal.tank.round(), :gone)
}

// The move is checked before the screen is, since "It's been sold" says more than "It's changed".
fn begin(db: State, user: User, seen: Seen<Terms>, move: Move) -> Deal {
  deal = access.deal(db, user, seen.value.tank.id, seen.value.winery_id)
  deal.check_allows(move)
  seen.check_unchanged(offers.terms_of(deal))

  // The proofs of `State.rules` need these steps, and those in `save`.
  prove identical(db.tanks.row(deal.tank_id), some(deal.tank))
  prove identical(specs.cellar_in(db, deal.winery_id), deal.cellar)
  prove identical(specs.offer_in(db, deal.tank_id, deal.winery_id), deal.saved_offer)
  prove move is :offer or specs.is_open(db, deal.tank_id, deal.winery_id)
  deal
}

fn check_daily_limit(db: State, deal: Deal, now: Moment) {
  if db.steps.count_by(it => it.daily, (deal.winery_id, time.date(now))) >= daily_limit {
    fail calls.invalid("You've reached today's limit on offers and approvals. Try again tomorrow.")
  }
}

fn open_offer(deal: Deal) -> Offer {
  deal.saved_offer?.without_lapsed_counter(deal.tank) else panic("this move needs an open offer")
}

fn save(edit db: State, edit tx: Tx, deal: Deal, move: Move, take offer: Offer, note: Note) {
  offer.step_count = (deal.saved_offer?.step_count else 0) + 1
  settled = if move is :approve { deal.sent_back_for() } else { none }
  changed = settled?.changed else :neither
  step = Step {
    at: tx.now,
    side: deal.side,
    move,
    price: offer.counter else offer.bid,
    note,
    changed,
  }

  spec moved = offer
  spec line = step
  db.steps.insert((deal.tank_id, deal.winery_id, offer.step_count), Private(deal.winery_id, step))
  db.offers.put((deal.tank_id, deal.winery_id), Private(deal.winery_id, offer))
  prove identical(specs.offer_in(db, deal.tank_id, deal.winery_id), some(moved))
  prove identical(
    specs.inside(db.steps.row((deal.tank_id, deal.winery_id, moved.step_count))),
    some(line),
  )
  notices.tell_of_move(edit db, edit tx, deal, move)
}

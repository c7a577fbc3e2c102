// `State.rules` would hold if every call were refused. So this proves that a call is accepted just
// when NOTES.md allows it, and saves what was sent. Nothing runs this code. The claims aren't on
// the mutations themselves, since the proofs of the rules have to look inside those.
import calls { Edit, Seen }
import time
import server/backend { Staff, Tx, User }
import ../share/bargaining { Move, Note }
import ../share/cellar { Cellar }
import ../share/listing { Listing }
import ../share/measures { Euros }
import ../share/roles { Role }
import ./cellars
import ./moves
import ./offers { Terms }
import ./rows { Tank, TankStatus }
import ./specs { cellar_in, inside, is_up_to_date, may_move, offer_in }
import ./state { State }
import ./tanks

// ## Moves

// Only an offer and a counter use the price.
pub data MoveCall { move: Move, seen: Seen<Terms>, price: Euros, note: Note }

pub fn MoveCall.send(self, user: User, edit db: State, edit tx: Tx) {
  spec terms = @seen.value
  claim succeeds
    == (may_move(old db, user, terms.tank.id, terms.winery_id, @move)
      and is_up_to_date(old db, terms)
      and has_fair_price(old db, self)
      and not (@move is :offer | :approve and made_on(old db, terms.winery_id, (old tx).now) >= 200)
      and not is_too_late(old db, old tx, terms)
      and not (@move is :accept and (old tx).members.get(terms.winery_id)?.disabled == true))
  claim if succeeds { was_made(old db, db, self) }
  claim if succeeds { does_nothing_else(old db, db, self) }

  match @move {
    :offer => moves.make_offer(user, edit db, edit tx, @seen, @price, note: @note)
    :approve => moves.approve(user, edit db, edit tx, @seen, note: @note)
    :withdraw => moves.withdraw(user, edit db, edit tx, @seen, note: @note)
    :counter => moves.counter(user, edit db, edit tx, @seen, @price, note: @note)
    :decline => moves.decline(user, edit db, edit tx, @seen, note: @note)
    :accept => moves.accept(user, edit db, edit tx, @seen, note: @note)
  }
}

pub fn a_sale_leaves_ended_offers(
  user: User,
  edit db: State,
  edit tx: Tx,
  seen: Seen<Terms>,
  note: Note,
) {
  claim if succeeds and specs.is_valid(old db) { specs.ended_offers_keep_prices(old db, db) }

  moves.accept(user, edit db, edit tx, seen, note: note)
}

spec fn has_fair_price(db: State, call: MoveCall) -> Bool {
  (tank_id, winery_id) = (call.seen.value.tank.id, call.seen.value.winery_id)
  offer = offer_in(db, tank_id, winery_id) else return true
  is_open = specs.is_open(db, tank_id, winery_id)
  match (call.move, is_open, specs.counter_in(db, tank_id, winery_id)) {
    (:offer, true, some(counter)) => call.price <= counter
    (:counter, _, _) => call.price >= offer.bid
    else => true
  }
}

// Whether the winery was made staff while a call to open an offer was on its way.
spec fn is_too_late(db: State, tx: Tx, terms: Terms) -> Bool {
  member = tx.members.get(terms.winery_id) else return false
  member.role >= Role.staff.rank() and not specs.is_open(db, terms.tank.id, terms.winery_id)
}

// How many offers and approvals the winery has made that day.
spec fn made_on(db: State, winery_id: Text, now: Moment) -> Int {
  db.steps.rows_with(it => it.daily, (winery_id, time.date(now))).size()
}

// Whether the offer has one more line of history, which has what was sent. By
// `rules.moves_are_recorded`, the offer has then changed as that line says.
spec fn was_made(before: State, after: State, call: MoveCall) -> Bool {
  (tank_id, winery_id) = (call.seen.value.tank.id, call.seen.value.winery_id)
  offer = offer_in(after, tank_id, winery_id) else return false
  step = inside(after.steps.row((tank_id, winery_id, offer.step_count))) else return false
  offer.step_count == (offer_in(before, tank_id, winery_id)?.step_count else 0) + 1
    and step.move == call.move
    and step.note == call.note
    and if call.move is :offer | :counter { step.price == call.price }
}

// The rules let staff change any tank or answer any offer, so they wouldn't stop a counter that
// also changed the asking price, or a decline that took the tank off the board.
spec fn does_nothing_else(before: State, after: State, call: MoveCall) -> Bool {
  (tank_id, winery_id) = (call.seen.value.tank.id, call.seen.value.winery_id)
  tank = before.tanks.row(tank_id) else return false
  status = if call.move is :accept { TankStatus.sold_to(winery_id) } else { tank.status }
  after.tanks.row(tank_id) == Tank { ..tank, status }
    and has_same_tanks_but(before, after, tank_id)
    and every id: Text { identical(after.cellars.row(id), before.cellars.row(id)) }
    and every key: (Text, Text) {
      key == (tank_id, winery_id) or identical(after.offers.row(key), before.offers.row(key))
    }
}

spec fn has_same_tanks_but(before: State, after: State, tank_id: Text) -> Bool {
  every id: Text { id == tank_id or after.tanks.row(id) == before.tanks.row(id) }
}

// ## Measurements

// `change.over` gives what was typed, or fails if the form was out of date.
pub fn a_cellar_is_saved_as_typed(
  user: User,
  edit db: State,
  change: Edit<Cellar?>,
) -> ProofOnly<Bool> fails nothing {
  claim result

  typed = change.over(cellars.mine(user, db)) catch _ { none }
  is_allowed = user.role < Role.staff.rank() and typed?.has_distinct_ids() == true
  _ = cellars.save(user, edit db, change) catch _ { return proof_only(not is_allowed) }
  proof_only(is_allowed and cellar_in(db, user.id)?.cellar == typed)
}

pub fn a_tank_is_listed_as_typed(
  staff: Staff,
  edit db: State,
  edit tx: Tx,
  listing: Listing,
) -> Bool fails nothing {
  claim result

  id = tanks.add(staff, edit db, edit tx, listing) catch _ { return false }
  tank = db.tanks.get(id)
  tank?.listing == listing and tank?.status == :listed
}

pub fn a_tank_is_saved_as_typed(
  staff: Staff,
  edit db: State,
  edit tx: Tx,
  id: Text,
  change: Edit<Listing>,
) -> ProofOnly<Bool> fails nothing {
  claim result

  tank = db.tanks.get(id) else return proof_only(true)
  typed: Listing? = change.over(tank.listing) catch _ { none }
  is_allowed = tank.status is :listed and typed is not none
  _ = tanks.update(staff, edit db, edit tx, id, change) catch _ {
    return proof_only(not is_allowed)
  }

  saved = db.tanks.get(id)
  proof_only(is_allowed and saved?.listing == typed and saved?.status == :listed)
}

// An offer's standing and price are worked out from its own row, its tank and its cellar. So those
// on other tanks stay as they were.
pub fn a_tank_is_saved_alone(
  staff: Staff,
  edit db: State,
  edit tx: Tx,
  id: Text,
  change: Edit<Listing>,
) {
  claim has_same_tanks_but(old db, db, id)
  claim identical(db.offers, (old db).offers) and identical(db.steps, (old db).steps)
  claim identical(db.cellars, (old db).cellars)
  claim if specs.is_valid(old db) { specs.ended_offers_keep_prices(old db, db) }

  _ = tanks.update(staff, edit db, edit tx, id, change)
}

pub fn a_tank_is_taken_off(staff: Staff, edit db: State, edit tx: Tx, seen: Seen<tanks.Tank>) {
  spec id = seen.value.id
  claim succeeds == (specs.shows_tank(old db, seen.value) and seen.value.availability is :for_sale)
  claim if succeeds {
    (old db).tanks.row(id) is some(tank)
      and db.tanks.row(id) == Tank { ..tank, status: :taken_off }
      and has_same_tanks_but(old db, db, id)
  }

  claim if specs.is_valid(old db) { specs.ended_offers_keep_prices(old db, db) }

  tanks.take_off(staff, edit db, edit tx, seen)
}

pub fn a_tank_is_put_back(staff: Staff, edit db: State, edit tx: Tx, seen: Seen<tanks.Tank>) {
  spec id = seen.value.id
  claim succeeds == (specs.shows_tank(old db, seen.value) and seen.value.availability is :taken_off)
  claim if succeeds {
    db.tanks.row(id) is some(tank) and tank.status is :listed and tank.listing == seen.value.listing
  }

  claim has_same_tanks_but(old db, db, id)
  claim identical(db.offers, (old db).offers) and identical(db.steps, (old db).steps)
  claim identical(db.cellars, (old db).cellars)
  claim if specs.is_valid(old db) { specs.ended_offers_keep_prices(old db, db) }

  tanks.put_back(staff, edit db, edit tx, seen)
}

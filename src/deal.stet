// Where things stand between one winery and the builder over one tank, and what either may do next.
import calls
import ../share/bargaining { Changed, Move, Reason, Side, Standing }
import ../share/fit
import ../share/measures { Euros }
import ./rows { Offer, Revisions, SavedCellar, Snapshot, Tank }

// `side` and `is_staff` are the caller's. A winery that's made staff stays on its side.
pub data Deal {
  tank_id: Text,
  winery_id: Text,
  side: Side,
  is_staff: Bool,
  tank: Tank,
  cellar: SavedCellar?,

  // The row doesn't say how things stand now. For that, use `standing`, `price` and `counter`.
  saved_offer: Offer?,
}

pub fn Deal.current(self) -> Snapshot? {
  saved = try @cellar
  revisions = Revisions {
    size: @tank.size_revision,
    cellar: saved.revision,
    wording: @tank.wording_revision,
  }

  Snapshot { size: @tank.listing.size, cellar: saved.cellar, revisions }
}

// The builder's counter, if one is in force.
pub fn Deal.counter(self) -> Euros? { @saved_offer?.counter_on(@tank) }

pub fn Deal.lapsed_counter(self) -> Euros? {
  if @counter() is none { @saved_offer?.counter } else { none }
}

// The price that stands, which is the only one that can be accepted.
pub fn Deal.price(self) -> Euros? {
  offer = try @saved_offer
  offer.counter_on(@tank) else offer.bid
}

// This is worked out each time and never saved. So an offer goes back to its winery as soon as a
// measurement or the wording changes or the asking price drops, with no code that could forget to
// send it.
pub fn Deal.sent_back_for(self) -> Reason? {
  offer = try @saved_offer
  if not offer.is_open_on(@tank) { return none }
  approved = offer.approved.revisions
  changed = Changed(
    measurements: @tank.size_revision != approved.size or @cellar?.revision != approved.cellar,
    wording: @tank.wording_revision != approved.wording,
  )

  is_undercut = offer.is_undercut_by(@tank.listing.price)
  if changed is :neither and not is_undercut { none } else { Reason { changed, is_undercut } }
}

pub fn Deal.standing(self) -> Standing {
  offer = @saved_offer else return :no_offer
  match offer.status {
    :accepted => :accepted
    :declined => :declined
    :withdrawn => :withdrawn
    :open if offer.was_taken_off_with(@tank) => :taken_off
    :open if @tank.status is :sold_to(_) => :sold_elsewhere
    :open if @sent_back_for() is not none => :sent_back
    :open => if @counter() is none { :with_builder } else { :countered }
  }
}

// Returns why the caller can't make this move, or none if they can. The page offers just the moves
// that this allows.
pub fn Deal.refusal(self, move: Move) -> Str? {
  if wrong_side(@side, move) is some(reason) { return reason }
  if @tank.status is :taken_off { return "This tank has been taken off the board." }
  if @tank.status is :sold_to(_) or @standing() is :accepted {
    return "This tank has already been sold."
  }

  if not @standing().is_open() {
    if move is not :offer { return "There's no open offer." }
    if @is_staff { return "Staff can't make an offer." }
  }

  if out_of_turn(@side, move, @standing()) is some(reason) { return reason }
  if move is :withdraw | :counter | :decline { return none }

  now = @current() else return "Enter your cellar's measurements first."
  if fit.goes_in(now.size, now.cellar) { none } else { "This tank won't go into the cellar." }
}

pub fn Deal.moves(self) -> List<Move> {
  claim every move: Move { result.has(move) == (@refusal(move) is none) }

  Move.all.filter(move => @refusal(move) is none)
}

pub fn Deal.check_allows(self, move: Move) {
  if wrong_side(@side, move) is some(reason) { fail calls.forbidden(reason) }
  if @refusal(move) is some(reason) { fail calls.invalid(reason) }
}

table wrong_side(side: Side, move: Move) -> Str? {
  :builder | :offer or :approve or :withdraw => "Only the winery can do that."
  :winery  | :counter or :decline            => "Only the builder can do that."
  _        | _                               => none
}

// The first row that matches wins.
table out_of_turn(side: Side, move: Move, standing: Standing) -> Str? {
  _        | :approve | :sent_back    => none
  _        | :approve | _             => "This offer isn't sent back, so there's nothing to approve."
  _        | :accept  | :sent_back    => "This offer has been sent back, and the winery has to approve first."
  :builder | :accept  | :countered    => "It's for the winery to answer your counter."
  :winery  | :accept  | :with_builder => "It's for the builder to answer your offer."
  _        | _        | _             => none
}

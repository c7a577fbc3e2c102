// Where things stand between one winery and the builder over one tank, and what either may do next.
import calls
import ../share/fit
import ./state { Measurements, Move, Offer, Revisions, SavedCellar, Side, Tank }

// This is worked out each time and never saved. So an offer goes back to its winery as soon as a
// measurement changes, with no code that could forget to send it.
pub type Standing = no_offer | with_builder | sent_back | withdrawn | taken_off

// `side` is the caller's.
pub data Deal {
  tank_id: Text,
  winery_id: Text,
  side: Side,
  tank: Tank,
  cellar: SavedCellar?,
  offer: Offer?,
}

pub fn Deal.current(self) -> Measurements? {
  saved = try @cellar
  revisions = Revisions { tank: @tank.revision, cellar: saved.revision }
  Measurements { size: @tank.listing.size, cellar: saved.cellar, revisions }
}

pub fn Deal.standing(self) -> Standing {
  offer = @offer else return :no_offer
  match (offer.status, @tank.status) {
    (:withdrawn, _) => :withdrawn
    (:open, :taken_off) => :taken_off
    (:open, :listed) if @current()?.revisions != offer.approved.revisions => :sent_back
    (:open, :listed) => :with_builder
  }
}

pub fn Deal.is_open(self) -> Bool { @standing() is :with_builder | :sent_back }

// Returns why the caller can't make this move, or none if they can. The page offers just the moves
// that this allows.
pub fn Deal.refusal(self, move: Move) -> Str? {
  if wrong_side(@side, move) is some(reason) { return reason }
  if @tank.status is :taken_off { return "This tank has been taken off the board." }
  if out_of_turn(move, @standing()) is some(reason) { return reason }
  if move is :withdraw { return none }

  now = @current() else return "Enter your cellar's measurements first."
  if fit.goes_in(now.size, now.cellar) { none } else { "This tank won't go into the cellar." }
}

pub fn Deal.check_allows(self, move: Move) {
  if wrong_side(@side, move) is some(reason) { fail calls.forbidden(reason) }
  if @refusal(move) is some(reason) { fail calls.invalid(reason) }
}

table wrong_side(side: Side, move: Move) -> Str? {
  :builder | :offer or :approve or :withdraw => "Only the winery can do that."
  _        | _                               => none
}

// The first row that matches wins.
table out_of_turn(move: Move, standing: Standing) -> Str? {
  :offer    | _                                     => none
  _         | :no_offer or :withdrawn or :taken_off => "There's no open offer."
  :withdraw | _                                     => none
  :approve  | :sent_back                            => none
  :approve  | _                                     => "No measurement has changed, so there's nothing to approve."
}

// Where things stand between one winery and the builder over one tank, and what either may do next.
import calls
import ../share/bargaining { Changed, Move, Reason, Side, Standing }
import ../share/fit
import ../share/measures { Euros }
import ./rows { Offer, Revisions, SavedCellar, Snapshot, Tank }

// `side` and `is_staff` are the caller's. A winery that's made staff stays on its side.
pub data Deal {
  tank_id: Text,
  winery_id: Text,
  side: Side,
  is_staff: Bool,
  tank: Tank,
  cellar: SavedCellar?,
  offer: Offer?,
}

pub fn Deal.current(self) -> Snapshot? {
  saved = try @cellar
  revisions = Revisions {
    size: @tank.size_revision,
    cellar: saved.revision,
    wording: @tank.wording_revision,
  }

  Snapshot { size: @tank.listing.size, cellar: saved.cellar, revisions }
}

// The offer that's shown, and that the next move starts from.
pub fn Deal.standing_offer(self) -> Offer? { @offer?.as_it_stands(@tank) }

pub fn Deal.lapsed_counter(self) -> Euros? {
  if @standing_offer()?.counter is none { @offer?.counter } else { none }
}

// This is worked out each time and never saved. So an offer goes back to its winery as soon as a
// measurement or the wording changes or the asking price drops, with no code that could forget to
// send it.
pub fn Deal.sent_back_for(self) -> Reason? {
  offer = try @offer
  if not offer.is_open_on(@tank) { return none }
  approved = offer.approved.revisions
  changed = Changed(
    measurements: @tank.size_revision != approved.size or @cellar?.revision != approved.cellar,
    wording: @tank.wording_revision != approved.wording,
  )

  is_undercut = offer.is_undercut_by(@tank.listing.price)
  if changed is :neither and not is_undercut { none } else { Reason { changed, is_undercut } }
}

pub fn Deal.standing(self) -> Standing {
  offer = @standing_offer() else return :no_offer
  match (offer.status, @tank.status) {
    (:accepted, _) => :accepted
    (:declined, _) => :declined
    (:withdrawn, _) => :withdrawn
    (:open, :sold_to(_)) => :sold_elsewhere
    (:taken_off, _) | (:open, :taken_off) => :taken_off
    (:open, :listed) if @sent_back_for() is not none => :sent_back
    (:open, :listed) => if offer.counter is none { :with_builder } else { :countered }
  }
}

// Returns why the caller can't make this move, or none if they can. The page offers just the moves
// that this allows.
pub fn Deal.refusal(self, move: Move) -> Str? {
  // `State.rules` would hold if every move were refused, so this says that a passing tank isn't.
  claim if move is :offer and @offer?.status != :accepted {
    (result is none)
      == (@side is :winery
        and (not @is_staff or @standing_offer()?.status == :open)
        and @tank.status is :listed
        and @cellar is some(saved)
        and fit.goes_in(@tank.listing.size, saved.cellar))
  }

  if wrong_side(@side, move) is some(reason) { return reason }
  if @tank.status is :taken_off { return "This tank has been taken off the board." }
  if @tank.status is :sold_to(_) or @standing() is :accepted {
    return "This tank has already been sold."
  }

  if not @standing().is_open() {
    if move is not :offer { return "There's no open offer." }
    if @is_staff { return "Staff can't make an offer." }
  }

  if out_of_turn(@side, move, @standing()) is some(reason) { return reason }
  if move is :withdraw | :counter | :decline { return none }

  now = @current() else return "Enter your cellar's measurements first."
  if fit.goes_in(now.size, now.cellar) { none } else { "This tank won't go into the cellar." }
}

pub fn Deal.moves(self) -> List<Move> {
  claim every move: Move { result.has(move) == (@refusal(move) is none) }

  Move.all.filter(move => @refusal(move) is none)
}

pub fn Deal.check_allows(self, move: Move) {
  if wrong_side(@side, move) is some(reason) { fail calls.forbidden(reason) }
  if @refusal(move) is some(reason) { fail calls.invalid(reason) }
}

table wrong_side(side: Side, move: Move) -> Str? {
  :builder | :offer or :approve or :withdraw => "Only the winery can do that."
  :winery  | :counter or :decline            => "Only the builder can do that."
  _        | _                               => none
}

// The first row that matches wins.
table out_of_turn(side: Side, move: Move, standing: Standing) -> Str? {
  _        | :approve | :sent_back    => none
  _        | :approve | _             => "This offer isn't sent back, so there's nothing to approve."
  _        | :accept  | :sent_back    => "This offer has been sent back, and the winery has to approve first."
  :builder | :accept  | :countered    => "It's for the winery to answer your counter."
  :winery  | :accept  | :with_builder => "It's for the builder to answer your offer."
  _        | _        | _             => none
}

// The rows that the server saves. Run `stet accept` after changing one.
import server/store
import ../share/bargaining { Changed, Move, Note, Side }
import ../share/cellar { Cellar }
import ../share/listing { Listing }
import ../share/measures { Euros, TankSize }
import ./news { News }

part offer_on_tank

// A form shows the message that follows each `where`.
pub type UserName = Text
  where not it.is_blank() and it.char_count() <= 100, "Enter a name of up to 100 characters."

pub type TankStatus = listed | sold_to(winery_id: Text) | taken_off

pub data Tank {
  listing: Listing,
  size_revision: Int = 1,  // This goes up just when its capacity, height or diameter changes.
  status: TankStatus = :listed,

  // The size revision with which each earlier round ended.
  size_revision_by_round: List<Int> = [],
  wording_revision: Int = 1,  // This goes up just when its name or description changes.
}

pub Tank is store.Row {
  size_revision as "revision"
  size_revision_by_round as "left_with"
  wording_revision as "wording"
}

// A round is one stay on the board. The first is 0, and putting a tank back starts the next.
pub fn Tank.round(self) -> Size { @size_revision_by_round.size }

// The size revision with which a round ended, or else the present one.
fn Tank.last_size_revision_in(self, round: Size) -> Int {
  @size_revision_by_round.get(round) else @size_revision
}

// `revision` goes up just when a measurement changes.
pub data SavedCellar { cellar: Cellar, revision: Int }

// A tank's two revisions, and a cellar's. Older tanks and offers both read as wording 1, so those
// offers count as made on the wording that the tank had at the upgrade.
pub data Revisions { size: Int, cellar: Int, wording: Int = 1 }

pub Revisions is store.Row { size as "tank" }

// A tank and a cellar as they were at one time. Of the tank's wording, only the revision is kept.
pub data Snapshot { size: TankSize, cellar: Cellar, revisions: Revisions }

pub type OfferStatus = open | accepted | declined | withdrawn

// Older builds declared this case, but never saved it.
pub OfferStatus is store.Row { removed = ["taken_off"] }

// `bid` is the winery's price, and `counter` is the builder's answer to it. `approved` is what the
// winery last agreed to, and `step_count` is the length of its history. The row doesn't change when
// its counter lapses or its tank is taken off, so read it through offer_on_tank.stet.
pub data Offer {
  bid: Euros,
  counter: Euros? = none,
  approved: Snapshot,
  status: OfferStatus = :open,
  step_count: Int = 0,

  // The tank's size revision when the counter was named. Older rows have a counter without it.
  countered_on: Int? = none,

  // The asking price when the winery last offered or approved. Older rows don't have it.
  asking_seen: Euros? = none,

  // The tank's round when the winery last offered. The offer ends with that round.
  round: Size = 0,
}

pub Offer is store.Row { step_count as "revision" }

// One line of an offer's history. `price` is the one that stood after it. `changed` is what an
// approval was for, and is `neither` for any other move.
pub data Step {
  at: Moment,
  side: Side,
  move: Move,
  price: Euros,
  note: Note,
  changed: Changed = :neither,
}

// The news of one tank that one winery has yet to be emailed.
pub data Outbox {
  waiting: List<News> = [],  // The oldest comes first.
  count: Int = 0,            // How much has ever been added.

  // If an older build queued the latest news, this is when. Only older_mail.stet uses it.
  from_older_build: Moment? = none,
}

// ## Steps that older builds saved

// `is_for_price` marks an approval with no new measurement.
data StepV1 {
  at: Moment,
  side: Side,
  move: Move,
  price: Euros,
  note: Note,
  is_for_price: Bool = false,
  has_new_wording: Bool = false,
}

pub StepV1 is store.Row

pub Step is store.Row {
  version = 2

  fn upgrade(take old: StepV1) -> Step {
    StepV1 { at, side, move, price, note, is_for_price, has_new_wording } = take old
    changed = Changed(measurements: move is :approve and not is_for_price, wording: has_new_wording)
    Step { at, side, move, price, note, changed }
  }
}

// The terms in which both the server and the page speak of an offer.

pub type Side = winery | builder
pub type Move = offer | approve | withdraw | counter | decline | accept
pub type Note = Text where it.char_count() <= 500, "Keep the note to 500 characters."

pub type Standing =
  | no_offer
  | with_builder
  | countered
  | sent_back
  | accepted
  | declined
  | withdrawn
  | sold_elsewhere
  | taken_off

// What an edit changes, what a winery has yet to approve, or what it approved. A tank's wording is
// its name and its description.
pub table Changed | has_measurements: Bool | has_wording: Bool {
  neither         | false                  | false
  measurements    | true                   | false
  wording         | false                  | true
  both            | true                   | true
}

pub fn Changed.new(measurements: Bool = false, wording: Bool = false) -> Changed {
  match (measurements, wording) {
    (false, false) => :neither
    (true, false) => :measurements
    (false, true) => :wording
    (true, true) => :both
  }
}

// Why an offer is sent back. It's undercut if the asking price has dropped below it.
pub data Reason { changed: Changed, is_undercut: Bool }

// The side that has to move next, or none if there's no open offer.
pub table Standing.turn(self) -> Side? {
  :with_builder            => :builder
  :countered or :sent_back => :winery
  else                     => none
}

pub fn Standing.is_open(self) -> Bool { @turn() is not none }

// What has become of a saved offer, given its tank. Only a move changes an offer's row, so the row
// alone doesn't say whether its tank has left the board, changed size or dropped in price.
part of rows

// ## Rounds

pub fn Offer.is_open_on(self, tank: Tank) -> Bool {
  @status is :open and tank.status is :listed and @round == tank.round()
}

// Whether it ended when its tank was taken off, even if that's back now.
pub fn Offer.was_taken_off_with(self, tank: Tank) -> Bool {
  @status is :open and (tank.status is :taken_off or @round != tank.round())
}

// ## Counters

// The counter, unless it has lapsed.
pub fn Offer.counter_on(self, tank: Tank) -> Euros? {
  if @has_lapsed_on(tank) { none } else { @counter }
}

// A move starts from this, so that it can't bring back a counter.
pub fn Offer.without_lapsed_counter(self, tank: Tank) -> Offer {
  if @has_lapsed_on(tank) { Offer { ..self, counter: none, countered_on: none } } else { self }
}

// A counter lapses if the tank changes size after it's named, and before its offer ends.
fn Offer.has_lapsed_on(self, tank: Tank) -> Bool {
  if @status is not :open { return false }
  named_on = @countered_on else return @has_older_counter_lapsed_on(tank)
  named_on < tank.last_size_revision_in(@round)
}

// Older builds didn't save what a counter was named on, so this goes by the last approval. Once the
// tank has left the board, the offer may have ended with that counter standing, so it's kept.
fn Offer.has_older_counter_lapsed_on(self, tank: Tank) -> Bool {
  @is_open_on(tank) and @approved.revisions.size < tank.size_revision
}

// ## The asking price

// The lowest asking price that doesn't send the offer back.
pub fn Offer.asking_floor(self) -> Euros { min(@bid, @asking_seen else @bid) }

pub fn Offer.is_undercut_by(self, asking: Euros) -> Bool { asking < @asking_floor() }

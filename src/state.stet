// What the server saves, and the rules that it follows. Rows are held in memory, and each change is
// synced to a log on disk before the reply is sent.
import time
import server/members
import server/private_rows { Private }
import server/saved_state
import server/store
import ../share/bargaining { Move, Note, Side }
import ../share/cellar { Cellar }
import ../share/listing { Listing }
import ../share/measures { Euros, TankSize }
import ./notices { News }
import ./roles { Role }
import ./rules
import ./specs

// A form shows the message that follows each `where`.
pub type UserName = Text
  where not it.is_blank() and it.char_count() <= 100, "Enter a name of up to 100 characters."

pub type TankStatus = listed | sold_to(winery_id: Text) | taken_off

// `revision` goes up just when the tank's size changes, and `wording` just when its name or its
// description does.
pub data Tank {
  listing: Listing,
  revision: Int = 1,
  status: TankStatus = :listed,

  // For each time that it has been put back, the revision with which it had left the board.
  left_with: List<Int> = [],
  wording: Int = 1,
}

// A round is one stay on the board. The first is 0, and putting a tank back starts the next.
pub fn Tank.round(self) -> Size { @left_with.size }

// `revision` goes up just when a measurement changes.
pub data SavedCellar { cellar: Cellar, revision: Int }

// Older tanks and offers both read as wording 1, so those offers count as made on the wording that
// the tank had at the upgrade.
pub data Revisions { tank: Int, cellar: Int, wording: Int = 1 }

// A tank and a cellar, as they were measured at one time. `revisions` also has the tank's wording.
pub data Measurements { size: TankSize, cellar: Cellar, revisions: Revisions }

// `taken_off` is never saved. Only `Offer.as_it_stands` gives it.
pub type OfferStatus = open | accepted | declined | withdrawn | taken_off

// `bid` is the winery's price, and `counter` is the builder's answer to it. `approved` is what the
// winery last agreed to, and `revision` counts the steps so far. The row doesn't change when its
// counter lapses or its tank is taken off, so read it through `as_it_stands`.
pub data Offer {
  bid: Euros,
  counter: Euros? = none,
  approved: Measurements,
  status: OfferStatus = :open,
  revision: Int = 0,

  // The tank's revision when the counter was named. Older rows have a counter without it.
  countered_on: Int? = none,

  // The asking price when the winery last offered or approved. Older rows don't have it.
  asking_seen: Euros? = none,

  // The tank's round when the winery last offered. The offer ends with that round.
  round: Size = 0,
}

pub fn Offer.is_open_on(self, tank: Tank) -> Bool {
  @status is :open and tank.status is :listed and @round == tank.round()
}

// Ends an offer whose tank was taken off, even if that's back now. Leaves out a counter that was
// named before the tank last changed size in the offer's round.
pub fn Offer.as_it_stands(self, tank: Tank) -> Offer {
  if @status is not :open { return self }

  has_lapsed = match @countered_on {
    some(revision) => revision < (tank.left_with.get(@round) else tank.revision)
    // If its tank has left the board, an older offer may have ended with its counter standing.
    none => @is_open_on(tank) and @approved.revisions.tank < tank.revision
  }

  is_round_over = tank.status is :taken_off or @round != tank.round()
  Offer {
    ..self,
    status: if is_round_over { :taken_off } else { :open },
    counter: if has_lapsed { none } else { @counter },
    countered_on: if has_lapsed { none } else { @countered_on },
  }
}

// The lowest asking price that doesn't send the offer back.
pub fn Offer.asking_floor(self) -> Euros { min(@bid, @asking_seen else @bid) }

pub fn Offer.is_undercut_by(self, asking: Euros) -> Bool { asking < @asking_floor() }

// The price that was named last, which is the only one that can be accepted.
pub fn Offer.price(self) -> Euros { @counter else @bid }

// The key is the tank and the winery, so a winery has only one offer on each tank.
pub data OfferIndexes {
  winery: store.Index<Text>,
  open_in_round: store.Index<(Text, Int)>,  // by tank and round
}

pub OfferIndexes is store.Indexes<(Text, Text), Private<Offer>> {
  fn add_keys(edit self, key: (Text, Text), row: Private<Offer>) {
    (tank_id, winery_id) = key
    @winery.add(winery_id)
    offer = row.read_for_index(@open_in_round)
    if offer.status is :open { @open_in_round.add((tank_id, offer.round)) }
  }
}

// One line of an offer's history. `price` is the one that stood after it. The last two say what an
// approval was for, and are false for any other move.
pub data Step {
  at: Moment,
  side: Side,
  move: Move,
  price: Euros,
  note: Note,
  has_same_measurements: Bool = false,
  has_new_wording: Bool = false,
}

pub Step is store.Row { has_same_measurements as "is_for_price" }

// A winery's offers and approvals, by the winery and the day in UTC. Each of its other moves needs
// one of these first.
pub data StepIndexes { daily: store.Index<(Text, time.Date)> }

pub StepIndexes is store.Indexes<(Text, Text, Int), Private<Step>> {
  fn add_keys(edit self, key: (Text, Text, Int), row: Private<Step>) {
    (_, winery_id, _) = key
    step = row.read_for_index(@daily)
    if step.move is :offer | :approve { @daily.add((winery_id, time.date(step.at))) }
  }
}

// Anyone can join, and each offer or approval is kept for good and may email all of the staff.
pub const daily_limit = 200

// The news of one tank that one winery has yet to be emailed, with the oldest first. `count` is how
// much has ever been added. If an older build queued the latest, `from_older_build` is when.
pub data Outbox { waiting: List<News> = [], count: Int = 0, from_older_build: Moment? = none }

// Each private row is owned by its winery.
pub type State {
  // By user id. A winery's account goes by the winery's name.
  pub names: store.Table<Text, UserName> = store.Table(),
  pub tanks: store.Table<Text, Tank> = store.Table(),                    // by id
  pub cellars: store.Table<Text, Private<SavedCellar>> = store.Table(),  // by winery
  pub offers: store.Table<(Text, Text), Private<Offer>, store.InMemory, OfferIndexes> =
    store.Table(),

  // By tank, winery and the offer's revision.
  pub steps: store.Table<(Text, Text, Int), Private<Step>, store.InMemory, StepIndexes> =
    store.Table(),
  pub outboxes: store.Table<(Text, Text), Outbox> = store.Table(),  // by tank and winery
}

pub State is store.Tables

pub const database = saved_state.Database<State>.new()

// Users sign in with an email address that they've shown is theirs. Their session is in a cookie.
pub const store_options: saved_state.Options = saved_state.Options {
  members: members.Options {
    token_transport: :cookie,
    names: :confirmed_emails,
    // So that an admin who leaves can be removed by another. Any admin can then demote or disable
    // the rest.
    top_role: Role.admin.rank(),
  },
}

pub State is saved_state.Stored {
  keeps_members = true
  keeps_jobs = true
  staff_role = Role.staff.rank()  // The lowest rank for an export that takes `Staff`.

  // This runs after every change, whichever mutation, job or sign-up made it. If a rule is broken,
  // nothing is saved. `stet prove` also shows that no mutation can break a rule that's kept.
  fn rules(before: State, after: State, edit tx: saved_state.Tx) {
    // A new table won't compile until it's listed here, as a reminder to give it a rule.
    State { names: _, tanks: _, cellars: _, offers: _, steps: _, outboxes: _ } = after

    tx.guard_rule("only staff can set someone else's name", rules.names_are_own(before, after, tx))

    staff_keep_tanks = tx.keeps_rule(
      "only staff can list or change a tank",
      rules.staff_keep_tanks(before, after, tx),
    )
    proved require staff_keep_tanks

    tanks_stay_as_they_left = tx.keeps_rule(
      "a tank that has left the board never changes, unless it was taken off and is put back",
      rules.tanks_stay_as_they_left(before, after),
    )
    proved require tanks_stay_as_they_left

    rounds_are_counted = tx.keeps_rule(
      "a tank starts a new round just when it's put back",
      rules.rounds_are_counted(before, after),
    )
    proved require rounds_are_counted

    tanks_are_revised = tx.keeps_rule(
      "a tank's revision goes up just when its size changes",
      rules.tanks_are_revised(before, after),
    )
    proved require tanks_are_revised

    wordings_are_counted = tx.keeps_rule(
      "a tank's wording goes up just when its name or description changes",
      rules.wordings_are_counted(before, after),
    )
    proved require wordings_are_counted

    cellars_are_own =
      tx.keeps_rule("only a winery can change its cellar", rules.cellars_are_own(before, after, tx))
    proved require cellars_are_own

    cellars_are_revised = tx.keeps_rule(
      "a cellar's revision goes up just when a measurement changes",
      rules.cellars_are_revised(before, after),
    )
    proved require cellars_are_revised

    places_are_distinct = tx.keeps_rule(
      "each of a cellar's doorways and corners has its own id",
      rules.places_are_distinct(before, after),
    )
    proved require places_are_distinct

    wineries_make_offers = tx.keeps_rule(
      "only a winery can make, approve or withdraw its offer",
      rules.wineries_make_offers(before, after, tx),
    )
    proved require wineries_make_offers

    staff_are_not_buyers = tx.keeps_rule(
      "staff don't open an offer or keep a cellar",
      rules.staff_are_not_buyers(before, after, tx),
    )
    proved require staff_are_not_buyers

    offered_tanks_go_in = tx.keeps_rule(
      "a winery only offers on a tank that's for sale and goes in",
      rules.offered_tanks_go_in(before, after),
    )
    proved require offered_tanks_go_in

    builder_answers = tx.keeps_rule(
      "only the builder can counter or decline",
      rules.builder_answers(before, after, tx),
    )
    proved require builder_answers

    counters_cover_bids = tx.keeps_rule(
      "a counter isn't below the winery's offer",
      rules.counters_cover_bids(before, after),
    )
    proved require counters_cover_bids

    bids_stay_under_counters = tx.keeps_rule(
      "a winery's next offer isn't above the counter",
      rules.bids_stay_under_counters(before, after),
    )
    proved require bids_stay_under_counters

    sales_are_agreed = tx.keeps_rule(
      "a price is only accepted by the side that didn't name it",
      rules.sales_are_agreed(before, after, tx),
    )
    proved require sales_are_agreed

    sales_are_approved = tx.keeps_rule(
      "a tank is only sold on measurements that pass, and as the winery approved it",
      rules.sales_are_approved(before, after),
    )
    proved require sales_are_approved

    nobody_overpays = tx.keeps_rule(
      "a tank is only sold above its asking price to a winery that saw one as low",
      rules.nobody_overpays(before, after, tx),
    )
    proved require nobody_overpays

    tanks_sell_once = tx.keeps_rule("each tank is sold once", rules.tanks_sell_once(before, after))
    proved require tanks_sell_once

    history_is_fixed =
      tx.keeps_rule("an offer's history is never rewritten", rules.history_is_fixed(before, after))
    proved require history_is_fixed

    moves_are_recorded = tx.keeps_rule(
      "each move adds a true line to its offer's history",
      rules.moves_are_recorded(before, after, tx),
    )
    proved require moves_are_recorded

    lines_are_moves =
      tx.keeps_rule("only a move adds a line to a history", rules.lines_are_moves(before, after))
    proved require lines_are_moves

    moves_are_limited = tx.keeps_rule(
      "a winery's offers and approvals stay within the daily limit",
      rules.moves_are_limited(before, after),
    )
    proved require moves_are_limited

    // These are about every offer, even those whose rows didn't change, so they're only proved.
    if not tx.skips_proof {
      proved require if specs.is_valid(before) { specs.is_valid(after) }
      proved require if specs.is_valid(before) { specs.sends_back_just_when_due(before, after) }

      proved require if specs.is_valid(before) { specs.sells_only_what_was_approved(before, after) }
      proved require if specs.is_valid(before) { specs.sells_only_as_listed(before, after) }
      proved require if specs.is_valid(before) { specs.counters_last_until_resized(before, after) }
      proved require if specs.is_valid(before) { specs.sells_at_no_old_counter(before, after) }

      proved require if specs.is_valid(before) { specs.ended_offers_stay_ended(before, after) }
      proved require if specs.is_valid(before) {
        specs.holds_nobody_to_an_ended_offer(before, after)
      }
    }
  }

  // A start tests these too, on rows that another build saved.
  fn invariants(before: State, after: State, edit checks: saved_state.Checks) {
    are_real = rules.approvals_are_real(before, after)
    checks.guard_rule("an approval is of real measurements", are_real)

    // This step is for a start, where `before` is empty.
    prove if are_real and before.offers.size() == 0 { specs.is_valid(after) }
    proved require if specs.is_valid(before) and checks.have_passed() { specs.is_valid(after) }
  }
}

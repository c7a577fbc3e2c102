// The server's tables, and the check that each change to them has to pass. Rows are held in memory,
// and each change is synced to a log on disk before the reply is sent.
import server/members
import server/private_rows { Private }
import server/saved_state
import server/store
import ./indexes { OfferIndexes, StepIndexes }
import ./roles { Role }
import ./rows { Offer, Outbox, SavedCellar, Step, Tank, UserName }
import ./rules
import ./specs

// Anyone can join, and each offer or approval is kept for good and may email all of the staff.
pub const daily_limit = 200

// Each private row is owned by its winery.
pub type State {
  // By user id. A winery's account goes by the winery's name.
  pub names: store.Table<Text, UserName> = store.Table(),
  pub tanks: store.Table<Text, Tank> = store.Table(),                    // by id
  pub cellars: store.Table<Text, Private<SavedCellar>> = store.Table(),  // by winery
  pub offers: store.Table<(Text, Text), Private<Offer>, store.InMemory, OfferIndexes> =
    store.Table(),

  // By tank, winery and the step's number, which starts at 1.
  pub steps: store.Table<(Text, Text, Int), Private<Step>, store.InMemory, StepIndexes> =
    store.Table(),
  pub outboxes: store.Table<(Text, Text), Outbox> = store.Table(),  // by tank and winery
}

pub State is store.Tables

pub const database = saved_state.Database<State>.new()

// Users sign in with an email address that they've shown is theirs. Their session is in a cookie.
pub const store_options: saved_state.Options = saved_state.Options {
  members: members.Options {
    token_transport: :cookie,
    names: :confirmed_emails,
    // So that an admin who leaves can be removed by another. Any admin can then demote or disable
    // the rest.
    top_role: Role.admin.rank(),
  },
}

pub State is saved_state.Stored {
  keeps_members = true
  keeps_jobs = true
  staff_role = Role.staff.rank()  // The lowest rank for an export that takes `Staff`.

  // This runs after every change, whichever mutation, job or sign-up made it. If a rule is broken,
  // nothing is saved. `stet prove` also shows that no mutation can break a rule that's kept.
  fn rules(before: State, after: State, edit tx: saved_state.Tx) {
    // A new table won't compile until it's listed here, as a reminder to give it a rule.
    State { names: _, tanks: _, cellars: _, offers: _, steps: _, outboxes: _ } = after

    tx.guard_rule("only staff can set someone else's name", rules.names_are_own(before, after, tx))

    staff_keep_tanks = tx.keeps_rule(
      "only staff can list or change a tank",
      rules.staff_keep_tanks(before, after, tx),
    )
    proved require staff_keep_tanks

    tanks_stay_as_they_left = tx.keeps_rule(
      "a tank that has left the board never changes, unless it was taken off and is put back",
      rules.tanks_stay_as_they_left(before, after),
    )
    proved require tanks_stay_as_they_left

    rounds_are_counted = tx.keeps_rule(
      "a tank starts a new round just when it's put back",
      rules.rounds_are_counted(before, after),
    )
    proved require rounds_are_counted

    tanks_are_revised = tx.keeps_rule(
      "a tank's revision goes up just when its size changes",
      rules.tanks_are_revised(before, after),
    )
    proved require tanks_are_revised

    wordings_are_counted = tx.keeps_rule(
      "a tank's wording goes up just when its name or description changes",
      rules.wordings_are_counted(before, after),
    )
    proved require wordings_are_counted

    cellars_are_own =
      tx.keeps_rule("only a winery can change its cellar", rules.cellars_are_own(before, after, tx))
    proved require cellars_are_own

    cellars_are_revised = tx.keeps_rule(
      "a cellar's revision goes up just when a measurement changes",
      rules.cellars_are_revised(before, after),
    )
    proved require cellars_are_revised

    places_are_distinct = tx.keeps_rule(
      "each of a cellar's doorways and corners has its own id",
      rules.places_are_distinct(before, after),
    )
    proved require places_are_distinct

    wineries_make_offers = tx.keeps_rule(
      "only a winery can make, approve or withdraw its offer",
      rules.wineries_make_offers(before, after, tx),
    )
    proved require wineries_make_offers

    staff_are_not_buyers = tx.keeps_rule(
      "staff don't open an offer or keep a cellar",
      rules.staff_are_not_buyers(before, after, tx),
    )
    proved require staff_are_not_buyers

    offered_tanks_go_in = tx.keeps_rule(
      "a winery only offers on a tank that's for sale and goes in",
      rules.offered_tanks_go_in(before, after),
    )
    proved require offered_tanks_go_in

    builder_answers = tx.keeps_rule(
      "only the builder can counter or decline",
      rules.builder_answers(before, after, tx),
    )
    proved require builder_answers

    counters_cover_bids = tx.keeps_rule(
      "a counter isn't below the winery's offer",
      rules.counters_cover_bids(before, after),
    )
    proved require counters_cover_bids

    bids_stay_under_counters = tx.keeps_rule(
      "a winery's next offer isn't above the counter",
      rules.bids_stay_under_counters(before, after),
    )
    proved require bids_stay_under_counters

    sales_are_agreed = tx.keeps_rule(
      "a price is only accepted by the side that didn't name it",
      rules.sales_are_agreed(before, after, tx),
    )
    proved require sales_are_agreed

    sales_are_approved = tx.keeps_rule(
      "a tank is only sold on measurements that pass, and as the winery approved it",
      rules.sales_are_approved(before, after),
    )
    proved require sales_are_approved

    nobody_overpays = tx.keeps_rule(
      "a tank is only sold above its asking price to a winery that saw one as low",
      rules.nobody_overpays(before, after, tx),
    )
    proved require nobody_overpays

    tanks_sell_once = tx.keeps_rule("each tank is sold once", rules.tanks_sell_once(before, after))
    proved require tanks_sell_once

    history_is_fixed =
      tx.keeps_rule("an offer's history is never rewritten", rules.history_is_fixed(before, after))
    proved require history_is_fixed

    moves_are_recorded = tx.keeps_rule(
      "each move adds a true line to its offer's history",
      rules.moves_are_recorded(before, after, tx),
    )
    proved require moves_are_recorded

    lines_are_moves =
      tx.keeps_rule("only a move adds a line to a history", rules.lines_are_moves(before, after))
    proved require lines_are_moves

    moves_are_limited = tx.keeps_rule(
      "a winery's offers and approvals stay within the daily limit",
      rules.moves_are_limited(before, after),
    )
    proved require moves_are_limited

    // These are about every offer, even those whose rows didn't change, so they're only proved.
    if not tx.skips_proof {
      proved require if specs.is_valid(before) { specs.is_valid(after) }
      proved require if specs.is_valid(before) { specs.sends_back_just_when_due(before, after) }

      proved require if specs.is_valid(before) { specs.sells_only_what_was_approved(before, after) }
      proved require if specs.is_valid(before) { specs.sells_only_as_listed(before, after) }
      proved require if specs.is_valid(before) { specs.counters_last_until_resized(before, after) }
      proved require if specs.is_valid(before) { specs.sells_at_no_old_counter(before, after) }

      proved require if specs.is_valid(before) { specs.ended_offers_stay_ended(before, after) }
      proved require if specs.is_valid(before) {
        specs.holds_nobody_to_an_ended_offer(before, after)
      }
    }
  }

  // A start tests these too, on rows that another build saved.
  fn invariants(before: State, after: State, edit checks: saved_state.Checks) {
    are_real = rules.approvals_are_real(before, after)
    checks.guard_rule("an approval is of real measurements", are_real)

    // This step is for a start, where `before` is empty.
    prove if are_real and before.offers.size() == 0 { specs.is_valid(after) }
    proved require if specs.is_valid(before) and checks.have_passed() { specs.is_valid(after) }
  }
}

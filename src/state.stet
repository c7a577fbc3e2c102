// The server's tables, and the check that each change to them has to pass. Rows are held in memory,
// and each change is synced to a log on disk before the reply is sent.
import server/members
import server/private_rows { Private }
import server/saved_state
import server/store
import ../share/roles { Role }
import ./indexes { OfferIndexes, StepIndexes }
import ./rows { Offer, Outbox, SavedCellar, Step, Tank, UserName }
import ./rulebook
import ./rules
import ./specs

// Anyone can join, and each offer or approval is kept for good and may email all of the staff.
pub const daily_limit = 200

// Each private row is owned by its winery.
pub type State {
  // By user id. A winery's account goes by the winery's name.
  pub names: store.Table<Text, UserName> = store.Table(),
  pub tanks: store.Table<Text, Tank> = store.Table(),                    // by id
  pub cellars: store.Table<Text, Private<SavedCellar>> = store.Table(),  // by winery
  pub offers: store.Table<(Text, Text), Private<Offer>, store.InMemory, OfferIndexes> =
    store.Table(),

  // By tank, winery and the step's number, which starts at 1.
  pub steps: store.Table<(Text, Text, Int), Private<Step>, store.InMemory, StepIndexes> =
    store.Table(),
  pub outboxes: store.Table<(Text, Text), Outbox> = store.Table(),  // by tank and winery
}

pub State is store.Tables

pub const database = saved_state.Database<State>.new()

// Users sign in with an email address that they've shown is theirs. Their session is in a cookie.
pub const store_options: saved_state.Options = saved_state.Options {
  members: members.Options {
    token_transport: :cookie,
    names: :confirmed_emails,
    // So that an admin who leaves can be removed by another. Any admin can then demote or disable
    // the rest.
    top_role: Role.admin.rank(),
  },
}

pub State is saved_state.Stored {
  keeps_members = true
  keeps_jobs = true
  staff_role = Role.staff.rank()  // The lowest rank for an export that takes `Staff`.

  // This runs after every change, whichever mutation, job or sign-up made it. If a rule is broken,
  // nothing is saved. `stet prove` also shows that no mutation can break a rule that's kept.
  fn rules(before: State, after: State, edit tx: saved_state.Tx) {
    // A new table won't compile until it's listed here, as a reminder to give it a rule.
    State { names: _, tanks: _, cellars: _, offers: _, steps: _, outboxes: _ } = after

    tx.guard_rule("only staff can set someone else's name", rules.names_are_own(before, after, tx))
    rulebook.keep_for_tanks(before, after, edit tx)
    rulebook.keep_for_cellars(before, after, edit tx)
    rulebook.keep_for_offers(before, after, edit tx)
    rulebook.keep_for_sales(before, after, edit tx)
    rulebook.keep_for_histories(before, after, edit tx)

    // These are about every offer, even those whose rows didn't change, so they're only proved.
    if not tx.skips_proof {
      proved require if specs.is_valid(before) { specs.is_valid(after) }
      proved require if specs.is_valid(before) { specs.sends_back_just_when_due(before, after) }

      proved require if specs.is_valid(before) { specs.sells_only_what_was_approved(before, after) }
      proved require if specs.is_valid(before) { specs.sells_only_as_listed(before, after) }
      proved require if specs.is_valid(before) { specs.counters_last_until_resized(before, after) }
      proved require if specs.is_valid(before) { specs.sells_at_no_old_counter(before, after) }

      proved require if specs.is_valid(before) { specs.ended_offers_stay_ended(before, after) }
      proved require if specs.is_valid(before) {
        specs.holds_nobody_to_an_ended_offer(before, after)
      }
    }
  }

  // A start tests these too, on rows that another build saved.
  fn invariants(before: State, after: State, edit checks: saved_state.Checks) {
    are_real = rules.approvals_are_real(before, after)
    checks.guard_rule("an approval is of real measurements", are_real)

    // This step is for a start, where `before` is empty.
    prove if are_real and before.offers.size() == 0 { specs.is_valid(after) }
    proved require if specs.is_valid(before) and checks.have_passed() { specs.is_valid(after) }
  }
}

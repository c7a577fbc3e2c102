// The rules that `State.rules` keeps, by name and by what they're about. rules.stet has the test
// behind each. If a change breaks several, the first here is the one that's logged.
import server/saved_state { Tx }
import ./rules
import ./state { State }

pub fn keep_for_tanks(before: State, after: State, edit tx: Tx) {
  staff_keep_tanks =
    tx.keeps_rule("only staff can list or change a tank", rules.staff_keep_tanks(before, after, tx))
  proved require staff_keep_tanks

  tanks_stay_as_they_left = tx.keeps_rule(
    "a tank that has left the board never changes, unless it was taken off and is put back",
    rules.tanks_stay_as_they_left(before, after),
  )
  proved require tanks_stay_as_they_left

  rounds_are_counted = tx.keeps_rule(
    "a tank starts a new round just when it's put back",
    rules.rounds_are_counted(before, after),
  )
  proved require rounds_are_counted

  tanks_are_revised = tx.keeps_rule(
    "a tank's revision goes up just when its size changes",
    rules.tanks_are_revised(before, after),
  )
  proved require tanks_are_revised

  wordings_are_counted = tx.keeps_rule(
    "a tank's wording goes up just when its name or description changes",
    rules.wordings_are_counted(before, after),
  )
  proved require wordings_are_counted
}

pub fn keep_for_cellars(before: State, after: State, edit tx: Tx) {
  cellars_are_own =
    tx.keeps_rule("only a winery can change its cellar", rules.cellars_are_own(before, after, tx))
  proved require cellars_are_own

  cellars_are_revised = tx.keeps_rule(
    "a cellar's revision goes up just when a measurement changes",
    rules.cellars_are_revised(before, after),
  )
  proved require cellars_are_revised

  places_are_distinct = tx.keeps_rule(
    "each of a cellar's doorways and corners has its own id",
    rules.places_are_distinct(before, after),
  )
  proved require places_are_distinct
}

pub fn keep_for_offers(before: State, after: State, edit tx: Tx) {
  wineries_make_offers = tx.keeps_rule(
    "only a winery can make, approve or withdraw its offer",
    rules.wineries_make_offers(before, after, tx),
  )
  proved require wineries_make_offers

  staff_are_not_buyers = tx.keeps_rule(
    "staff don't open an offer or keep a cellar",
    rules.staff_are_not_buyers(before, after, tx),
  )
  proved require staff_are_not_buyers

  offered_tanks_go_in = tx.keeps_rule(
    "a winery only offers on a tank that's for sale and goes in",
    rules.offered_tanks_go_in(before, after),
  )
  proved require offered_tanks_go_in

  builder_answers = tx.keeps_rule(
    "only the builder can counter or decline",
    rules.builder_answers(before, after, tx),
  )
  proved require builder_answers

  counters_cover_bids = tx.keeps_rule(
    "a counter isn't below the winery's offer",
    rules.counters_cover_bids(before, after),
  )
  proved require counters_cover_bids

  bids_stay_under_counters = tx.keeps_rule(
    "a winery's next offer isn't above the counter",
    rules.bids_stay_under_counters(before, after),
  )
  proved require bids_stay_under_counters
}

pub fn keep_for_sales(before: State, after: State, edit tx: Tx) {
  sales_are_agreed = tx.keeps_rule(
    "a price is only accepted by the side that didn't name it",
    rules.sales_are_agreed(before, after, tx),
  )
  proved require sales_are_agreed

  sales_are_approved = tx.keeps_rule(
    "a tank is only sold on measurements that pass, and as the winery approved it",
    rules.sales_are_approved(before, after),
  )
  proved require sales_are_approved

  nobody_overpays = tx.keeps_rule(
    "a tank is only sold above its asking price to a winery that saw one as low",
    rules.nobody_overpays(before, after, tx),
  )
  proved require nobody_overpays

  tanks_sell_once = tx.keeps_rule("each tank is sold once", rules.tanks_sell_once(before, after))
  proved require tanks_sell_once
}

pub fn keep_for_histories(before: State, after: State, edit tx: Tx) {
  history_is_fixed =
    tx.keeps_rule("an offer's history is never rewritten", rules.history_is_fixed(before, after))
  proved require history_is_fixed

  moves_are_recorded = tx.keeps_rule(
    "each move adds a true line to its offer's history",
    rules.moves_are_recorded(before, after, tx),
  )
  proved require moves_are_recorded

  lines_are_moves =
    tx.keeps_rule("only a move adds a line to a history", rules.lines_are_moves(before, after))
  proved require lines_are_moves

  moves_are_limited = tx.keeps_rule(
    "a winery's offers and approvals stay within the daily limit",
    rules.moves_are_limited(before, after),
  )
  proved require moves_are_limited
}

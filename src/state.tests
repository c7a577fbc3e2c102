// These tests break each rule in `State.rules` on purpose. The mutations never do, so nothing else
// would notice if a rule were weakened or removed.
import ./fixtures { old_cellar, slim_tank, wide_tank }

// Returns whether the rules let `user_id` make this edit, starting from a State that has tank
// 1 on the board, and another that was taken off. Ann has measured her cellar.
fn is_allowed(user_id: Str, role: Int = 0, make_edit: fn(edit State)) -> Bool {
  var before = State {}
  before.tanks.insert("1", Tank { listing: slim_tank() })
  before.tanks.insert("gone", Tank { listing: slim_tank(), status: :taken_off })
  before.cellars.insert("ann", cellar_row("ann", 2_900, 1))
  var after = copy before, tx = saved_state.fake_tx(user_id, Moment.epoch(), role)
  make_edit(edit after)
  saved_state.run_rules(before, after, edit tx)
  tx.broken_rule is none  // It's an Error, whose text() is the rule's message, or else its name.
}

fn cellar_row(owner: Str, ceiling: Int, revision: Int) -> Private<SavedCellar> {
  Private(owner, SavedCellar { cellar: old_cellar(ceiling: ceiling), revision })
}

test "only staff can set someone else's name" {
  expect is_allowed("ann", current => current.names.put("ann", "Ann"))
  expect not is_allowed("bo", current => current.names.put("ann", "Ann"))
  expect is_allowed("bo", Role.staff.rank(), current => current.names.put("ann", "Ann"))
}

test "only staff can list or change a tank" {
  tank = Tank { listing: wide_tank(), revision: 2 }
  expect is_allowed("sam", Role.staff.rank(), current => current.tanks.put(each("1", "2"), tank))
  expect not is_allowed("ann", current => current.tanks.put(each("1", "2"), tank))
}

test "a tank that has left the board never changes" {
  relisted = Tank { listing: slim_tank() }
  expect not is_allowed("sam", Role.staff.rank(), current => current.tanks.put("gone", relisted))
  expect not is_allowed(
    "sam",
    Role.staff.rank(),
    current => current.tanks.remove(each("1", "gone")),
  )
}

test "each change to a tank's size is counted" {
  tank = each(Tank { listing: wide_tank() }, Tank { listing: slim_tank(), revision: 0 })
  expect not is_allowed("sam", Role.staff.rank(), current => current.tanks.put("1", tank))
}

test "only a winery can change its cellar" {
  higher = cellar_row("ann", 3_000, 2)
  expect is_allowed("ann", current => current.cellars.put("ann", higher))
  expect not is_allowed("sam", Role.staff.rank(), current => current.cellars.put("ann", higher))
  expect not is_allowed("bo", current => current.cellars.put(each("ann", "bo"), higher))
  expect not is_allowed("ann", current => current.cellars.remove("ann"))
}

test "each change to a cellar's measurements is counted" {
  row = each(cellar_row("ann", 3_000, 1), cellar_row("ann", 2_900, 0))
  expect not is_allowed("ann", current => current.cellars.put("ann", row))
}

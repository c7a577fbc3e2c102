import calls { Edit, Seen }
import server/access_test { Customer }
import server/scenarios { TestClient, anonymous }
import server/two_worlds
import ../share/cellar { Cellar }
import ../share/roles { Role }
import ./account { joined, signed_in }
import ./cellars
import ./fixtures {
  cellar_of, corner, door, list_tank, measure, narrow_cellar, offer_on, slim_tank,
  winery_with_cellar,
}
import ./main { play }
import ./markets { Market, market_of, open_market }
import ./moves
import ./offers
import ./people { invited }
import ./tanks

// This fails if a user can see or change what's another's, or use what's only for staff. It finds
// each export by itself. What every winery is meant to share is listed here.
test "each route keeps users apart" with scenarios {
  set_time_limit(5m)
  access_test.run(play, set_up_users, [
    :shared("/_calls/account/join"),
    :shared("/_calls/reset/*"),
    :shared("/_calls/tanks/list"),
    :shared("/_calls/tanks/one"),

    // These are a tank's id. Any winery may offer on any tank, but only under its own `winery_id`.
    :shared_input("/_calls/moves/*", "id"),
    :shared_input("/_calls/offers/*", "tank_id"),
  ])
}

// The test above lets a `:shared` route send anything. The next ones play a scene twice, changing
// only a secret, and fail if any route then sends an outsider something different. Bo is invited,
// since that shows two_worlds how to call reset/set_password.
test "only staff can tell what a member's email address is" with scenarios {
  set_time_limit(5m)
  two_worlds.run(play, worlds => {
    (admin, (bo, _)) = (signed_in("admin"), invited("bo"))
    tank_id = list_tank(admin, slim_tank())
    _ = worlds.secretly_either(
      owner: admin,
      outsiders: [bo, anonymous()],
      () => admin.post_call(Server.people.invite("Ann", "ann@example.com", :winery)),
      () => admin.post_call(Server.people.invite("Ann", "amy@example.com", :winery)),
    )
    try_every_move(bo, tank_id)
  })
}

test "a winery can't tell that another has made an offer, or been countered" with scenarios {
  set_time_limit(5m)
  two_worlds.run(play, worlds => {
    (market, (bo, _)) = (open_market(), invited("bo"))
    _ = worlds.secretly(owner: market.winery, outsiders: [bo, anonymous()], () => {
      market.bid(3_000)
      market.builder.post_call(Server.moves.counter(market.seen_by(market.builder), 4_000))
    })

    // If ids were counted, the next tank's would give the offer away.
    _ = list_tank(market.builder, slim_tank())
    _ = bo.post_call(Server.offers.one(market.tank_id, market.winery_id))
    try_every_move(bo, market.tank_id)
  })
}

test "a winery can't tell who bought a tank, or for how much" with scenarios {
  set_time_limit(5m)
  two_worlds.run(play, worlds => {
    (market, (bo, _), cy) = (open_market(), invited("bo"), winery_with_cellar("cy"))
    measure(bo, narrow_cellar())
    for (winery, price) in [(copy market.winery, 3_000), (copy bo, 3_100), (copy cy, 3_200)] {
      market.offer(winery, price)
    }

    (anns, cys) = (market.seen_by(market.builder), Seen.of(offer_on(cy, market.tank_id).terms))
    _ = worlds.secretly_either(
      owner: market.builder,
      outsiders: [bo, anonymous()],
      () => market.builder.post_call(Server.moves.accept(anns)),
      () => market.builder.post_call(Server.moves.accept(cys)),
    )
    try_every_move(bo, market.tank_id)
  })
}

// One ceiling lets the tank in and the other doesn't, so Ann's offer fares differently too.
test "a winery can't tell how another's cellar measures" with scenarios {
  set_time_limit(5m)
  two_worlds.run(play, worlds => {
    (market, (bo, _)) = (open_market(), invited("bo"))
    market.bid(3_000)
    roomy = Cellar { ..narrow_cellar(ceiling: 3_100), skates: 100, hoist: 200 }
    cramped = cellar_of([door("Hatch", 700, 900), corner("Bend", 800, 900, headroom: 950)], 2_000)
    saved = some(narrow_cellar())
    _ = worlds.secretly_either(
      owner: market.winery,
      outsiders: [bo, anonymous()],
      () => market.winery.post_call(Server.cellars.save(Edit.of(saved, some(copy roomy)))),
      () => market.winery.post_call(Server.cellars.save(Edit.of(saved, some(copy cramped)))),
    )

    // Bo guesses her measurements, in case a refusal confirms them.
    _ = bo.post_call(Server.cellars.save(Edit.of(some(cramped), saved)))
    _ = bo.post_call(Server.offers.one(market.tank_id, market.winery_id))
    try_every_move(bo, market.tank_id)
  })
}

test "staff can't tell that a winery has remeasured, once its offers have ended" with scenarios {
  set_time_limit(5m)
  two_worlds.run(play, worlds => {
    (builder, (ann, _)) = (signed_in("admin"), invited("ann"))

    // One is sold and one declined. The others are taken off the board, and withdrawn.
    gone = set_up_offers(builder, ann, "ann")
    builder.send(Server.tanks.take_off(Seen.of(gone.shown_to(builder).terms.tank)))
    returning = Market { ..gone, tank_id: list_tank(builder, slim_tank()) }
    returning.offer(ann, 3_000)
    returning.take_off()
    market = Market { ..gone, tank_id: list_tank(builder, slim_tank()) }
    market.offer(ann, 3_000)
    ann.send(Server.moves.withdraw(market.seen_by(ann)))

    seen = market.seen_by(builder)
    lower = Edit.of(ann.send(Server.cellars.mine()), some(narrow_cellar(ceiling: 2_000)))
    _ = worlds.secretly(
      owner: ann,
      outsiders: [builder],
      () => ann.post_call(Server.cellars.save(lower)),
    )
    _ = builder.post_call(Server.offers.one(gone.tank_id, gone.winery_id))
    returning.put_back()
    _ = builder.post_call(Server.offers.one(returning.tank_id, returning.winery_id))
    _ = builder.post_call(Server.moves.counter(seen, 4_000))
    _ = builder.post_call(Server.moves.accept(seen))
  })
}

// two_worlds can't make up these calls, since each has to match what the winery was shown.
fn try_every_move(winery: TestClient, tank_id: Str) {
  measure(winery, narrow_cellar())
  _ = winery.post_call(Server.moves.make_offer(Seen.of(offer_on(winery, tank_id).terms), 2_000))
  measure(winery, narrow_cellar(ceiling: 3_000))
  _ = winery.post_call(Server.moves.approve(Seen.of(offer_on(winery, tank_id).terms)))
  seen = Seen.of(offer_on(winery, tank_id).terms)
  _ = winery.post_call(Server.moves.accept(seen))
  _ = winery.post_call(Server.moves.withdraw(seen))
  _ = winery.post_call(Server.tanks.put_back(Seen.of(seen.value.tank)))
}

// List what a lower role may use after `except`, so that a route that's added later is refused too.
const only_for_admins = """
  /_calls/people/* except /_calls/people/list /_calls/people/invite
  /_calls/people/delete_invitation /_calls/people/set_disabled /_calls/people/email_of
  """

// This is called for each of two users, on one server. If the test can't make an export work, it
// prints a line to add here, and a release waits for that.
fn set_up_users(name: Str) -> Customer {
  (user, signed_out, admin) = (joined(name), joined("old-{name}"), signed_in("admin"))
  expect signed_out.post("/_calls/sign_out", "").status() == 204

  // Staff are mailed about every winery, so their addresses mustn't have a customer's name in them.
  number = access_test.names.find(name) else 0
  ((clerk, _), (leaver, leaver_id)) =
    (invited("clerk-{number}", :staff), invited("left-{number}", :staff))

  // The winery is left with an open offer, so these roles have to go to someone else.
  (_, hired_id) = invited("hired-{number}")
  for role in [Role.admin, :staff] {
    admin.send(Server.people.set_role(hired_id, role, may_raise: true))
  }

  _ = set_up_offers(admin, user, name)
  Customer {
    people: [user],
    staff: [copy admin, copy clerk],  // They may see every user's data.
    staff_only: [
      "/_calls/people/*",
      "/_calls/tanks/* except /_calls/tanks/list /_calls/tanks/one",
      "/_calls/moves/counter /_calls/moves/decline",
    ],
    refused: [(signed_out, "/_calls/account/my_name"), (clerk, only_for_admins)],
    leavers: [(leaver, admin.new_call(Server.people.set_disabled(leaver_id, true)))],
  }
}

// Makes each kind of move once, and returns an offer that it leaves open.
fn set_up_offers(builder: TestClient, winery: TestClient, name: Str) -> Market {
  tank_id = list_tank(builder, slim_tank())
  measure(winery, cellar_of([door("{name}'s gate", 3_000, 3_000)], 4_000))
  first = market_of(builder, winery, tank_id)
  first.offer(winery, 2_000)
  winery.send(Server.moves.withdraw(first.seen_by(winery)))
  first.offer(winery, 3_000)
  measure(winery, cellar_of([door("{name}'s gate", 3_000, 3_000)], 4_100))
  first.approve()
  first.counter(4_000)
  first.accept(winery)

  second = Market { ..first, tank_id: list_tank(builder, slim_tank()) }
  winery.send(Server.moves.make_offer(second.seen_by(winery), 3_000, "{name}'s note"))
  third = Market { ..first, tank_id: list_tank(builder, slim_tank()) }
  third.offer(winery, 1_000)
  builder.send(Server.moves.decline(third.seen_by(builder)))
  second.counter(4_000)
  second
}

// What becomes of a winery's offers when an admin makes it one of the staff.
import calls { Seen }
import tasks
import test_tabs
import test_tabs { css }
import server/scenarios { wait }
import ../share/roles { Role }
import ./account
import ./fixtures { measure, narrow_cellar, offer_on, winery_with_cellar }
import ./main { play, promote_as_before }
import ./markets { Market, open_market }
import ./moves
import ./people
import ./tanks
import ./offers

with scenarios

const refusal = "This winery has open offers. They have to end first."

test "a winery can't be made staff or admin until its offers have ended" with test_tabs {
  play(() => {
    (market, bo) = (open_market(), winery_with_cellar("bo"))
    bo_id = offer_on(bo, market.tank_id).terms.winery_id
    market.bid(3_500)
    market.offer(bo, 3_500)
    measure(market.winery, narrow_cellar(ceiling: 3_400))
    (tab, role) = (market.builder.open_tab("/people"), each(Role.staff, :admin))
    for button in ["Make ann@example.com {role.name}", "Make them {role.name}"] {
      tab.click(button)
    }

    expect tab.is_visible(refusal) and not market.winery.send(Server.account.is_staff())

    Market { ..market, winery_id: bo_id }.accept(market.builder)
    for name in ["ann", "bo"] {
      for button in ["Make {name}@example.com {role.name}", "Make them {role.name}"] {
        tab.click(button)
      }
    }

    expect market.winery.send(Server.account.is_staff()) and bo.send(Server.account.is_staff())
  })
}

test "only a winery's own open offers stand in the way" {
  play(() => {
    market = open_market()
    market.offer(winery_with_cellar("bo"), 3_000)
    standing = each("no_offer", "with_builder", "countered", "withdrawn", "declined", "taken_off")
    if standing != "no_offer" { market.bid(3_000) }
    seen = market.seen_by(market.winery)
    match standing {
      "countered" => market.counter(4_000)
      "withdrawn" => market.winery.send(Server.moves.withdraw(seen))
      "declined" => market.builder.send(Server.moves.decline(seen))
      "taken_off" => market.builder.send(Server.tanks.take_off(Seen.of(seen.value.tank)))
      else => {}
    }

    market.give_role(:winery)
    if standing is "with_builder" | "countered" {
      expect market.give_role(:staff) fails e and e.message == refusal
    } else {
      expect market.give_role(:staff) succeeds
    }
  })
}

test "an offer races a promotion, and just one of them is saved" {
  play(() => {
    simulate(only: [], () => {
      market = open_market()
      offering = Server.moves.make_offer(market.seen_by(market.winery), 3_000)
      replies = tasks.map_index(2, i => match i {
        0 => market.builder.post_call(
          Server.people.set_role(market.winery_id, :staff, may_raise: true)
        )
        else => market.winery.post_call(offering)
      })

      expect replies.count(reply => reply.status() == 200) == 1
    })
  })
}

test "an offer that was on its way when the winery was made staff is refused" {
  play(() => {
    market = open_market()
    offering = Server.moves.make_offer(market.seen_by(market.winery), 3_000)
    replies = tasks.map_index(2, i => {
      if i == 0 { return market.winery.with_slow_body(2s).post_call(offering) }
      wait(1s)
      market.builder.post_call(Server.people.set_role(market.winery_id, :staff, may_raise: true))
    })

    expect replies[1].status() == 200 and market.builder.send(Server.offers.list()).is_empty()
    expect replies[0].contains("Staff can't make an offer.")
  })
}

test "a winery that's made staff can't offer again once its offer has ended" {
  play(() => {
    market = open_market()
    market.bid(3_000)
    if each(true, false) {
      market.winery.send(Server.moves.withdraw(market.seen_by(market.winery)))
    } else {
      market.decline()
    }

    market.give_role(:staff)
    offering = Server.moves.make_offer(market.seen_by(market.winery), 3_001)
    expect market.winery.send(offering) fails e and e.message == "Staff can't make an offer."
    expect market.shown_to(market.winery).moves.is_empty()
  })
}

test "a winery that's made staff can still answer its counter from the list of offers"
    with test_tabs {
  play(() => {
    market = open_market()
    market.bid(3_000)
    market.counter(4_000)
    promote_as_before(market.winery_id)
    tab = market.winery.open_tab("/offers")
    tab.click("Slim")
    tab.click("Accept €4,000")
    tab.click("Buy it")
    expect market.standing() is :accepted
  })
}

test "staff who already have an open offer can change rank, but can't come back once demoted" {
  play(() => {
    market = open_market()
    market.bid(3_000)
    promote_as_before(market.winery_id)
    market.winery.send(Server.moves.make_offer(market.seen_by(market.winery), 3_100))
    for role in [Role.admin, :staff, :winery] { market.give_role(role) }

    expect market.give_role(:staff) fails e and e.message == refusal
  })
}

test "whoever is shown an offer in a list can open it, and has a button for each of their moves"
    with test_tabs {
  play(() => {
    market = open_market()
    market.bid(3_000)
    match each("with the builder", "countered", "sent back", "withdrawn", "sold") {
      "countered" => market.counter(4_000)
      "sent back" => measure(market.winery, narrow_cellar(ceiling: 3_000))
      "withdrawn" => market.winery.send(Server.moves.withdraw(market.seen_by(market.winery)))
      "sold" => market.accept(market.builder)
      else => {}
    }

    if each(false, true) { promote_as_before(market.winery_id) }
    person = if each(true, false) { copy market.winery } else { copy market.builder }

    // An email to a winery leads to the tank's page, where staff are given a list too.
    tab = person.open_tab(each("/offers", "/tanks/{market.tank_id}"))
    if tab.count(css(".offer")) == 0 { tab.click(css("a.row-link")) }

    shown = market.shown_to(person)
    expect tab.count(css(".history li")) == shown.steps.size
    expect tab.count(css(".offer button")) == shown.moves.size
  })
}

// What becomes of a winery's offers when an admin makes it one of the staff.
import test_tabs
import test_tabs { css }
import server/scenarios
import ./fixtures { Market, measure, old_cellar, open_market }
import ./main { play }
import ./moves
import ./people

with scenarios

fn promote_ann(market: Market) {
  market.builder.send(Server.people.set_role(market.ann_id, :staff))
}

test "a winery that's made staff can't offer again once its offer has ended" {
  play(() => {
    market = open_market()
    market.offer(market.ann, 3_000)
    if each(true, false) {
      market.ann.send(Server.moves.withdraw(market.seen_by(market.ann)))
    } else {
      market.builder.send(Server.moves.decline(market.seen_by(market.builder)))
    }

    promote_ann(market)
    offering = Server.moves.make_offer(market.seen_by(market.ann), 3_001)
    expect market.ann.send(offering) fails e and e.message == "Staff can't make an offer."
    expect market.shown_to(market.ann).moves.is_empty()
  })
}

test "a winery that's made staff can still answer its counter from the list of offers"
    with test_tabs {
  play(() => {
    market = open_market()
    market.offer(market.ann, 3_000)
    market.counter(4_000)
    promote_ann(market)
    tab = market.ann.open_tab("/offers")
    tab.click("Slim")
    tab.click("Accept €4,000")
    tab.click("Buy it")
    expect market.standing() is :accepted
  })
}

test "whoever is shown an offer in a list can open it, and has a button for each of their moves"
    with test_tabs {
  play(() => {
    market = open_market()
    market.offer(market.ann, 3_000)
    match each("with the builder", "countered", "sent back", "withdrawn", "sold") {
      "countered" => market.counter(4_000)
      "sent back" => measure(market.ann, old_cellar(ceiling: 3_000))
      "withdrawn" => market.ann.send(Server.moves.withdraw(market.seen_by(market.ann)))
      "sold" => market.accept(market.builder)
      else => {}
    }

    if each(false, true) { promote_ann(market) }
    person = if each(true, false) { copy market.ann } else { copy market.builder }

    // An email to a winery leads to the tank's page, where staff are given a list too.
    tab = person.open_tab(each("/offers", "/tanks/{market.tank_id}"))
    if tab.count(css(".offer")) == 0 { tab.click(css("a.row-link")) }

    shown = market.shown_to(person)
    expect tab.count(css(".history li")) == shown.steps.size
    expect tab.count(css(".offer button")) == shown.moves.size
  })
}

// What becomes of a winery's offers when an admin makes it one of the staff.
import test_tabs
import server/scenarios
import ./fixtures { Market, open_market }
import ./main { play }
import ./moves
import ./people

with scenarios

fn promote_ann(market: Market) {
  market.builder.send(Server.people.set_role(market.ann_id, :staff))
}

test "a winery that's made staff can't offer again once its offer has ended" {
  play(() => {
    market = open_market()
    market.offer(market.ann, 3_000)
    if each(true, false) {
      market.ann.send(Server.moves.withdraw(market.seen_by(market.ann)))
    } else {
      market.builder.send(Server.moves.decline(market.seen_by(market.builder)))
    }

    promote_ann(market)
    offering = Server.moves.make_offer(market.seen_by(market.ann), 3_001)
    expect market.ann.send(offering) fails e and e.message == "Staff can't make an offer."
    expect market.shown_to(market.ann).moves.is_empty()
  })
}

test "a winery that's made staff can still answer its counter from the list of offers"
    with test_tabs {
  play(() => {
    market = open_market()
    market.offer(market.ann, 3_000)
    market.counter(4_000)
    promote_ann(market)
    tab = market.ann.open_tab("/offers")
    tab.click("Slim")
    tab.click("Accept €4,000")
    tab.click("Buy it")
    expect market.standing() is :accepted
  })
}

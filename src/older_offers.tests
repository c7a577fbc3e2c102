// before_lapsing/ is a store that commit 853955f saved in a scene, so its offers have only the
// fields of that time. Each tank was listed at 2,000 L and €5,000, and is named for what came next.
//
//   Countered       Ann offered €3,500, and the builder countered €4,000.
//   Resized         As Countered, and then saved as 2,600 L and €6,000.
//   Countered late  As Resized, but the counter came after the save.
//   Approved        As Resized, and then Ann approved.
//   Cut             Ann offered €4,000, and the asking price was cut to €2,000.
//   Overbid         Ann offered €5,500.
//   Declined        As Countered, then saved as 2,600 L and €2,000, and then declined.
//   Sold, Gone      As Declined, but bought, or taken off the board.
import test_tabs
import server/scenarios
import ../share/listing { Listing }
import ./fixtures { measure, roomy_cellar, slim_with }
import ./markets { outcome }
import ./older_stores { play_on, saved_market }
import ./screens { builder_tab, changes, winery_tab }

with scenarios

test "an older counter has lapsed if the tank isn't as the winery last approved it" {
  play_on(:before_lapsing, () => {
    market = saved_market(each("Resized", "Countered late"))
    expect outcome(market) == "sent_back at 3500"
    market.approve()
    expect outcome(market) == "with_builder at 3500"
  })
}

test "any other older counter stands until the tank next changes size" {
  play_on(:before_lapsing, () => {
    market = saved_market(each("Countered", "Approved"))
    measure(market.winery, roomy_cellar(ceiling: 3_400))
    market.approve()
    expect outcome(market) == "countered at 4000"
    market.relist(slim_with(2_700, 5_000))
    expect outcome(market) == "sent_back at 3500"
  })
}

test "an older offer is sent back while it's above the asking price, until the winery answers"
    with test_tabs {
  (tank, bid, asking) = each(("Cut", 4_000, 2_000), ("Overbid", 5_500, 5_000))
  play_on(:before_lapsing, () => {
    market = saved_market(tank)
    expect outcome(market) == "sent_back at {bid}"
    for tab in [winery_tab(market), builder_tab(market)] {
      expect changes(tab) == ["Asking price: €{asking.with_commas()}"]
    }

    market.relist(Listing { ..slim_with(2_000, bid), name: tank })
    expect market.standing() is :with_builder
    market.relist(Listing { ..slim_with(2_000, bid - 1), name: tank })
    expect market.standing() is :sent_back
    if each(true, false) { market.approve() } else { market.bid(bid) }
    market.accept(market.builder)
    expect outcome(market) == "accepted at {bid}"
  })
}

test "older offers that had ended are as they were" {
  (tank, ending) = each(("Declined", "declined"), ("Sold", "accepted"), ("Gone", "taken_off"))
  play_on(:before_lapsing, () => {
    market = saved_market(tank)
    expect outcome(market) == "{ending} at 4000"
  })
}

test "an older offer still shows its counter once its tank is put back" {
  play_on(:before_lapsing, () => {
    market = saved_market("Gone")
    market.put_back()
    expect outcome(market) == "taken_off at 4000"
    market.relist(slim_with(2_700, 5_000))
    expect outcome(market) == "taken_off at 4000"
  })
}

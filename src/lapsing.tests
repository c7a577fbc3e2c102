// A counter lapses when the tank that it was named for changes size.
import calls { Seen }
import test_tabs { css }
import server/scenarios
import ../share/listing { Listing }
import ./fixtures { listing_of, measure, roomy_cellar, slim_with }
import ./inbox { after_mail, only_email_to }
import ./main { play }
import ./markets { Market, offered, outcome, roomy_market }
import ./moves
import ./offers
import ./screens { builder_tab, buttons, changes, editor_tab, winery_tab }
import ./tanks

with scenarios

fn countered_market() -> Market {
  market = roomy_market()
  market.bid(3_500)
  market.counter(4_000)
  market
}

test "a new size makes a counter lapse, and approving passes the winery's offer to the builder"
    with test_tabs {
  play(() => {
    market = countered_market()
    market.relist(slim_with(2_600, 6_000))
    expect market.standing() is :sent_back and market.shown_to(market.winery).price == 3_500
    expect market.builder.send(Server.offers.list()).map(it => it.price) == [3_500]

    (ann, builder) = (winery_tab(market), builder_tab(market))
    for (tab, title) in [(copy ann, "Your offer"), (copy builder, "Their offer")] {
      expect tab.texts(css(".offer h2")) == [title] and tab.texts(css(".big-number")) == ["€3,500"]
      expect changes(tab) == [
        "Tank capacity: 2,000 L → 2,600 L",
        "The counter of €4,000 has lapsed, because the tank's measurements changed.",
      ]
      expect tab.count(css(".history li")) == 2
    }

    since = after_mail()
    ann.click("Approve the new measurements")
    expect market.standing() is :with_builder and market.shown_to(market.winery).price == 3_500
    expect only_email_to("admin", since)[0] == "An offer needs your answer."
    expect buttons(ann) == ["Send new offer", "Withdraw offer"]
    expect market.accept(market.winery) fails e and e.message.contains("for the builder to answer")
    market.bid(4_500)
    expect market.shown_to(market.winery).steps.map(it => it.price) == [3_500, 4_000, 3_500, 4_500]
  })
}

test "a counter stays lapsed if the size is changed back, and a later one stands" {
  play(() => {
    market = countered_market()
    (capacity, height, diameter) =
      each((2_600, 2_400, 1_200), (2_000, 2_399, 1_200), (2_000, 2_400, 1_201))
    market.relist(listing_of("Slim", capacity, height, diameter, 5_000))
    market.relist(slim_with(2_000, 5_000))
    expect market.standing() is :sent_back and market.shown_to(market.winery).price == 3_500

    price = each(4_200, 4_000)
    market.counter(price)
    measure(market.winery, roomy_cellar(ceiling: 3_400))
    market.approve()
    market.accept(market.winery)
    expect market.standing() is :accepted and market.shown_to(market.winery).price == price
  })
}

test "a counter that has lapsed doesn't limit the winery's next offer" {
  play(() => {
    market = countered_market()
    market.relist(slim_with(2_600, 6_000))
    market.bid(4_500)
    expect market.standing() is :with_builder and market.shown_to(market.winery).price == 4_500
  })
}

test "a counter outlasts a new name, description, asking price and cellar" {
  play(() => {
    market = countered_market()
    market.relist(Listing {
      ..slim_with(2_000, each(2_000, 6_000)),
      name: "Old",
      description: "Dented",
    })

    measure(market.winery, roomy_cellar(ceiling: 3_400))
    since = after_mail()
    market.approve()
    expect market.standing() is :countered and market.shown_to(market.winery).price == 4_000
    expect only_email_to("admin", since).is_empty()
  })
}

test "an offer keeps the price that stood when it ended" {
  play(() => {
    (market, has_lapsed) = (countered_market(), each(false, true))
    if has_lapsed { market.relist(slim_with(2_600, 5_000)) }
    (seen, ending) = (market.seen_by(market.winery), each("withdrawn", "declined", "taken_off"))
    match ending {
      "withdrawn" => market.winery.send(Server.moves.withdraw(seen))
      "declined" => market.builder.send(Server.moves.decline(seen))
      else => market.builder.send(Server.tanks.take_off(Seen.of(seen.value.tank)))
    }

    if ending != "taken_off" { market.relist(slim_with(2_700, 1_000)) }
    shown = market.shown_to(market.winery)
    expect shown.standing.name == ending and shown.price == if has_lapsed { 3_500 } else { 4_000 }
  })
}

test "a counter outlasts a rise in the asking price, with no warning or email" with test_tabs {
  play(() => {
    market = offered(4_000)
    market.counter(4_500)
    (editor, since) = (editor_tab(market), after_mail())
    editor.type("Asking price", "9000")
    expect editor.count(css(".alert")) == 0
    editor.click("Save")
    expect market.tank().listing.price == 9_000 and only_email_to("ann", since).is_empty()

    tab = winery_tab(market)
    for button in ["Accept €4,500", "Buy it"] { tab.click(button) }
    expect outcome(market) == "accepted at 4500"
  })
}

// A winery and the builder bargain through the page.
import calls { Seen }
import test_tabs { BrowserTab, css }
import server/scenarios { becomes_true, wait }
import ../share/cellar { Cellar, Place }
import ./fixtures {
  cellar_of, door, listing_of, measure, narrow_cellar, offer_on, roomy_cellar, winery_with_cellar,
}
import ./main { play }
import ./markets { offered, open_market, roomy_market }
import ./moves
import ./screens { builder_tab, buttons, changes, verdict_in, winery_tab }

with scenarios

fn soon_shows(tab: BrowserTab, text: Str) -> Bool { becomes_true(15s, () => tab.is_visible(text)) }

test "a winery offers, the builder counters, and the winery buys" with test_tabs {
  play(() => {
    market = open_market()
    ann = winery_tab(market)
    ann.type("Your price", "3800")
    ann.type("Note (optional)", "We can collect.")
    ann.click("Send offer")
    expect buttons(ann) == ["Send new offer", "Withdraw offer"] and ann.value("Your price") == ""

    builder = builder_tab(market)
    expect builder.is_visible("We can collect.")
    expect buttons(builder) == ["Accept €3,800", "Send counter", "Decline offer"]
    builder.type("Your counter", "420")
    builder.click("Send counter")
    expect builder.is_visible("That's less than they've offered.")
    builder.type("Your counter", "4200")
    builder.click("Send counter")

    expect soon_shows(ann, "Accept €4,200") and ann.texts(css(".offer h2")) == ["Builder's counter"]
    ann.click("Accept €4,200")
    expect ann.is_visible("Buy Slim for €4,200?")
    ann.click("Buy it")
    expect ann.is_visible("Bought") and ann.texts(css(".big-number")) == ["€4,200"]
    expect buttons(ann).is_empty() and ann.has_text(css("main"), "that were last approved")
    expect soon_shows(builder, "ann accepted €4,200")
    expect ann.texts(css(".history p"))
      == ["You accepted €4,200", "The builder countered with €4,200", "You offered €3,800"]
  })
}

test "a price above the asking price is questioned before it's sent" with test_tabs {
  play(() => {
    market = open_market()
    tab = winery_tab(market)
    tab.type("Your price", "38000")
    tab.click("Send offer")
    expect tab.is_visible("€38,000 is more than the asking price of €4,500.")
    tab.click("Cancel")
    expect market.standing() is :no_offer and tab.value("Your price") == "38000"
  })
}

test "a tank that won't go in has no form for an offer" with test_tabs {
  play(() => {
    market = open_market()
    measure(market.winery, narrow_cellar(ceiling: 2_600))
    tab = winery_tab(market)
    expect buttons(tab).is_empty()
    expect tab.is_visible("You can only offer on a tank that will go into your cellar.")
  })
}

test "an offer is declined, made again and withdrawn" with test_tabs {
  play(() => {
    market = open_market()
    market.bid(1_000)
    builder = builder_tab(market)
    for button in ["Decline offer", "Decline it"] { builder.click(button) }
    tab = winery_tab(market)
    expect tab.is_visible("The builder declined your offer.")
    tab.type("Your price", "2000")
    tab.click("Send new offer")
    for button in ["Withdraw offer", "Withdraw it"] { tab.click(button) }
    expect market.standing() is :withdrawn
  })
}

test "withdrawing and declining ask first, and do nothing if that's canceled" with test_tabs {
  play(() => {
    market = open_market()
    market.bid(3_000)
    for (tab, button, question) in [
      (winery_tab(market), "Withdraw offer", "Withdraw your offer on Slim?"),
      (builder_tab(market), "Decline offer", "Decline the offer from ann?"),
    ] {
      tab.click(button)
      expect tab.is_visible(question)
      tab.click("Cancel")
      expect market.standing() is :with_builder
    }
  })
}

test "an offer that changes while the question is open isn't withdrawn or declined" with test_tabs {
  play(() => {
    market = open_market()
    market.bid(3_000)
    verb = each("Withdraw", "Decline")
    tab = if verb == "Withdraw" { winery_tab(market) } else { builder_tab(market) }
    tab.click("{verb} offer")
    if verb == "Withdraw" { market.counter(3_100) } else { market.bid(4_400) }
    wait(each(0s, 20s))
    tab.click("{verb} it")
    expect tab.has_text(css("body"), "has changed since") and market.standing().is_open()
  })
}

test "an offer that drops while the builder is confirming isn't accepted" with test_tabs {
  play(() => {
    market = open_market()
    market.bid(4_000)
    tab = builder_tab(market)
    tab.click("Accept €4,000")
    expect tab.is_visible("Sell Slim to ann for €4,000?")
    market.bid(40)
    wait(each(0s, 20s))
    tab.click("Sell it")
    expect tab.has_text(css("body"), "has changed since") and market.standing() is :with_builder
  })
}

test "the builder's question closes if the offer is sent back meanwhile" with test_tabs {
  play(() => {
    market = open_market()
    market.bid(4_000)
    tab = builder_tab(market)
    tab.click("Accept €4,000")
    measure(market.winery, narrow_cellar(ceiling: 3_000))
    wait(20s)
    market.bid(40)
    wait(20s)
    expect not tab.is_visible("Sell it") and tab.is_visible("Accept €40")
  })
}

test "a winery whose acceptance arrives second is told that the tank is sold" with test_tabs {
  play(() => {
    (market, bo) = (open_market(), winery_with_cellar("bo"))
    market.bid(3_000)
    market.offer(bo, 3_000)
    bos_terms = offer_on(bo, market.tank_id).terms
    market.builder.send(Server.moves.counter(Seen.of(bos_terms), 4_000))

    tab = bo.open_tab("/tanks/{market.tank_id}")
    tab.click("Accept €4,000")
    tab.set_network(:late_request(2s))
    tab.click("Buy it")
    market.accept(market.builder)
    expect soon_shows(tab, "The tank was sold to another winery.")
    expect not tab.is_visible("Bought")
  })
}

test "an offer is made once, whatever the network does" with test_tabs {
  play(() => {
    market = open_market()
    tab = winery_tab(market)
    tab.type("Your price", "3800")
    tab.set_network(each(:lost_request(1), :lost_reply(1), :repeat(5s)))
    tab.click("Send offer")
    wait(45s)
    expect tab.texts(css(".history p")) == ["You offered €3,800"]
  })
}

test "on a phone, an open offer is above the drawings, and stays in view as it moves there"
    with test_tabs {
  play(() => {
    market = open_market()
    measure(market.winery, cellar_of(List.filled(12, door("Door", 3_000, 3_000)), 3_500))
    ann = winery_tab(market)
    ann.resize(390, 800)
    expect ann.bounding_box(css(".offer")).y > ann.bounding_box(css(".checkpoints")).y
    ann.type("Your price", "3800")
    ann.click("Send offer")
    expect 0.0 <= ann.bounding_box(css(".big-number")).y < 700.0

    for tab in [copy ann, builder_tab(market)] {
      tab.resize(390, 800)
      offer = tab.bounding_box(css(".offer"))
      expect offer.y + offer.height < tab.bounding_box(css(".checkpoints")).y
      tab.resize(1_200, 800)
      expect tab.bounding_box(css(".offer")).x > tab.bounding_box(css(".checkpoints")).x
    }

    ann.resize(390, 800)
    for button in ["Withdraw offer", "Withdraw it"] { ann.click(button) }
    expect 0.0 <= ann.bounding_box(css(".big-number")).y < 700.0
  })
}

test "on a phone, the verdict comes before an open offer, and the drawings after it"
    with test_tabs {
  play(() => {
    market = roomy_market()
    market.bid(4_000)
    measure(market.winery, roomy_cellar(ceiling: 2_403))
    expect buttons(winery_tab(market))[0] == "Approve the new measurements"
    for tab in [winery_tab(market), builder_tab(market)] {
      expect tab.has_text(css(".verdict"), "only 3 mm to spare")
      tab.resize(390, 800)
      parts = [css(".verdict"), css(".offer"), css("[role=tablist]"), css(".checkpoints")]
      boxes = parts.map(part => tab.bounding_box(part))
      for i in 1..boxes.size { expect boxes[i - 1].y + boxes[i - 1].height < boxes[i].y }

      // On a wide screen, the offer is beside them both.
      tab.resize(1_200, 800)
      (verdict, offer) = (tab.bounding_box(css(".verdict")), tab.bounding_box(css(".offer")))
      expect offer.y == verdict.y and offer.x > verdict.x + verdict.width
      expect tab.bounding_box(css(".checkpoints")).x == verdict.x
    }
  })
}

test "the history gives the time of each move, with no need to hover" with test_tabs {
  play(() => {
    market = open_market()
    market.bid(3_000)
    wait(26h)
    market.counter(4_000)
    expect winery_tab(market).texts(css(".history time"))
      == ["Mar 2, 2027, 11:00 AM", "Mar 1, 2027, 9:00 AM"]
  })
}

// ## Sending an offer back

test "both sides see what was measured anew, and the winery approves it" with test_tabs {
  play(() => {
    market = open_market()
    market.bid(3_000)
    (ann, builder) = (winery_tab(market), builder_tab(market))
    market.relist(listing_of("Slim", 2_100, 2_450, 1_210, 4_500))
    expect soon_shows(ann, "Needs your approval") and soon_shows(builder, "Sent back")
    expect changes(ann) == [
      "Tank capacity: 2,000 L → 2,100 L",
      "Tank height: 2,400 mm → 2,450 mm",
      "Tank diameter: 1,200 mm → 1,210 mm",
    ]
    expect changes(builder) == changes(ann)

    // The new diagonal is 2,732.5 mm, which is shown rounded up, and the ceiling is 2,900 mm.
    expect ann.is_visible("It has 167 mm to spare at the tightest place.")
    expect buttons(builder) == ["Send counter", "Decline offer"]

    ann.click("Approve the new measurements")
    expect changes(ann).is_empty() and soon_shows(builder, "Accept €3,000")
  })
}

test "each kind of change to a cellar is put into words" with test_tabs {
  play(() => {
    market = open_market()
    market.bid(3_000)
    (gate, inner) = (copy narrow_cellar().way_in[0], copy narrow_cellar().way_in[1])

    measure(market.winery, cellar_of([gate, door("Cellar door", 1_100, 2_000)], 3_000))
    tab = winery_tab(market)
    expect changes(tab) == [
      "Cellar door width: 1,400 mm → 1,100 mm",
      "Cellar door height: 2,100 mm → 2,000 mm",
      "Ceiling: 2,900 mm → 3,000 mm",
    ]
    expect tab.is_visible("The tank no longer goes in, so the offer can't be approved.")
    expect buttons(tab) == ["Withdraw offer"]

    hatch = Place { ..gate, id: 7, name: "Hatch" }
    measure(market.winery, Cellar { way_in: [hatch, inner], ceiling: 2_900 })
    expect changes(winery_tab(market)) == ["Hatch was added.", "Gate was removed."]
    measure(market.winery, Cellar { way_in: [inner, gate], ceiling: 2_900 })
    expect changes(winery_tab(market)) == ["The doorways are in another order."]
    measure(market.winery, narrow_cellar())
    expect changes(winery_tab(market)) == ["A measurement was changed, and then changed back."]
  })
}

test "once an offer has ended, only its winery's screen follows a new measurement" with test_tabs {
  play(() => {
    market = offered(4_000)
    market.decline()
    measure(market.winery, roomy_cellar(ceiling: 2_000))
    (ann, builder) = (winery_tab(market), builder_tab(market))
    notice = "This check uses the measurements that were last approved for this offer."
    expect builder.is_visible(notice) and not ann.is_visible(notice)
    expect verdict_in(builder)
      == ["Goes in upright", "It has 600 mm to spare at the tightest place."]
    expect verdict_in(ann) == [
      "Won't go in",
      "Upright: The ceiling is 400 mm too low.",
      "On its side: The ceiling is 684 mm too low to stand it up.",
    ]
  })
}

// What becomes of an offer when the asking price drops below it.
import calls { Edit, Seen }
import tasks
import test_tabs { BrowserTab, css }
import server/scenarios { wait }
import ./fixtures { list_tank, measure, offer_on, roomy_cellar, slim_with, winery_with_cellar }
import ./inbox { after_mail, only_email_to }
import ./main { play }
import ./markets { Market, offered, roomy_market }
import ./moves
import ./screens { builder_tab, buttons, changes, editor_tab, winery_tab }
import ./tanks

with scenarios

fn ask(market: Market, price: Int) { market.relist(slim_with(2_000, price)) }

test "a cut sends back just the offers that are above it, with one email each" {
  play(() => {
    (market, bo, asking) = (offered(4_000), winery_with_cellar("bo"), each(2_000, 1_999))
    market.offer(bo, 2_000)
    since = after_mail()
    ask(market, asking)
    expect market.standing() is :sent_back
    expect only_email_to("ann", since) == [
      "The asking price has dropped, so your offer needs your approval.",
      "Tank: Slim",
      "https://app.example/tanks/{market.tank_id}",
    ]
    expect offer_on(bo, market.tank_id).standing
      == if asking == 2_000 { :with_builder } else { :sent_back }
    expect only_email_to("bo", since).is_empty() == (asking == 2_000)

    expect market.accept(market.builder) fails e
      and e.message == "This offer has been sent back, and the winery has to approve first."
    market.approve()
    expect only_email_to("admin", since)[0] == "An offer needs your answer."
    market.accept(market.builder)
    expect market.standing() is :accepted and market.shown_to(market.winery).price == 4_000
  })
}

test "both sides see the old and new asking price, and nothing about measurements" with test_tabs {
  play(() => {
    market = offered(4_000)
    ask(market, 2_000)
    (ann, builder) = (winery_tab(market), builder_tab(market))
    for tab in [copy ann, copy builder] {
      expect changes(tab) == ["Asking price: €5,000 → €2,000"]
      expect not tab.screen().lower_ascii().contains("measure")
    }

    expect buttons(builder) == ["Send counter", "Decline offer"]
    expect buttons(ann)
      == ["Approve the offer as it stands", "Approve at this price", "Withdraw offer"]
    ann.click("Approve the offer as it stands")
    expect ann.is_visible("€4,000 is more than the asking price of €2,000.")
    ann.click("Cancel")
    expect market.standing() is :sent_back

    ann.click("Approve the offer as it stands")
    ann.click("Approve it anyway")
    expect market.standing() is :with_builder
    expect ann.texts(css(".history p"))
      == ["You approved the offer as it stood", "You offered €4,000"]
  })
}

test "raising the asking price again returns the offer, with no move and no email" {
  play(() => {
    market = offered(4_000)
    ask(market, 3_999)
    expect market.standing() is :sent_back
    since = after_mail()
    ask(market, 4_000)
    expect market.standing() is :with_builder and market.shown_to(market.winery).steps.size == 1
    expect only_email_to("ann", since).is_empty() and only_email_to("admin", since).is_empty()

    // Bo knowingly offers more than is asked.
    bo = winery_with_cellar("bo")
    market.offer(bo, 5_500)
    for asking in [6_000, 5_200, 4_000, 3_999] {
      ask(market, asking)
      expect offer_on(bo, market.tank_id).standing
        == if asking == 3_999 { :sent_back } else { :with_builder }
    }
  })
}

test "an offer that's already back brings an email for a new size, and none for a cut" {
  play(() => {
    market = offered(4_000)
    if each(true, false) {
      ask(market, 3_000)
    } else {
      measure(market.winery, roomy_cellar(ceiling: 3_400))
    }

    (since, capacity) = (after_mail(), each(2_000, 2_600))
    market.relist(slim_with(capacity, 2_000))
    expect only_email_to("ann", since).is_empty() == (capacity == 2_000)
  })
}

test "a winery is given both prices before it accepts a counter above the asking price"
    with test_tabs {
  play(() => {
    (market, asking) = (offered(4_000), each(4_200, 4_400))
    market.counter(4_400)
    ask(market, asking)
    expect market.standing() is :countered
    tab = winery_tab(market)
    tab.click("Accept €4,400")
    warning = if asking == 4_200 { "€4,400 is more than the asking price of €4,200. " } else { "" }
    expect tab.is_visible("{warning}A sale can't be undone.")
    tab.click("Buy it")
    expect market.standing() is :accepted and market.shown_to(market.winery).price == 4_400
  })
}

test "the question before an approval is about the price that stands, whatever sent it back"
    with test_tabs {
  play(() => {
    market = offered(4_000)
    market.counter(4_400)
    (asking, button) =
      each((2_000, "Approve the offer as it stands"), (4_200, "Approve the new measurements"))
    ask(market, asking)
    if asking == 4_200 { measure(market.winery, roomy_cellar(ceiling: 3_400)) }
    tab = winery_tab(market)
    tab.click(button)
    expect tab.is_visible("€4,400 is more than the asking price of €{asking.with_commas()}.")
    tab.click("Approve it anyway")
    expect market.standing() is :countered
  })
}

test "an answer doesn't count if the asking price drops while the question is open" with test_tabs {
  play(() => {
    market = offered(4_000)
    market.counter(4_400)
    (asking, button, answer) = each(
      (3_000, "Approve the offer as it stands", "Approve it anyway"),
      (4_400, "Accept €4,400", "Buy it"),
    )
    ask(market, asking)
    tab = winery_tab(market)
    tab.click(button)
    ask(market, asking - 100)
    wait(each(0s, 20s))
    tab.click(answer)
    expect tab.has_text(css("body"), "has changed since")
    expect market.shown_to(market.winery).steps.size == 2
  })
}

test "a save with a new size and a cut sends one email, gives both reasons, and leaves a twin alone"
    with test_tabs {
  play(() => {
    first = roomy_market()
    twin = Market { ..first, tank_id: list_tank(first.builder, slim_with(2_000, 5_000)) }
    for market in [copy first, copy twin] {
      market.bid(3_500)
      market.counter(4_000)
    }

    since = after_mail()
    first.relist(slim_with(2_600, 3_000))
    expect only_email_to("ann", since).last() == "https://app.example/tanks/{first.tank_id}"
    expect first.standing() is :sent_back and first.shown_to(first.winery).price == 3_500
    tab = winery_tab(first)
    expect changes(tab) == [
      "Tank capacity: 2,000 L → 2,600 L",
      "Asking price: €5,000 → €3,000",
      "The counter of €4,000 has lapsed, because the tank's measurements changed.",
    ]
    tab.click("Approve the new measurements")
    expect tab.is_visible("€3,500 is more than the asking price of €3,000.")
    tab.click("Approve it anyway")
    expect first.standing() is :with_builder and tab.is_visible("You approved the new measurements")

    expect twin.shown_to(twin.winery).terms.tank.listing == slim_with(2_000, 5_000)
    twin.accept(twin.winery)
    expect twin.standing() is :accepted and twin.shown_to(twin.winery).price == 4_000
  })
}

test "an approval races a further cut, and the offer ends up sent back either way" {
  play(() => {
    simulate(only: [], () => {
      market = offered(4_000)
      ask(market, 3_000)
      seen = market.seen_by(market.winery)
      change = Edit.of(slim_with(2_000, 3_000), slim_with(2_000, 2_000))
      _ = tasks.map_index(2, i => match i {
        0 => market.winery.post_call(Server.moves.approve(seen))
        else => market.builder.post_call(Server.tanks.update(market.tank_id, change))
      })

      expect market.standing() is :sent_back
    })
  })
}

// ## The builder's warning

fn warning_at(editor: BrowserTab, asking: Int) -> List<Text> {
  editor.type("Asking price", "{asking}")
  editor.texts(css(".alert"))
}

test "the form says how many offers a cut sends back, leaving out those that are back already"
    with test_tabs {
  play(() => {
    (market, bo, cy) = (offered(4_000), winery_with_cellar("bo"), winery_with_cellar("cy"))
    market.offer(bo, 3_000)
    market.offer(cy, 4_500)
    measure(cy, roomy_cellar(ceiling: 3_400))
    editor = editor_tab(market)
    expect warning_at(editor, 3_500) == ["Saving this sends 1 open offer back for approval."]
    expect warning_at(editor, 4_000) == []
    expect warning_at(editor, 2_999) == ["Saving this sends 2 open offers back for approval."]

    // Even Cy will have a new size to approve.
    editor.type("Capacity", "2100")
    expect warning_at(editor, 3_500) == ["Saving this sends 3 open offers back for approval."]

    bos_tab = bo.open_tab("/tanks/{market.tank_id}")
    for button in ["Withdraw offer", "Cancel"] { bos_tab.click(button) }
    expect offer_on(bo, market.tank_id).standing is :with_builder
  })
}

test "the warning goes by the winery's own offer and the asking price that it saw" with test_tabs {
  play(() => {
    (market, bo, cy) = (offered(3_000), winery_with_cellar("bo"), winery_with_cellar("cy"))
    market.counter(4_800)
    market.offer(bo, 5_500)
    ask(market, 6_000)

    // Neither an offer that has ended nor one on another tank counts.
    market.offer(cy, 6_000)
    cy.send(Server.moves.withdraw(Seen.of(offer_on(cy, market.tank_id).terms)))
    Market { ..market, tank_id: list_tank(market.builder, slim_with(2_000, 6_000)) }.offer(
      cy,
      6_000,
    )

    editor = editor_tab(market)
    expect warning_at(editor, 5_000) == []
    for asking in [4_999, 3_000] {
      expect warning_at(editor, asking) == ["Saving this sends 1 open offer back for approval."]
    }
  })
}

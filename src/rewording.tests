// What becomes of an offer when its tank gets a new name or description.
import calls { Edit }
import tasks
import test_tabs { css }
import server/scenarios
import ../share/listing { Listing }
import ./fixtures { slim_with }
import ./inbox { after_mail, only_email_to }
import ./main { play }
import ./markets { offered, outcome, roomy_market }
import ./moves
import ./screens { builder_tab, buttons, changes, editor_tab, history, question, winery_tab }
import ./tanks

with scenarios

fn with_gasket(capacity: Int = 2_000, price: Int = 5_000) -> Listing {
  Listing { ..slim_with(capacity, price), description: "New lid gasket." }
}

const warning = "Saving this sends 1 open offer back for approval."
const refusal = "This offer has been sent back, and the winery has to approve first."

test "a renamed tank isn't sold until the winery approves, even if it's changed back"
    with test_tabs {
  play(() => {
    market = offered(4_000)
    (old_screen, editor, since) = (market.seen_by(market.builder), editor_tab(market), after_mail())
    editor.type("Name", "Scrap")
    editor.type("Condition and fittings", "Jacket leaks. Sold for scrap.")
    warnings = editor.texts(css(".alert"))
    editor.click("Save")
    expect market.accept(market.builder) fails e and e.message == refusal
    expect market.builder.send(Server.moves.accept(old_screen)) fails e and e.message == refusal
    expect warnings == [warning]
    expect only_email_to("ann", since) == [
      "The name or description has changed, so your offer needs your approval.",
      "Tank: Scrap",
      "https://app.example/tanks/{market.tank_id}",
    ]

    market.relist(slim_with(2_000, 5_000))
    expect market.accept(market.builder) fails e and e.message == refusal
    expect market.builder.send(Server.moves.accept(old_screen)) fails e and e.message == refusal
    (ann, builder) = (winery_tab(market), builder_tab(market))
    expect buttons(builder) == ["Send counter", "Decline offer"]
    for tab in [copy ann, copy builder] {
      expect tab.has_text(css("#offer-status"), "The name or description has changed.")
      expect not tab.screen().lower_ascii().contains("measure")
    }

    ann.click("Approve the new name or description")
    expect ann.texts(css(".history p"))[0] == "You approved the new name or description"
    market.accept(market.builder)
    expect outcome(market) == "accepted at 4000"
  })
}

test "a new description sends a counter back, and it doesn't lapse" {
  play(() => {
    market = offered(4_000)
    market.counter(4_500)
    market.relist(with_gasket())
    expect outcome(market) == "sent_back at 4500"
    expect market.accept(market.winery) fails e and e.message == refusal
    market.approve()
    market.accept(market.winery)
    expect outcome(market) == "accepted at 4500"
  })
}

test "a new description and size bring one email, and one approval settles both" with test_tabs {
  play(() => {
    market = offered(4_000)
    market.counter(4_500)
    since = after_mail()
    market.relist(with_gasket(capacity: 2_100))
    expect only_email_to("ann", since)[0]
      == "A measurement and the name or description have changed, so your offer needs your approval."
    tab = winery_tab(market)
    expect changes(tab) == [
      "Tank capacity: 2,000 L → 2,100 L",
      "The name or description was edited. Both are at the top of this page.",
      "The counter of €4,500 has lapsed, because the tank's measurements changed.",
    ]
    tab.click("Approve all the changes")
    expect outcome(market) == "with_builder at 4000"
    expect tab.texts(css(".history p"))[0]
      == "You approved the new measurements, and the new name or description"
  })
}

test "either field warns, even if it's emptied, and each save emails once, cut or no cut"
    with test_tabs {
  play(() => {
    market = offered(4_000)
    market.relist(with_gasket())
    if each(true, false) { market.approve() }
    (editor, since) = (editor_tab(market), after_mail())
    (field, text) = each(("Name", "Slim II"), ("Condition and fittings", ""))
    editor.type(field, text)
    expect editor.texts(css(".alert")) == [warning]
    editor.type("Asking price", "3500")
    editor.click("Save")
    expect only_email_to("ann", since)[0].starts_with("The name or description has changed")

    tab = winery_tab(market)
    reasons = "The name or description has changed, and the asking price is now below your offer."
    expect tab.has_text(css("#offer-status"), reasons) and changes(tab).size == 2
    for button in ["Approve the new name or description", "Approve it anyway"] { tab.click(button) }
    expect outcome(market) == "with_builder at 4000"
  })
}

test "a winery can't offer or approve from a screen that missed a new description" {
  play(() => {
    market = offered(4_000)
    market.relist(with_gasket())
    seen = market.seen_by(market.winery)
    market.relist(slim_with(2_000, 5_000))
    if each(true, false) { market.relist(with_gasket()) }
    for call in [Server.moves.approve(seen), Server.moves.make_offer(seen, 3_900)] {
      expect market.winery.send(call) fails e and e.code == "changed_elsewhere"
    }

    market.bid(3_900)
    expect outcome(market) == "with_builder at 3900"
  })
}

test "a sale races a new description, and only one of them is saved" {
  play(() => {
    simulate(only: [], () => {
      market = offered(4_000)
      seen = market.seen_by(market.builder)
      change = Edit.of(slim_with(2_000, 5_000), with_gasket())
      _ = tasks.map_index(2, i => match i {
        0 => market.builder.post_call(Server.moves.accept(seen))
        else => market.builder.post_call(Server.tanks.update(market.tank_id, change))
      })

      is_reworded = market.tank().listing == with_gasket()
      expect market.standing() == if is_reworded { :sent_back } else { :accepted }
    })
  })
}

test "a higher asking price sends nothing back, whatever the wording has in it" with test_tabs {
  play(() => {
    market = roomy_market()
    (name, description) = each(("Slim", ""), (" Slim\ntank ", "Dented.\r\n\r\n No lid. \n"))
    market.relist(Listing { ..slim_with(2_000, 5_000), name, description })
    market.bid(4_000)
    market.counter(4_500)
    (editor, since) = (editor_tab(market), after_mail())
    editor.type("Asking price", "5200")
    expect editor.count(css(".alert")) == 0
    editor.click("Save")
    expect market.tank().listing.price == 5_200 and outcome(market) == "countered at 4500"
    expect only_email_to("ann", since).is_empty()
  })
}

test "one save that changes the size, the description and the price gives every reason"
    with test_tabs {
  play(() => {
    market = offered(4_000)
    market.counter(4_500)
    since = after_mail()
    market.relist(with_gasket(capacity: 2_100, price: 3_000))
    expect only_email_to("ann", since)[0]
      == "A measurement and the name or description have changed, so your offer needs your approval."

    tab = winery_tab(market)
    reasons = "A measurement and the name or description have changed, and the asking price is now below your offer."
    expect tab.texts(css(".big-number")) == ["€4,000"]
      and tab.has_text(css("#offer-status"), reasons)
    expect changes(tab) == [
      "Tank capacity: 2,000 L → 2,100 L",
      "The name or description was edited. Both are at the top of this page.",
      "Asking price: €5,000 → €3,000",
      "The counter of €4,500 has lapsed, because the tank's measurements changed.",
    ]

    tab.click("Approve all the changes")
    expect question(tab) == ["€4,000 is more than the asking price of €3,000."]
    tab.click("Approve it anyway")
    expect outcome(market) == "with_builder at 4000"
    expect history(tab)[0] == "You approved the new measurements, and the new name or description"
  })
}

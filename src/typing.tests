// What becomes of a price and a note that are typed before some other button is pressed.
import test_tabs { BrowserTab, css }
import server/scenarios { wait }
import ./fixtures { measure, roomy_cellar, slim_with }
import ./main { play }
import ./markets { Market, offered }
import ./screens { builder_tab, buttons, history, question, winery_tab }

with scenarios

// Ann has offered €4,000, and types this once the tank has turned out smaller.
fn retyped(price: Str) -> (Market, BrowserTab) {
  market = offered(4_000)
  market.relist(slim_with(1_500, 5_000))
  tab = winery_tab(market)
  tab.type("Your price", price)
  tab.type("Note (optional)", "Smaller, so less.")
  (market, tab)
}

test "approving asks about a typed price, and canceling keeps it to send" with test_tabs {
  play(() => {
    (market, tab) = retyped("3000")
    tab.click("Approve the new measurements")
    expect question(tab) == [
      "Approve the offer at €4,000?",
      "You typed “3000”, which won't be sent. The price that stands is €4,000.",
    ]
    tab.click("Cancel")
    expect market.standing() is :sent_back and history(tab) == ["You offered €4,000"]
    expect tab.value("Your price") == "3000" and tab.value("Note (optional)") == "Smaller, so less."

    tab.click("Approve at this price")
    expect market.standing() is :with_builder
    expect history(tab) == ["You offered €3,000", "Smaller, so less.", "You offered €4,000"]
  })
}

test "an approval takes the note, and doesn't ask about the price that stands" with test_tabs {
  play(() => {
    typed = each("3000", "", "4000", " 4,000 ")
    (market, tab) = retyped(typed)
    tab.click("Approve the new measurements")
    if typed == "3000" { tab.click("Approve it anyway") }
    expect market.standing() is :with_builder and market.shown_to(market.builder).price == 4_000
    expect history(tab)
      == ["You approved the new measurements", "Smaller, so less.", "You offered €4,000"]
  })
}

test "the builder is asked once about a typed counter, and a note goes with a decline"
    with test_tabs {
  play(() => {
    market = offered(4_000)
    tab = builder_tab(market)
    tab.type("Your counter", "4800")
    tab.click("Accept €4,000")
    expect question(tab) == [
      "Sell Slim to ann for €4,000?",
      "You typed “4800”, which won't be sent. The price that stands is €4,000. A sale can't be undone.",
    ]
    tab.click("Cancel")

    tab.type("Your counter", "")
    tab.type("Note (optional)", "Sorry, lowest is 4800")
    for button in ["Decline offer", "Decline it"] { tab.click(button) }
    expect history(winery_tab(market))
      == ["The builder declined", "Sorry, lowest is 4800", "You offered €4,000"]
    wait(20s)
    expect not tab.screen().contains("saved")
  })
}

test "Enter sends the typed price, and a note that's too long stops any move" with test_tabs {
  play(() => {
    (market, tab) = retyped("3000")
    tab.type("Note (optional)", "x".repeat(501))
    tab.click(each("Approve the new measurements", "Withdraw offer"))
    expect tab.is_visible("Keep the note to 500 characters.") and market.standing() is :sent_back

    tab.type("Note (optional)", "")
    tab.press_in("Your price", "enter")
    expect history(tab) == ["You offered €3,000", "You offered €4,000"]
  })
}

test "a note stays, and goes with a withdrawal, if the tank stops going in" with test_tabs {
  play(() => {
    (market, tab) = retyped("")
    measure(market.winery, roomy_cellar(ceiling: 2_400))
    wait(20s)
    expect buttons(tab) == ["Withdraw offer"]

    // The first press after a change is stopped, in case she hasn't noticed it.
    for button in ["Withdraw offer", "Withdraw it"] { tab.click(button) }
    expect tab.has_text(css("body"), "has changed since")
    for button in ["Withdraw offer", "Withdraw it"] { tab.click(button) }
    expect history(tab) == ["You withdrew", "Smaller, so less.", "You offered €4,000"]
  })
}

test "the form comes to an open page once there's a move to make" with test_tabs {
  play(() => {
    market = offered(4_000)
    market.take_off()
    tab = winery_tab(market)
    expect tab.count(css(".offer form")) == 0
    market.put_back()
    wait(20s)
    expect buttons(tab) == ["Send new offer"]
  })
}

// ## Every button

// The tab of one side of an open offer, in each state that gives it other buttons or questions.
fn any_open_offer() -> (Market, BrowserTab) {
  market = offered(4_000)
  if each(false, true) { market.counter(4_400) }
  match each("as it was", "smaller", "cheaper") {
    "smaller" => market.relist(slim_with(1_500, 5_000))
    "cheaper" => market.relist(slim_with(2_000, 3_500))
    else => {}
  }

  (market, if each(true, false) { winery_tab(market) } else { builder_tab(market) })
}

// It finds the buttons by itself, so it covers one that's added later.
test "no button drops what was typed, without one question that says so" with test_tabs {
  set_time_limit(5m)
  play(() => {
    (market, tab) = any_open_offer()
    before = market.shown_to(market.winery)
    stands = before.price else panic("it's open")
    typed = each("4200", "42OO")
    button = buttons(tab).get(each(0..3)) else return
    expect buttons(tab).size <= 3
    tab.type(css(".offer input"), typed)
    tab.type("Note (optional)", "By Friday.")
    tab.click(button)
    if tab.is_visible("Enter a whole number.") {
      expect typed == "42OO" and market.shown_to(market.winery) == before
      return
    }

    asked = question(tab).join(" ")
    if not asked.is_empty() {
      tab.click("Cancel")
      expect market.shown_to(market.winery) == before
      expect tab.value(css(".offer input")) == typed
        and tab.value("Note (optional)") == "By Friday."
      for target in [button, css("dialog button:last-of-type")] { tab.click(target) }
    }

    wait(20s)
    steps = market.shown_to(market.winery).steps
    expect steps.size == before.steps.size + 1 and steps.last()?.note == "By Friday."
    if "{steps.last()?.price else 0}" != typed {
      expect steps.last()?.price == stands
      expect asked.contains("“{typed}”, which won't be sent")
      expect asked.contains("The price that stands is €{stands.with_commas()}.")
    }

    expect question(tab).is_empty() and not tab.screen().contains("saved")
    if tab.count(css(".offer textarea")) > 0 { expect tab.value("Note (optional)") == "" }
  })
}

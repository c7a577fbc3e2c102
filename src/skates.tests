// What skates and a hoist do to a tank's report, and to an offer. Each figure was worked out by
// hand.
import test_tabs { css }
import server/scenarios
import ../share/cellar { Cellar }
import ./cellars
import ./fixtures { cellar_of, door, measure, roomy_cellar, slim_tank, squat_tank }
import ./main { play }
import ./markets { roomy_market }
import ./screens { builder_tab, changes, drawn, findings, report_on, verdict_in, winery_tab }

with scenarios

fn with_high_door(skates: Int?, hoist: Int?) -> Cellar {
  Cellar { ..cellar_of([door("Door", 1_400, 2_500)], 3_500), skates, hoist }
}

test "the hoist doesn't count for a tank that travels upright" with test_tabs {
  play(() => {
    tab = report_on(slim_tank(), with_high_door(none, 817))
    expect verdict_in(tab) == ["Goes in upright", "It has 100 mm to spare at the tightest place."]
    expect findings(tab) == ["100 mm to spare", "1,100 mm to spare"]
    expect tab.texts(css(".needs")) == ["Upright, it's 1,200 mm wide and 2,400 mm high."]
  })
}

test "shortfalls count the skates and the hoist" with test_tabs {
  play(() => {
    tab = report_on(slim_tank(), with_high_door(150, 817))
    expect verdict_in(tab) == [
      "Won't go in",
      "Upright: Door is 50 mm too low.",
      "On its side: The ceiling is 1 mm too low to stand it up.",
    ]
    expect findings(tab) == ["50 mm too low", "950 mm to spare"]
    expect tab.is_visible("Upright, it's 1,200 mm wide and 2,550 mm high on 150 mm skates.")
  })
}

test "a tank comes off its skates to be stood up" with test_tabs {
  play(() => {
    tab = report_on(slim_tank(), with_high_door(150, 816))
    expect verdict_in(tab)
      == ["Goes in on its side", "It has under 1 mm to spare at the tightest place."]
    expect tab.texts(css(".needs")) == [
      "End first, it's 1,200 mm wide and 1,350 mm high on 150 mm skates. To be stood up off its skates, its diagonal of 2,684 mm plus 816 mm for the hoist has to clear the ceiling.",
    ]
  })
}

// On its side, the squat tank is 1,800 mm high. Its diagonal is 2,220.36 mm.
test "the lesser room under the ceiling is the one that's shown" with test_tabs {
  play(() => {
    (skates, hoist, finding) = each(
      (400, 0, "79 mm to spare"),
      (440, 0, "60 mm to spare"),
      (440, 30, "only 49 mm to spare"),
      (500, 0, "just too low"),
      (600, 100, "100 mm too low"),
      (600, 200, "121 mm too low to stand it up"),
    )
    tab = report_on(squat_tank(), Cellar { ..roomy_cellar(ceiling: 2_300), skates, hoist })
    tab.click("On its side")
    expect findings(tab).last() == finding
  })
}

test "the drawings show what was added, to scale" with test_tabs {
  play(() => {
    tab = report_on(slim_tank(), with_high_door(150, 816))
    expect tab.texts(css(".added")) == ["on 150 mm skates", "with 816 mm for the hoist"]
    expect drawn(tab, 1, ".skates", "height") == "150"
    expect drawn(tab, 1, ".load", "transform") == "translate(0 -150)"
    expect drawn(tab, 2, ".hoist", "y") == "-3500" and drawn(tab, 2, ".hoist", "height") == "816"
    expect tab.count(css(".skates")) == 1

    tab.click("Upright")
    expect tab.texts(css(".added")) == ["on 150 mm skates", "on 150 mm skates"]
    expect tab.count(css(".skates")) == 2 and tab.count(css(".hoist")) == 0
  })
}

test "a tank that's highest on its skates is drawn on them under the ceiling" with test_tabs {
  play(() => {
    tab = report_on(squat_tank(), Cellar { ..roomy_cellar(ceiling: 2_000), skates: 1_000 })
    tab.click("On its side")
    expect drawn(tab, 2, ".load", "transform") == "translate(0 -1000)"

    // The picture has room for all 2,800 mm of it.
    expect drawn(tab, 2, ".scene", "viewBox") == "-1687 -3375 3375 3375"
    expect tab.count(css(".rising")) == 0
  })
}

test "the form counts tanks as skates and a hoist are typed, and keeps them until they're saved"
    with test_tabs {
  play(() => {
    market = roomy_market()
    measure(market.winery, with_high_door(none, none))
    market.bid(3_500)
    tab = market.winery.open_tab("/cellar")
    tab.type("Height of skates", "0")
    expect tab.count(css(".alert.warning")) == 0
    tab.type("Room for the hoist", "817")
    expect tab.texts(css(".big-number")) == ["1 of 1 tank"]
    expect tab.is_visible("Saving this sends 1 open offer back for approval.")
    tab.type("Height of skates", "150")
    expect tab.texts(css(".big-number")) == ["0 of 1 tank"]

    tab.reload()
    tab.click("Save measurements")
    expect market.winery.send(Server.cellars.mine()) == with_high_door(150, 817)
    tab.click("My cellar")
    tab.type("Height of skates", "")
    tab.click("Save measurements")
    expect market.winery.send(Server.cellars.mine()) == with_high_door(none, 817)
  })
}

test "the form explains a figure that's out of range, and saves those at the limits"
    with test_tabs {
  play(() => {
    ann = roomy_market().winery
    tab = ann.open_tab("/cellar")
    (field, typed, message) = each(
      ("Height of skates", "-1", "Enter a height in millimeters, from 0 to 1,000."),
      ("Height of skates", "1001", "Enter a height in millimeters, from 0 to 1,000."),
      ("Room for the hoist", "3001", "Enter the room in millimeters, from 0 to 3,000."),
    )
    tab.type(field, typed)
    tab.click("Save measurements")
    expect tab.is_visible(message) and ann.send(Server.cellars.mine()) == roomy_cellar()

    tab.type("Height of skates", "1000")
    tab.type("Room for the hoist", "3000")
    tab.click("Save measurements")
    expect ann.send(Server.cellars.mine())
      == Cellar { ..roomy_cellar(), skates: 1_000, hoist: 3_000 }
  })
}

test "new skates or room for the hoist send an offer back, and are listed" with test_tabs {
  play(() => {
    market = roomy_market()
    market.bid(3_500)
    (cellar, line) = each(
      (Cellar { ..roomy_cellar(), skates: 100 }, "Skates: 0 mm → 100 mm"),
      (Cellar { ..roomy_cellar(), hoist: 1_200 }, "Room for the hoist: 0 mm → 1,200 mm"),
    )
    measure(market.winery, cellar)
    expect market.standing() is :sent_back
    for tab in [winery_tab(market), builder_tab(market)] { expect changes(tab) == [line] }
  })
}

test "0 is the same as empty, and sends nothing back" {
  play(() => {
    market = roomy_market()
    market.bid(3_500)
    measure(market.winery, Cellar { ..roomy_cellar(), skates: 0, hoist: 0 })
    measure(market.winery, roomy_cellar())
    expect market.standing() is :with_builder
  })
}

// What corners do to a tank's report, and to an offer. Each figure was worked out by hand.
import test_tabs { css }
import server/scenarios { wait }
import ../share/cellar { Cellar, Place }
import ./fixtures {
  cellar_of, corner, door, measure, offer_on, slim_tank, squat_tank, winery_with_cellar,
}
import ./main { play }
import ./markets { roomy_market }
import ./screens {
  builder_tab, buttons, changes, drawn, findings, report_on, verdict_in, winery_tab,
}

with scenarios

// The slim tank only gets through this on its side, with 200 mm to spare.
fn low_door() -> Place { door("Door", 1_400, 2_000) }

fn with_press_room(before: Int, after: Int, headroom: Int? = none) -> Cellar {
  cellar_of([low_door(), corner("Press room", before, after, headroom: headroom)], 3_500)
}

test "a tank that's too long to turn can't be offered on, until the corner is wider"
    with test_tabs {
  play(() => {
    market = roomy_market()
    measure(market.winery, with_press_room(1_500, 1_500))
    tab = winery_tab(market)
    expect verdict_in(tab) == [
      "Won't go in",
      "Upright: Door is 400 mm too low.",
      "On its side: The tank is 600 mm too long to turn at Press room.",
    ]
    expect buttons(tab).is_empty()
    expect market.bid(3_500) fails e and e.message == "This tank won't go into the cellar."

    measure(market.winery, with_press_room(1_800, 1_800))
    tab.reload()
    expect verdict_in(tab)
      == ["Goes in on its side", "It has 200 mm to spare at the tightest place."]
    expect findings(tab) == ["200 mm to spare", "240 mm to spare", "816 mm to spare"]
    market.bid(3_500)
  })
}

test "a corner's room counts toward the tightest place" with test_tabs {
  play(() => {
    (before, after, finding, marked) = each(
      (2_100, 1_500, "just too long to turn", 0),
      (1_500, 2_101, "only 1 mm to spare", 1),
      (2_100, 1_501, "only 1 mm to spare", 1),
      (2_150, 1_500, "50 mm to spare", 0),
    )
    tab = report_on(slim_tank(), with_press_room(before, after))
    expect tab.has_text(css(".verdict"), " {finding} at ")
    expect tab.count(css(".verdict.tight")) == marked
    tab.click("On its side")
    expect findings(tab)[1].ends_with(finding)
    expect tab.count(css(".checkpoints .tight")) == marked
  })
}

test "each pose names the first thing that stops it, and a narrow corner says nothing of length"
    with test_tabs {
  play(() => {
    yard = corner("Yard", 1_100, 1_800)
    (way_in, upright) = each(
      ([copy yard, low_door()], "Yard is 100 mm too narrow."),
      ([low_door(), copy yard], "Door is 400 mm too low."),
    )
    tab = report_on(slim_tank(), cellar_of(way_in, 3_500))
    expect verdict_in(tab)
      == ["Won't go in", "Upright: {upright}", "On its side: Yard is 100 mm too narrow."]
    tab.click("On its side")
    expect not tab.screen().contains("too long")
  })
}

test "an upright tank needs no length to turn, but does need headroom" with test_tabs {
  play(() => {
    headroom = each(2_600, 2_300)
    way_in = [door("Door", 3_000, 3_000), corner("Hall", 1_250, 1_300, headroom: headroom)]
    tab = report_on(slim_tank(), cellar_of(way_in, 3_500))
    expect tab.texts(css(".checkpoints .muted"))[1]
      == "1,250 then 1,300 mm wide, {headroom.with_commas()} mm high"
    if headroom == 2_600 {
      expect verdict_in(tab) == ["Goes in upright", "It has 50 mm to spare at the tightest place."]
    } else {
      expect verdict_in(tab) == [
        "Won't go in",
        "Upright: Hall is 100 mm too low.",
        "On its side: The tank is 1,250 mm too long to turn at Hall.",
      ]
    }
  })
}

test "a corner gives each of its shortfalls" with test_tabs {
  play(() => {
    (width, headroom, finding) = each(
      (1_500, 1_100, "100 mm too low, and the tank is 600 mm too long to turn"),
      (1_200, 1_150, "just too narrow and 50 mm too low"),
      (1_800, 1_200, "just too low"),
    )
    tab = report_on(slim_tank(), with_press_room(width, width, headroom: headroom))
    expect verdict_in(tab).last() == "On its side: Press room is {finding}."
    tab.click("On its side")
    expect findings(tab)[1] == finding
  })
}

test "a squat tank turns like a wheel, and its skates can stop it under the ceiling"
    with test_tabs {
  play(() => {
    way_in = [door("Door", 1_400, 2_400), corner("Hall", 1_600, 1_600, headroom: 2_400)]
    skates = each(0, 500)
    tab = report_on(squat_tank(), Cellar { ..cellar_of(way_in, 2_300), skates })
    tab.click("On its side")
    expect tab.has_text(css(".needs"), "like a wheel")
    if skates == 0 {
      expect verdict_in(tab)[0] == "Goes in on its side"
      expect findings(tab) == ["100 mm to spare", "80 mm to spare", "79 mm to spare"]
    } else {
      expect verdict_in(tab).last() == "On its side: The ceiling is just too low."
      expect findings(tab) == ["100 mm to spare", "80 mm to spare", "just too low"]
      expect tab.count(css(".added", text: "on 500 mm skates")) == 3
    }
  })
}

// ## Drawings

test "a corner is drawn from above, in its place and to the scale of the rest" with test_tabs {
  play(() => {
    way_in = [corner("Yard", 2_100, 1_600), low_door(), corner("Hall", 1_800, 1_800)]
    tab = report_on(slim_tank(), cellar_of(way_in, 3_200))
    expect tab.texts(css(".checkpoints h3")) == ["Yard", "Door", "Hall", "Ceiling"]
    expect drawn(tab, each(1, 2, 3, 4), ".scene", "viewBox") == "-1800 -3600 3600 3600"
    expect drawn(tab, 1, ".limit", "d") == "M 0 3600 V 0 H 3600 M 2100 3600 V 1600 H 3600"

    // Between equal passages, it's tightest halfway around, where 2,400 mm spans 1,697 each way.
    expect drawn(tab, 3, ".turning", "transform") == "translate(0 1697) rotate(-45)"
    expect drawn(tab, 3, ".guide", "width") == "2400"
      and drawn(tab, 3, ".guide", "height") == "1200"

    tab.click("Upright")
    expect drawn(tab, 1, "circle.steel", "r") == "600"
    expect drawn(tab, 1, "circle.steel", "cx") == "1050"
      and drawn(tab, 1, "circle.steel", "cy") == "800"
  })
}

test "a squat tank is drawn turning with its diameter along the way" with test_tabs {
  play(() => {
    tab = report_on(squat_tank(), with_press_room(1_600, 1_600))
    expect drawn(tab, 2, ".guide", "width") == "1800"
      and drawn(tab, 2, ".guide", "height") == "1300"
    expect drawn(tab, 2, ".turning > g", "transform") == "translate(900 1300)"
  })
}

test "a wide yard is cropped at its outer wall, so that the turn still shows" with test_tabs {
  play(() => {
    tab = report_on(slim_tank(), with_press_room(30_000, 1_800))
    expect drawn(tab, 2, ".scene", "viewBox") == "-3019 -6039 6039 6039"
    expect drawn(tab, 2, ".limit", "d") == "M -25169 6039 V 0 H 6039 M 4831 6039 V 1800 H 6039"
  })
}

// ## Offers

test "a corner and skates send back just their winery's offer, and a sale keeps them"
    with test_tabs {
  play(() => {
    (market, bo) = (roomy_market(), winery_with_cellar("bo"))
    plain = cellar_of([low_door()], 3_500)
    for winery in [copy market.winery, copy bo] {
      measure(winery, plain)
      market.offer(winery, 3_500)
    }

    market.counter(4_000)
    bos_tab = bo.open_tab("/tanks/{market.tank_id}")
    (bos_offer, bos_screen) = (offer_on(bo, market.tank_id), bos_tab.screen())

    var cellar = Cellar { ..with_press_room(1_800, 1_800), skates: 100 }
    measure(market.winery, cellar)
    expect market.standing() is :sent_back and market.shown_to(market.winery).price == 4_000
    for tab in [winery_tab(market), builder_tab(market)] {
      expect changes(tab) == ["Press room was added.", "Skates: 0 mm → 100 mm"]
    }

    wait(20s)
    expect offer_on(bo, market.tank_id) == bos_offer and bos_tab.screen() == bos_screen

    market.approve()
    cellar.way_in[1].name = "Press house"
    measure(market.winery, cellar)
    expect market.standing() is :countered

    measure(market.winery, Cellar { ..with_press_room(1_500, 1_500), skates: 100 })
    expect market.approve() fails e and e.message == "This tank won't go into the cellar."
    expect market.accept(market.winery) fails e and e.kind is :invalid
    expect buttons(winery_tab(market)) == ["Withdraw offer"]

    measure(market.winery, cellar)
    market.approve()
    market.accept(market.winery)
    measure(market.winery, plain)
    for tab in [winery_tab(market), builder_tab(market)] {
      expect tab.texts(css(".big-number")) == ["€4,000"] and tab.is_visible("Agreed price")
      expect tab.texts(css(".checkpoints h3")) == ["Door", "Press house", "Ceiling"]
      expect tab.has_text(css(".needs"), "on 100 mm skates")
    }
  })
}

fn hall(before: Int, after: Int, headroom: Int? = none) -> Place {
  Place { ..corner("Hall", before, after, headroom: headroom), id: 1 }
}

// Ann offers with the first way in, and then saves the second. This is what her screen lists.
fn listed_after(was: List<Place>, now: List<Place>) -> List<Text> {
  market = roomy_market()
  measure(market.winery, Cellar { way_in: was, ceiling: 3_500 })
  market.bid(3_500)
  measure(market.winery, Cellar { way_in: now, ceiling: 3_500 })
  changes(winery_tab(market))
}

test "each of a corner's figures is a measurement, and is listed by name" with test_tabs {
  play(() => {
    (later, line) = each(
      (hall(1_900, 1_900, headroom: 2_000), "Hall width before the turn: 1,800 mm → 1,900 mm"),
      (hall(1_800, 1_800, headroom: 2_000), "Hall width after the turn: 1,900 mm → 1,800 mm"),
      (hall(1_800, 1_900, headroom: 2_001), "Hall headroom: 2,000 mm → 2,001 mm"),
      (hall(1_800, 1_900), "Hall headroom: 2,000 mm → outdoors"),
      (Place { ..door("Hall", 1_800, 1_900), id: 1 }, "Hall is now a doorway."),
    )
    expect listed_after([low_door(), hall(1_800, 1_900, headroom: 2_000)], [low_door(), later])
      == [line]
  })
}

test "removing a corner sends an offer back" with test_tabs {
  play(() => {
    expect listed_after([low_door(), hall(1_800, 1_900)], [low_door()]) == ["Hall was removed."]
  })
}

test "a corner that's replaced by one with the same figures sends nothing back" with test_tabs {
  play(() => {
    twin = Place { ..corner("Yard", 1_800, 1_900), id: 2 }
    expect listed_after([low_door(), hall(1_800, 1_900)], [low_door(), twin]).is_empty()
  })
}

test "a new order only sends an offer back if a tank would meet other figures" with test_tabs {
  play(() => {
    (first, twin) = (hall(1_800, 1_900), Place { ..corner("Yard", 1_800, 1_900), id: 2 })
    was: List<Place> = [low_door(), copy first, copy twin]
    if each(true, false) {
      expect listed_after(was, [low_door(), twin, first]).is_empty()
    } else {
      expect listed_after(was, [first, low_door(), twin])
        == ["The way in is in another order: Hall, then Door, then Yard."]
    }
  })
}

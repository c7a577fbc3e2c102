// The figures and the drawings on a tank's page. Each was worked out by hand.
import test_tabs { BrowserTab, css }
import server/scenarios
import ../share/listing { Listing }
import ./account { joined, signed_in }
import ./fixtures { cellar_of, door, list_tank, listing_of, measure, narrow_cellar, slim_tank }
import ./main { play }
import ./screens { drawn, report_on }

fn open_report(listing: Listing, ceiling: Int = 2_900) -> BrowserTab {
  report_on(listing, narrow_cellar(ceiling: ceiling))
}

test "the report opens on the way that works, and has the other too" with scenarios, test_tabs {
  play(() => {
    tab = open_report(slim_tank())
    expect tab.texts(css(".checkpoints h3")) == ["Gate", "Cellar door", "Ceiling"]
    expect tab.texts(css(".checkpoints .muted"))
      == ["3,000 × 2,800 mm", "1,400 × 2,100 mm", "2,900 mm high"]
    expect tab.has_text(css(".needs"), "1,200 mm wide and 1,200 mm high")
    expect tab.has_text(css(".needs"), "diagonal of 2,684 mm")
    expect tab.texts(css(".finding")) == ["1,600 mm to spare", "200 mm to spare", "216 mm to spare"]

    tab.click("Upright")
    expect tab.has_text(css(".needs"), "1,200 mm wide and 2,400 mm high")
    expect tab.texts(css(".finding")) == ["400 mm to spare", "300 mm too low", "500 mm to spare"]
    expect tab.texts(css(".checkpoints .stopped h3")) == ["Cellar door"]
  })
}

test "the openings and the tank are drawn to one scale" with scenarios, test_tabs {
  play(() => {
    tab = open_report(slim_tank())
    expect drawn(tab, each(1, 2, 3), ".scene", "viewBox") == "-1687 -3375 3375 3375"
    expect drawn(tab, 2, ".limit", "d") == "M -700 0 V -2100 H 700 V 0"
    expect drawn(tab, 2, ".opening", "width") == "1400"
      and drawn(tab, 2, ".opening", "height") == "2100"
    expect drawn(tab, 2, "circle.steel", "r") == "600"
    expect drawn(tab, 3, ".limit", "d") == "M -1687 -2900 H 1687"
    expect drawn(tab, 3, ".diagonal", "d") == "M 0 0 V -2684"
    expect drawn(tab, 3, ".rising", "transform") == "rotate(26.6) translate(-600 0)"

    tab.click("Upright")
    expect drawn(tab, 2, ".jacket", "width") == "1200"
    expect drawn(tab, 2, ".lid", "y") == "-2400"
  })
}

test "a squat tank is shown going through like a wheel" with scenarios, test_tabs {
  play(() => {
    tab = open_report(listing_of("Vat", 1_800, 1_150, 1_700, 2_600))
    expect tab.has_text(css(".needs"), "like a wheel, it's 1,150 mm wide and 1,700 mm high")
    expect tab.texts(css(".finding")) == ["1,100 mm to spare", "250 mm to spare", "847 mm to spare"]
    expect drawn(tab, 2, ".load > g", "transform") == "translate(-575 -850) rotate(90)"
  })
}

// The slim tank's diagonal is 2,683.28 mm, so a ceiling of 2,733 mm leaves it 49.72.
test "under 50 mm is marked as tight, however little under" with scenarios, test_tabs {
  play(() => {
    (ceiling, words, marked) = each(
      (2_684, "under 1 mm to spare", 1),
      (2_733, "only 49 mm to spare", 1),
      (2_734, "50 mm to spare", 0),
    )
    tab = open_report(slim_tank(), ceiling: ceiling)
    expect tab.is_visible("It has {words} at the tightest place.")
    expect tab.texts(css(".finding")) == ["1,600 mm to spare", "200 mm to spare", words]
    expect tab.count(css(".verdict.tight")) == marked
    expect tab.count(css(".checkpoints .tight")) == marked
  })
}

test "room is rounded down, and a diagonal and a shortfall up" with scenarios, test_tabs {
  play(() => {
    (ann, id) = (joined("ann"), list_tank(signed_in("admin"), slim_tank()))
    (ceiling, finding, look) = each(
      (2_734, "50 mm to spare", "passes"),
      (2_733, "only 49 mm to spare", "passes tight"),
      (2_685, "only 1 mm to spare", "passes tight"),
      (2_684, "under 1 mm to spare", "passes tight"),
      (2_683, "1 mm too low to stand it up", "stopped"),
    )
    measure(ann, cellar_of([door("Gate", 1_400, 2_000)], ceiling))
    expect ann.open_tab("/").has_text(css(".verdict"), " {finding}")

    tab = ann.open_tab("/tanks/{id}")
    expect tab.has_text(css(".verdict"), " {finding}")
    tab.click("On its side")
    expect tab.has_text(css(".needs"), "diagonal of 2,684 mm")
    expect tab.texts(css(".finding")) == ["200 mm to spare", finding]
    expect tab.attribute(css(".checkpoints > li:nth-child(2)"), "class") == look
  })
}

test "a diagonal that's a whole number isn't rounded" with scenarios, test_tabs {
  play(() => {
    (ceiling, finding) = each((2_501, "only 1 mm to spare"), (2_500, "just too low to stand it up"))
    tab = open_report(listing_of("Thin", 800, 2_400, 700, 2_000), ceiling: ceiling)
    tab.click("On its side")
    expect tab.has_text(css(".needs"), "diagonal of 2,500 mm")
    expect tab.texts(css(".finding"))[2] == finding
  })
}

test "a doorway is tight with 49 mm to spare, and not with 50 or with none"
    with scenarios, test_tabs {
  play(() => {
    (diameter, finding, marked) = each(
      (1_350, "50 mm to spare", 0),
      (1_351, "only 49 mm to spare", 1),
      (1_400, "just too narrow", 0),
    )
    tab = open_report(listing_of("Snug", 1_500, 2_000, diameter, 2_000))
    expect tab.texts(css(".finding"))[1] == finding
    expect tab.count(css(".verdict.tight")) == marked
    expect tab.count(css(".checkpoints .tight")) == marked
  })
}

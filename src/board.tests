// What a winery sees on the board. Each figure was worked out by hand.
import test_tabs { BrowserTab, css }
import server/scenarios { TestClient, becomes_true }
import ./account { joined, signed_in }
import ./fixtures { list_tank, listing_of, measure, narrow_cellar, slim_tank, wide_tank }
import ./main { play }

// The narrow cellar has a gate of 3,000 by 2,800, a door of 1,400 by 2,100 and a ceiling of 2,900.
fn stock_board(builder: TestClient) {
  listings = [
    listing_of("Small", 1_000, 1_800, 1_000, 5_000),
    slim_tank(),
    wide_tank(),
    listing_of("Long", 2_500, 2_850, 1_200, 3_000),
    listing_of("Snug", 1_500, 2_000, 1_380, 2_000),
    listing_of("Exact", 2_200, 2_000, 1_400, 7_000),
  ]
  for listing in listings { _ = list_tank(builder, listing) }
}

fn names(tab: BrowserTab) -> List<Text> { tab.texts(css(".tank-card h3")) }

test "the board says how each tank goes in, or what stops it" with scenarios, test_tabs {
  play(() => {
    stock_board(signed_in("admin"))
    ann = joined("ann")
    measure(ann, narrow_cellar())
    tab = ann.open_tab("/")
    expect tab.is_visible("3 of 6 tanks will go into your cellar.")
    expect names(tab) == ["Snug", "Slim", "Small", "Exact", "Long", "Wide"]
    expect tab.texts(css(".verdict > *")) == [
      "Goes in upright",
      "It has only 20 mm to spare at the tightest place.",
      "Goes in on its side",
      "It has 200 mm to spare at the tightest place.",
      "Goes in upright",
      "It has 300 mm to spare at the tightest place.",
      "Won't go in",
      "Upright: Cellar door is just too narrow.",
      "On its side: Cellar door is just too narrow.",
      "Won't go in",
      "Upright: Gate is 50 mm too low.",
      "On its side: The ceiling is 193 mm too low to stand it up.",
      "Won't go in",
      "Upright: Cellar door is 400 mm too narrow and 400 mm too low.",
      "On its side: Cellar door is 400 mm too narrow.",
    ]
  })
}

test "a winery with no measurements is asked for them, and can still browse"
    with scenarios, test_tabs {
  play(() => {
    stock_board(signed_in("admin"))
    tab = joined("ann").open_tab("/")
    expect tab.is_visible("Enter measurements") and tab.count(css(".verdict")) == 0
    tab.type("Order", "cheapest")
    expect names(tab) == ["Snug", "Long", "Slim", "Small", "Exact", "Wide"]
    tab.type("Order", "largest")
    expect names(tab) == ["Wide", "Long", "Exact", "Slim", "Snug", "Small"]
    tab.type("Order", "smallest")
    expect names(tab) == ["Small", "Snug", "Slim", "Exact", "Long", "Wide"]
  })
}

test "an empty board says so, and a new tank appears by itself" with scenarios, test_tabs {
  play(() => {
    tab = joined("ann").open_tab("/")
    expect tab.has_text(css(".empty"), "There are no tanks for sale just now.")
    _ = list_tank(signed_in("admin"), slim_tank())
    expect becomes_true(15s, () => names(tab) == ["Slim"])
    expect tab.texts(css(".headline span")) == ["2,000 L", "€4,500"]
    expect tab.is_visible("2,400 mm high, 1,200 mm across")
  })
}

// The lists and the totals of offers. Each was worked out by hand.
import calls { Seen }
import test_tabs { BrowserTab, css }
import server/scenarios { TestClient, wait }
import ./account { joined, signed_in }
import ./fixtures { list_tank, listing_of, offer_on, winery_with_cellar }
import ./main { play }
import ./markets { Market, open_market }
import ./moves
import ./screens { editor_tab }

with scenarios

// Ann has bought Small for €1,900, which Bo wanted too. On Slim, Ann has a counter of €4,200 to
// answer, Bo has offered €3,500 and Cy has withdrawn €4,400.
fn busy_market() -> (Market, TestClient) {
  (slim, bo, cy) = (open_market(), winery_with_cellar("bo"), winery_with_cellar("cy"))
  slim.offer(bo, 3_500)
  wait(1m)
  slim.bid(3_000)
  slim.counter(4_200)

  tank_id = list_tank(slim.builder, listing_of("Small", 1_000, 1_800, 1_000, 2_000))
  small = Market { ..slim, tank_id }
  wait(1m)
  small.offer(bo, 1_500)
  small.bid(1_700)
  small.counter(1_900)
  wait(1m)
  small.accept(small.winery)

  wait(1m)
  slim.offer(cy, 4_400)
  cy.send(Server.moves.withdraw(Seen.of(offer_on(cy, slim.tank_id).terms)))
  (slim, bo)
}

fn column(tab: BrowserTab, number: Int) -> List<Text> { tab.texts(css("td:nth-child({number})")) }

test "the builder sees every offer, with those that need an answer first" with test_tabs {
  play(() => {
    (market, _) = busy_market()
    tab = market.builder.open_tab("/offers")
    expect tab.texts(css(".stats dd")) == ["1", "2", "1", "€1,900"]
    expect tab.texts(css("nav .badge")) == ["1"]
    expect column(tab, 1) == ["Slim", "Slim", "Slim", "Small", "Small"]
    expect column(tab, 2) == ["bo", "ann", "cy", "ann", "bo"]
    expect column(tab, 3) == ["€4,500", "€4,500", "€4,500", "€2,000", "€2,000"]
    expect column(tab, 4) == ["€3,500", "€4,200", "€4,400", "€1,900", "€1,500"]
    expect column(tab, 5)
      == ["Needs your answer", "Countered", "Withdrawn", "Sold", "Sold to another"]

    tab.visit("/tanks/{market.tank_id}")
    expect column(tab, 1) == ["bo", "ann", "cy"]
    tab.click("bo")
    expect tab.is_visible("Accept €3,500") and tab.is_visible("bo@example.com")
  })
}

test "a winery sees just its own offers" with test_tabs {
  play(() => {
    (market, bo) = busy_market()
    tab = market.winery.open_tab("/offers")
    expect tab.texts(css(".stats dd")) == ["1", "1", "1", "€1,900"]
    expect column(tab, 3) == ["€4,200", "€1,900"]
      and column(tab, 4) == ["Needs your answer", "Bought"]
    tab.click("Slim")
    expect tab.is_visible("Accept €4,200")

    bos_tab = bo.open_tab("/offers")
    expect bos_tab.texts(css(".stats dd")) == ["0", "1", "0", "€0"]
    expect bos_tab.count(css("nav .badge")) == 0
  })
}

test "with no offers, each side is told so" with test_tabs {
  play(() => {
    expect signed_in("admin").open_tab("/offers").is_visible("No winery has made an offer yet.")
    expect joined("ann").open_tab("/offers").has_text(css(".empty"), "You haven't made an offer")
  })
}

test "the stock counts open offers and gives sale prices, and the board marks a winery's own"
    with test_tabs {
  play(() => {
    (market, _) = busy_market()
    stock = market.builder.open_tab("/")
    expect column(stock, 1) == ["Small", "Slim"] and column(stock, 6) == ["0", "2"]
    expect column(stock, 7) == ["€1,900", ""] and column(stock, 8) == ["Sold", "For sale"]

    _ = list_tank(market.builder, listing_of("New", 500, 1_000, 900, 700))
    board = market.winery.open_tab("/")
    expect board.texts(css(".tank-card:has(.badge) h3")) == ["Slim"]
    expect board.texts(css(".tank-card .badge")) == ["Needs your answer"]
  })
}

test "a form warns before a new measurement sends offers back" with test_tabs {
  play(() => {
    (market, _) = busy_market()
    editor = editor_tab(market)
    editor.type("Asking price", "4000")
    expect editor.count(css(".alert")) == 0
    editor.type("Diameter", "1250")
    expect editor.is_visible("Saving this sends 2 open offers back for approval.")

    cellar = market.winery.open_tab("/cellar")
    cellar.type("Doorway 1", "Yard gate")
    expect cellar.count(css(".alert")) == 0
    cellar.type("Ceiling height", "3000")
    expect cellar.is_visible("Saving this sends 1 open offer back for approval.")
  })
}

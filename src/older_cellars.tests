// before_corners/ is a store that commit 77d7b1d saved in a scene, when a cellar had only doorways
// and a ceiling. Ann offered €3,500 on each of four tanks of the slim one's size.
//
//   Sold       The builder accepted, while her ceiling was 2,900 mm.
//   Sent back  She offered, and then changed her ceiling to 3,000 mm.
//   Slim       She offered after that.
//   Countered  As Slim, and the builder countered €4,000.
import test_tabs { css }
import server/scenarios
import ./cellars
import ./fixtures { narrow_cellar }
import ./markets { outcomes }
import ./older_stores { play_on, saved_market }
import ./screens { changes, winery_tab }

with scenarios

const as_saved: List<Text> = [
  "Countered: countered at 4000",
  "Sent back: sent_back at 3500",
  "Slim: with_builder at 3500",
  "Sold: accepted at 3500",
]

test "older offers stand as they did, even after their cellar's form is saved untouched"
    with test_tabs {
  play_on(:before_corners, () => {
    market = saved_market("Countered")
    ann = market.winery
    expect outcomes(ann) == as_saved
    tab = ann.open_tab("/cellar")
    expect tab.count(css(".alert")) == 0
    tab.click("Save measurements")
    expect tab.is_visible("Your measurements are saved.")

    scenarios.kill()
    scenarios.start([])
    expect outcomes(ann) == as_saved
    expect ann.send(Server.cellars.mine()) == narrow_cellar(ceiling: 3_000)
    buying = winery_tab(market)
    for button in ["Accept €4,000", "Buy it"] { buying.click(button) }
    expect market.standing() is :accepted
  })
}

test "an older approval has just the figures that it was saved with" with test_tabs {
  play_on(:before_corners, () => {
    sale = saved_market("Sold")
    expect sale.shown_to(sale.winery).measurements?.cellar == narrow_cellar()
    tab = winery_tab(saved_market("Sent back"))
    expect changes(tab) == ["Ceiling: 2,900 mm → 3,000 mm"]
    expect tab.texts(css(".finding")) == ["1,600 mm to spare", "200 mm to spare", "316 mm to spare"]
  })
}

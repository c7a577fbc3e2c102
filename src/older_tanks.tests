// before_put_back/ is a store that commit b6bf3dd saved in a scene, when a tank couldn't be put
// back. Ann offered €4,000 on each of three tanks that asked €5,000.
//
//   Offered  The tank was then taken off.
//   Lapsed   The builder countered €4,500, changed its capacity and took it off.
//   Open     Nothing more happened.
import server/scenarios
import ./inbox { after_mail, only_email_to }
import ./markets { outcomes }
import ./older_stores { play_on, saved_market }

with scenarios

const as_saved: List<Text> = [
  "Lapsed: taken_off at 4000",
  "Offered: taken_off at 4000",
  "Open: with_builder at 4000",
]

test "older offers stand as they did, and an open one can be accepted" {
  play_on(:before_put_back, () => {
    market = saved_market("Open")
    expect outcomes(market.winery) == as_saved
    market.accept(market.builder)
    expect market.standing() is :accepted
  })
}

test "a tank that left before today is put back, and its offer stays ended through a restart" {
  play_on(:before_put_back, () => {
    market = saved_market(each("Offered", "Lapsed"))
    since = after_mail()
    market.put_back()
    expect only_email_to("ann", since)[0] == "A tank that you offered on is for sale again."
    scenarios.kill()
    scenarios.start([])
    expect market.tank().availability is :for_sale and outcomes(market.winery) == as_saved
    market.bid(3_900)
    expect market.standing() is :with_builder and market.shown_to(market.builder).price == 3_900
  })
}

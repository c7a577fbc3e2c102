// before_put_back/ is a store that commit b6bf3dd saved in a scene, when a tank couldn't be put
// back. Ann offered €4,000 on each of three tanks that asked €5,000.
//
//   Offered  The tank was then taken off.
//   Lapsed   The builder countered €4,500, changed its capacity and took it off.
//   Open     Nothing more happened.
import server/scenarios
import ./account { signed_in }
import ./inbox { after_mail, only_email_to }
import ./main { play_with_files }
import ./markets { Market, outcomes }
import ./offers

with scenarios

const first_file: [u8] = embed "before_put_back/state.0"
const second_file: [u8] = embed "before_put_back/state.1"

fn play_on_older(tank: Str, scene: fn(Market)) {
  play_with_files([("data/state.0", first_file), ("data/state.1", second_file)], () => {
    // Every scene gives its calls the same keys, and the store remembers those for a day.
    scenarios.wait(48h)
    (builder, ann) = (signed_in("admin"), signed_in("ann"))
    listed = ann.send(Server.offers.list())
    offer = listed.first_where(it => it.tank == tank) else panic("it wasn't saved")
    scene(Market { builder, winery: ann, winery_id: offer.winery_id, tank_id: offer.tank_id })
  })
}

const as_saved: List<Text> = [
  "Lapsed: taken_off at 4000",
  "Offered: taken_off at 4000",
  "Open: with_builder at 4000",
]

test "older offers stand as they did, and an open one can be accepted" {
  play_on_older("Open", market => {
    expect outcomes(market.winery) == as_saved
    market.accept(market.builder)
    expect market.standing() is :accepted
  })
}

test "a tank that left before today is put back, and its offer stays ended through a restart" {
  play_on_older(each("Offered", "Lapsed"), market => {
    since = after_mail()
    market.put_back()
    expect only_email_to("ann", since)[0] == "A tank that you offered on is for sale again."
    scenarios.kill()
    scenarios.start([])
    expect market.tank().availability is :for_sale and outcomes(market.winery) == as_saved
    market.bid(3_900)
    expect market.standing() is :with_builder and market.shown_to(market.builder).price == 3_900
  })
}

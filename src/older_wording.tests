// before_wording/ is a store that commit 894e7aa saved in a scene, when a new name or description
// sent nothing back. Ann offered €4,000 on a tank, approved a cut in its price and then a new
// capacity. After that it was renamed "Renamed", and described as "Dented".
import test_tabs { css }
import server/scenarios
import ../share/listing { Listing }
import ./account { signed_in }
import ./fixtures { Market }
import ./main { play_with_files }
import ./offer_panel { winery_tab }
import ./offers

with scenarios

const first_file: [u8] = embed "before_wording/state.0"
const second_file: [u8] = embed "before_wording/state.1"

pub fn play_on_older(scene: fn()) {
  play_with_files([("data/state.0", first_file), ("data/state.1", second_file)], scene)
}

pub fn older_market(tank: Str) -> Market {
  // Every scene gives its calls the same keys, and the store remembers those for a day.
  scenarios.wait(48h)
  (builder, ann) = (signed_in("admin"), signed_in("ann"))
  listed = ann.send(Server.offers.list())
  offer = listed.first_where(it => it.tank == tank) else panic("it wasn't saved")
  Market { builder, ann, ann_id: offer.winery_id, tank_id: offer.tank_id }
}

test "an older offer counts as made on the wording that its tank had at the upgrade"
    with test_tabs {
  play_on_older(() => {
    market = older_market("Renamed")
    expect market.standing() is :with_builder
    expect winery_tab(market).texts(css(".history p")) == [
      "You approved the new measurements",
      "You approved the offer as it stood",
      "You offered €4,000",
    ]

    if each(false, true) {
      market.relist(Listing { ..market.tank().listing, name: "Slim" })
      scenarios.kill()
      scenarios.start([])
      expect market.standing() is :sent_back
      market.approve()
    }

    market.accept(market.builder)
    expect market.standing() is :accepted
  })
}

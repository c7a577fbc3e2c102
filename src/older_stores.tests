// Opens the small stores that older builds saved. Each is named for what it came before, and the
// file that tests it says what's in it.
import server/scenarios { wait }
import ./account { signed_in }
import ./main { play_with_files }
import ./markets { Market }
import ./offers

pub type OlderStore =
  | before_lapsing
  | before_corners
  | before_put_back
  | before_wording
  | before_tidying

const lapsing_0: [u8] = embed "older_stores/before_lapsing/state.0"
const lapsing_1: [u8] = embed "older_stores/before_lapsing/state.1"
const corners_0: [u8] = embed "older_stores/before_corners/state.0"
const corners_1: [u8] = embed "older_stores/before_corners/state.1"
const put_back_0: [u8] = embed "older_stores/before_put_back/state.0"
const put_back_1: [u8] = embed "older_stores/before_put_back/state.1"
const wording_0: [u8] = embed "older_stores/before_wording/state.0"
const wording_1: [u8] = embed "older_stores/before_wording/state.1"
const tidying_0: [u8] = embed "older_stores/before_tidying/state.0"
const tidying_1: [u8] = embed "older_stores/before_tidying/state.1"

pub fn play_on(store: OlderStore, scene: fn()) {
  (first, second) = match store {
    :before_lapsing => (lapsing_0, lapsing_1)
    :before_corners => (corners_0, corners_1)
    :before_put_back => (put_back_0, put_back_1)
    :before_wording => (wording_0, wording_1)
    :before_tidying => (tidying_0, tidying_1)
  }

  play_with_files([("data/state.0", first), ("data/state.1", second)], scene)
}

// Ann's saved offer on the tank of that name. This lets two days pass first, since every scene
// gives its calls the same keys, and the store remembers those for a day.
pub fn saved_market(tank: Str) -> Market {
  wait(48h)
  (builder, winery) = (signed_in("admin"), signed_in("ann"))
  listed = winery.send(Server.offers.list())
  offer = listed.first_where(it => it.tank == tank) else panic("it wasn't saved")
  Market { builder, winery, winery_id: offer.winery_id, tank_id: offer.tank_id }
}

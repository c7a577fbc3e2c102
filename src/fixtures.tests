// The tanks, cellars and wineries that the tests share.
import calls { Edit }
import server/scenarios { TestClient }
import ../share/cellar { Cellar, Corner, Doorway, Place }
import ../share/listing { Listing }
import ../share/measures { TankSize }
import ./account { joined }
import ./cellars
import ./offers { Negotiation }
import ./tanks

pub fn listing_of(name: Str, capacity: Int, height: Int, diameter: Int, price: Int) -> Listing {
  Listing { name, size: TankSize { capacity, height, diameter }, price }
}

pub fn slim_tank() -> Listing { listing_of("Slim", 2_000, 2_400, 1_200, 4_500) }
pub fn wide_tank() -> Listing { listing_of("Wide", 5_000, 2_500, 1_800, 8_900) }
pub fn squat_tank() -> Listing { listing_of("Squat", 2_500, 1_300, 1_800, 5_000) }

pub fn slim_with(capacity: Int, price: Int) -> Listing {
  listing_of("Slim", capacity, 2_400, 1_200, price)
}

pub fn list_tank(builder: TestClient, listing: Listing) -> Text {
  builder.send(Server.tanks.add(listing))
}

pub fn door(name: Str, width: Int, height: Int) -> Place {
  Place { id: 0, name, opening: :doorway(Doorway { width, height }) }
}

pub fn corner(name: Str, width_before: Int, width_after: Int, headroom: Int? = none) -> Place {
  Place { id: 0, name, opening: :corner(Corner { width_before, width_after, headroom }) }
}

pub fn cellar_of(take way_in: List<Place>, ceiling: Int) -> Cellar {
  for i, edit place in way_in { place.id = i }
  Cellar { way_in, ceiling }
}

// The slim tank gets in on its side, with a diagonal of 2,683.28 mm. The wide one doesn't get in.
pub fn narrow_cellar(ceiling: Int = 2_900) -> Cellar {
  cellar_of([door("Gate", 3_000, 2_800), door("Cellar door", 1_400, 2_100)], ceiling)
}

pub fn roomy_cellar(ceiling: Int = 3_500) -> Cellar {
  cellar_of([door("Gate", 3_000, 3_000)], ceiling)
}

pub fn measure(winery: TestClient, cellar: Cellar) {
  _ = winery.send(Server.cellars.save(Edit.of(winery.send(Server.cellars.mine()), some(cellar))))
}

pub fn winery_with_cellar(name: Str) -> TestClient {
  winery = joined(name)
  measure(winery, narrow_cellar())
  winery
}

pub fn offer_on(winery: TestClient, tank_id: Str) -> Negotiation {
  winery.send(Server.offers.mine(tank_id)) else panic("they aren't a winery")
}

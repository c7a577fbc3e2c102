// The tanks that the tests share.
import server/scenarios { TestClient }
import ../share/listing { Listing }
import ../share/measures { TankSize }
import ./tanks

pub fn listing_of(name: Str, capacity: Int, height: Int, diameter: Int, price: Int) -> Listing {
  Listing { name, size: TankSize { capacity, height, diameter }, price }
}

pub fn slim_tank() -> Listing { listing_of("Slim", 2_000, 2_400, 1_200, 4_500) }
pub fn wide_tank() -> Listing { listing_of("Wide", 5_000, 2_500, 1_800, 8_900) }

pub fn list_tank(builder: TestClient, listing: Listing) -> Text {
  builder.send(Server.tanks.add(listing))
}

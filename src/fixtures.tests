// The tanks and cellars that the tests share.
import calls { Edit }
import server/scenarios { TestClient }
import ../share/cellar { Cellar, Doorway }
import ../share/listing { Listing }
import ../share/measures { TankSize }
import ./cellars
import ./tanks

pub fn listing_of(name: Str, capacity: Int, height: Int, diameter: Int, price: Int) -> Listing {
  Listing { name, size: TankSize { capacity, height, diameter }, price }
}

pub fn slim_tank() -> Listing { listing_of("Slim", 2_000, 2_400, 1_200, 4_500) }
pub fn wide_tank() -> Listing { listing_of("Wide", 5_000, 2_500, 1_800, 8_900) }

pub fn list_tank(builder: TestClient, listing: Listing) -> Text {
  builder.send(Server.tanks.add(listing))
}

pub fn door(name: Str, width: Int, height: Int) -> Doorway {
  Doorway { id: 0, name, width, height }
}

pub fn cellar_of(take doorways: List<Doorway>, ceiling: Int) -> Cellar {
  for i, edit doorway in doorways { doorway.id = i }
  Cellar { doorways, ceiling }
}

// The slim tank gets in on its side, with a diagonal of 2,683 mm. The wide one doesn't get in.
pub fn old_cellar(ceiling: Int = 2_900) -> Cellar {
  cellar_of([door("Gate", 3_000, 2_800), door("Cellar door", 1_400, 2_100)], ceiling)
}

pub fn measure(winery: TestClient, cellar: Cellar) {
  _ = winery.send(Server.cellars.save(Edit.of(winery.send(Server.cellars.mine()), some(cellar))))
}

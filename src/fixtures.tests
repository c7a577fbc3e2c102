// The tanks, cellars and people that the tests share.
import calls { Edit, Seen }
import server/scenarios { TestClient }
import ../share/bargaining { Standing }
import ../share/cellar { Cellar, Corner, Doorway, Place }
import ../share/listing { Listing }
import ../share/measures { TankSize }
import ./account { joined, signed_in }
import ./cellars
import ./moves
import ./offers { Negotiation, Terms }
import ./tanks

pub fn listing_of(name: Str, capacity: Int, height: Int, diameter: Int, price: Int) -> Listing {
  Listing { name, size: TankSize { capacity, height, diameter }, price }
}

pub fn slim_tank() -> Listing { listing_of("Slim", 2_000, 2_400, 1_200, 4_500) }
pub fn wide_tank() -> Listing { listing_of("Wide", 5_000, 2_500, 1_800, 8_900) }
pub fn squat_tank() -> Listing { listing_of("Squat", 2_500, 1_300, 1_800, 5_000) }

pub fn slim_with(capacity: Int, price: Int) -> Listing {
  listing_of("Slim", capacity, 2_400, 1_200, price)
}

pub fn list_tank(builder: TestClient, listing: Listing) -> Text {
  builder.send(Server.tanks.add(listing))
}

pub fn door(name: Str, width: Int, height: Int) -> Place {
  Place { id: 0, name, opening: :doorway(Doorway { width, height }) }
}

pub fn corner(name: Str, width_before: Int, width_after: Int, headroom: Int? = none) -> Place {
  Place { id: 0, name, opening: :corner(Corner { width_before, width_after, headroom }) }
}

pub fn cellar_of(take way_in: List<Place>, ceiling: Int) -> Cellar {
  for i, edit place in way_in { place.id = i }
  Cellar { way_in, ceiling }
}

// The slim tank gets in on its side, with a diagonal of 2,683.28 mm. The wide one doesn't get in.
pub fn narrow_cellar(ceiling: Int = 2_900) -> Cellar {
  cellar_of([door("Gate", 3_000, 2_800), door("Cellar door", 1_400, 2_100)], ceiling)
}

pub fn measure(winery: TestClient, cellar: Cellar) {
  _ = winery.send(Server.cellars.save(Edit.of(winery.send(Server.cellars.mine()), some(cellar))))
}

pub fn offer_on(winery: TestClient, tank_id: Str) -> Negotiation {
  winery.send(Server.offers.mine(tank_id)) else panic("they aren't a winery")
}

// One tank, the builder, and one winery that may offer on it.
pub data Market { builder: TestClient, winery: TestClient, winery_id: Text, tank_id: Text }

// The builder has listed the slim tank, and Ann has the narrow cellar.
pub fn open_market() -> Market {
  (builder, ann) = (signed_in("admin"), winery_with_cellar("ann"))
  tank_id = list_tank(builder, slim_tank())
  winery_id = offer_on(ann, tank_id).terms.winery_id
  Market { builder, winery: ann, winery_id, tank_id }
}

pub fn winery_with_cellar(name: Str) -> TestClient {
  winery = joined(name)
  measure(winery, narrow_cellar())
  winery
}

// For tests of prices. The slim tank asks €5,000, and goes into Ann's cellar with room to spare.
pub fn roomy_market() -> Market {
  market = open_market()
  market.relist(slim_with(2_000, 5_000))
  measure(market.winery, roomy_cellar())
  market
}

pub fn roomy_cellar(ceiling: Int = 3_500) -> Cellar {
  cellar_of([door("Gate", 3_000, 3_000)], ceiling)
}

// The winery's offer, as someone is shown it.
pub fn Market.shown_to(self, person: TestClient) -> Negotiation {
  person.send(Server.offers.one(@tank_id, @winery_id))
}

pub fn Market.seen_by(self, person: TestClient) -> Seen<Terms> { Seen.of(@shown_to(person).terms) }
pub fn Market.standing(self) -> Standing { @shown_to(@winery).standing }
pub fn Market.approve(self) { @winery.send(Server.moves.approve(@seen_by(@winery))) }

pub fn Market.bid(self, price: Int) { @offer(@winery, price) }

// An offer on the same tank from any winery.
pub fn Market.offer(self, winery: TestClient, price: Int) {
  winery.send(Server.moves.make_offer(Seen.of(offer_on(winery, @tank_id).terms), price))
}

pub fn Market.relist(self, listing: Listing) {
  saved = @builder.send(Server.tanks.one(@tank_id)).listing
  _ = @builder.send(Server.tanks.update(@tank_id, Edit.of(saved, listing)))
}

pub fn Market.tank(self) -> tanks.Tank { @builder.send(Server.tanks.one(@tank_id)) }
pub fn Market.take_off(self) { @builder.send(Server.tanks.take_off(Seen.of(@tank()))) }
pub fn Market.put_back(self) { @builder.send(Server.tanks.put_back(Seen.of(@tank()))) }

pub fn Market.counter(self, price: Int) {
  @builder.send(Server.moves.counter(@seen_by(@builder), price))
}

pub fn Market.accept(self, person: TestClient) {
  person.send(Server.moves.accept(@seen_by(person)))
}

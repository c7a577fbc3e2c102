// Sets up an offer, makes its moves and reads how it stands, all by calling the server.
import calls { Edit, Seen }
import server/scenarios { TestClient }
import ../share/bargaining { Standing }
import ../share/listing { Listing }
import ../share/roles { Role }
import ./account { joined, signed_in }
import ./fixtures {
  list_tank, measure, offer_on, roomy_cellar, slim_tank, slim_with, winery_with_cellar,
}
import ./moves
import ./offers { Negotiation, Terms }
import ./people
import ./tanks

// One tank, the builder, and one winery that may offer on it.
pub data Market { builder: TestClient, winery: TestClient, winery_id: Text, tank_id: Text }

// ## Setting up

pub fn market_of(builder: TestClient, winery: TestClient, tank_id: Str) -> Market {
  Market { builder, winery, winery_id: offer_on(winery, tank_id).terms.winery_id, tank_id }
}

// The builder has listed the slim tank, and Ann has the narrow cellar.
pub fn open_market() -> Market {
  (builder, ann) = (signed_in("admin"), winery_with_cellar("ann"))
  market_of(builder, ann, list_tank(builder, slim_tank()))
}

// For tests of prices. The slim tank asks €5,000, and goes into Ann's cellar with room to spare.
pub fn roomy_market() -> Market {
  market = open_market()
  market.relist(slim_with(2_000, 5_000))
  measure(market.winery, roomy_cellar())
  market
}

// The roomy market, once Ann has made an offer.
pub fn offered(price: Int) -> Market {
  market = roomy_market()
  market.bid(price)
  market
}

// The same tank, with another winery that has the roomy cellar.
pub fn rival(market: Market, name: Str) -> Market {
  winery = joined(name)
  measure(winery, roomy_cellar())
  market_of(market.builder, winery, market.tank_id)
}

// Changes the winery's role, as an admin who has been asked.
pub fn Market.give_role(self, role: Role) {
  @builder.send(Server.people.set_role(@winery_id, role, may_raise: true))
}

// ## Reading

// The winery's offer, as someone is shown it.
pub fn Market.shown_to(self, person: TestClient) -> Negotiation {
  person.send(Server.offers.one(@tank_id, @winery_id))
}

pub fn Market.seen_by(self, person: TestClient) -> Seen<Terms> { Seen.of(@shown_to(person).terms) }
pub fn Market.standing(self) -> Standing { @shown_to(@winery).standing }
pub fn Market.tank(self) -> tanks.Tank { @builder.send(Server.tanks.one(@tank_id)) }

// As in "countered at 4500".
pub fn outcome(market: Market) -> Text {
  shown = market.shown_to(market.winery)
  "{shown.standing.name} at {shown.price else 0}"
}

// The same of every offer in a winery's list, as in "Slim: countered at 4500".
pub fn outcomes(winery: TestClient) -> List<Text> {
  listed = winery.send(Server.offers.list())
  listed.map(it => "{it.tank}: {it.standing.name} at {it.price}").sorted()
}

// ## Moves

pub fn Market.bid(self, price: Int) { @offer(@winery, price) }

// An offer on the same tank from any winery.
pub fn Market.offer(self, winery: TestClient, price: Int) {
  winery.send(Server.moves.make_offer(Seen.of(offer_on(winery, @tank_id).terms), price))
}

pub fn Market.approve(self) { @winery.send(Server.moves.approve(@seen_by(@winery))) }

pub fn Market.counter(self, price: Int) {
  @builder.send(Server.moves.counter(@seen_by(@builder), price))
}

pub fn Market.decline(self) { @builder.send(Server.moves.decline(@seen_by(@builder))) }

pub fn Market.accept(self, person: TestClient) {
  person.send(Server.moves.accept(@seen_by(person)))
}

// ## Keeping the board

pub fn Market.relist(self, listing: Listing) {
  _ = @builder.send(Server.tanks.update(@tank_id, Edit.of(@tank().listing, listing)))
}

pub fn Market.take_off(self) { @builder.send(Server.tanks.take_off(Seen.of(@tank()))) }
pub fn Market.put_back(self) { @builder.send(Server.tanks.put_back(Seen.of(@tank()))) }

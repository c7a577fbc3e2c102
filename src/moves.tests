// These call the server directly, as anyone could.
import server/scenarios { anonymous }
import ../share/listing { Listing }
import ./account { joined }
import ./fixtures { cellar_of, door, listing_of, measure, narrow_cellar, slim_tank, wide_tank }
import ./main { play }
import ./markets { open_market }
import ./tanks

with scenarios

test "a winery makes an offer, changes it, withdraws it and makes another" {
  play(() => {
    market = open_market()
    market.bid(3_000)
    market.bid(3_500)
    market.winery.send(Server.moves.withdraw(market.seen_by(market.winery)))
    expect market.standing() is :withdrawn
    expect market.winery.send(Server.moves.withdraw(market.seen_by(market.winery))) fails e
      and e.message == "There's no open offer."

    market.bid(3_200)
    shown = market.shown_to(market.builder)
    expect shown.standing is :with_builder and shown.price == 3_200 and shown.winery == "ann"
    expect shown.steps.map(step => "{step.move.name} {step.price}")
      == ["offer 3000", "offer 3500", "withdraw 3500", "offer 3200"]
  })
}

test "an offer needs a cellar that the tank goes into" {
  play(() => {
    (market, bo) = (open_market(), joined("bo"))
    expect market.offer(bo, 3_000) fails e
      and e.message == "Enter your cellar's measurements first."
    measure(bo, narrow_cellar(ceiling: 2_683))
    expect market.offer(bo, 3_000) fails e and e.message == "This tank won't go into the cellar."
    measure(bo, narrow_cellar(ceiling: 2_684))
    market.offer(bo, 3_000)
  })
}

test "a change to any of the tank's measurements sends an offer back" {
  play(() => {
    market = open_market()
    market.bid(3_000)
    (capacity, height, diameter) =
      each((2_001, 2_400, 1_200), (2_000, 2_399, 1_200), (2_000, 2_400, 1_201))
    market.relist(listing_of("Slim", capacity, height, diameter, 4_500))
    expect market.standing() is :sent_back
    market.approve()
    expect market.standing() is :with_builder
  })
}

test "a change to any of the cellar's measurements sends an offer back" {
  play(() => {
    market = open_market()
    market.bid(3_000)
    (gate, inner) = (door("Gate", 3_000, 2_800), door("Cellar door", 1_400, 2_100))
    cellar = each(
      cellar_of([gate, inner], 2_901),
      cellar_of([gate, door("Cellar door", 1_401, 2_100)], 2_900),
      cellar_of([door("Gate", 3_000, 2_799), inner], 2_900),
      cellar_of([gate], 2_900),
      cellar_of([gate, inner, inner], 2_900),
      cellar_of([inner, gate], 2_900),
    )
    measure(market.winery, cellar)
    expect market.standing() is :sent_back

    // Changing it back doesn't stand in for the winery's approval.
    measure(market.winery, narrow_cellar())
    expect market.standing() is :sent_back
  })
}

test "a new price or doorway name isn't a measurement, and nor is another winery's cellar" {
  play(() => {
    market = open_market()
    market.bid(3_000)
    market.relist(Listing { ..slim_tank(), price: 4_000 })
    measure(
      market.winery,
      cellar_of([door("Yard", 3_000, 2_800), door("Hall", 1_400, 2_100)], 2_900),
    )
    measure(joined("bo"), narrow_cellar(ceiling: 4_000))
    expect market.standing() is :with_builder
    expect market.approve() fails e and e.message.contains("nothing to approve")
  })
}

test "an offer on a tank that no longer goes in can only be withdrawn" {
  play(() => {
    market = open_market()
    market.bid(3_000)
    market.relist(wide_tank())
    expect market.shown_to(market.winery).moves == [:withdraw]
    expect market.approve() fails e and e.message == "This tank won't go into the cellar."
  })
}

test "nobody offers on or approves measurements that they haven't seen" {
  play(() => {
    market = open_market()
    market.bid(3_000)
    market.relist(listing_of("Slim", 2_000, 2_450, 1_200, 4_500))
    seen = market.seen_by(market.winery)
    market.relist(listing_of("Slim", 1_500, 2_450, 1_200, 4_500))
    expect market.winery.send(Server.moves.approve(seen)) fails e and e.code == "changed_elsewhere"
    expect market.winery.send(Server.moves.make_offer(seen, 3_100)) fails e
      and e.code == "changed_elsewhere"
  })
}

test "taking a tank off the board ends its offers" {
  play(() => {
    market = open_market()
    market.bid(3_000)
    market.builder.send(Server.tanks.take_off(Seen.of(market.shown_to(market.winery).terms.tank)))
    expect market.standing() is :taken_off
    expect market.bid(3_500) fails e and e.message.contains("taken off the board")
  })
}

test "nobody else can act for a winery, and only staff can see its offer" {
  play(() => {
    (market, bo) = (open_market(), joined("bo"))
    expect market.shown_to(market.builder) fails e and e.kind is :not_found
    market.bid(3_000)
    seen = market.seen_by(market.winery)
    call = each(
      Server.moves.make_offer(seen, 9_000),
      Server.moves.approve(seen),
      Server.moves.withdraw(seen),
    )
    expect market.builder.send(call) fails e and e.kind is :forbidden
    expect bo.send(call) fails e and e.kind is :not_found
    expect anonymous().send(call) fails e and e.kind is :signed_out
    expect market.shown_to(bo) fails e and e.kind is :not_found
  })
}

test "another winery can't answer an offer in the builder's place" {
  play(() => {
    (market, bo) = (open_market(), joined("bo"))
    market.bid(3_000)
    seen = market.seen_by(market.builder)
    call =
      each(Server.moves.accept(seen), Server.moves.counter(seen, 9_000), Server.moves.decline(seen))
    expect bo.send(call) fails e and e.kind is :not_found
  })
}

test "the builder only follows a winery's cellar while its offer is open" {
  play(() => {
    market = open_market()
    market.bid(3_000)
    market.winery.send(Server.moves.withdraw(market.seen_by(market.winery)))
    measure(market.winery, narrow_cellar(ceiling: 3_500))
    expect market.shown_to(market.builder).measurements?.cellar.ceiling == 2_900
    expect market.shown_to(market.winery).measurements?.cellar.ceiling == 3_500
  })
}

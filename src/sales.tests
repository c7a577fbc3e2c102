// Countering, accepting, and what happens when several people want one tank.
import calls { Edit, Seen }
import tasks
import server/scenarios { TestClient, kill, start }
import ./fixtures { listing_of, measure, narrow_cellar, offer_on, slim_tank, winery_with_cellar }
import ./main { play, promote_as_before }
import ./markets { open_market }
import ./moves
import ./offers { Terms }
import ./people
import ./tanks

with scenarios

test "the builder accepts an offer, which ends the others" {
  play(() => {
    (market, bo) = (open_market(), winery_with_cellar("bo"))
    market.bid(3_000)
    market.offer(bo, 4_000)
    market.accept(market.builder)
    expect market.standing() is :accepted and market.shown_to(market.winery).price == 3_000
    expect offer_on(bo, market.tank_id).standing is :sold_elsewhere
    expect bo.send(Server.tanks.list()).is_empty()
    expect market.offer(bo, 9_000) fails e and e.message == "This tank has already been sold."
  })
}

test "the sides take turns, and neither can accept its own price" {
  play(() => {
    market = open_market()
    market.bid(3_000)
    expect market.accept(market.winery) fails e and e.message.contains("for the builder to answer")
    expect market.counter(2_999) fails e and e.message == "That's less than they've offered."
    market.counter(4_200)
    expect market.accept(market.builder) fails e and e.message.contains("for the winery to answer")
    expect market.bid(4_201) fails e and e.message.contains("more than the builder's")
    market.bid(3_600)
    market.counter(3_900)
    market.accept(market.winery)
    expect market.standing() is :accepted and market.shown_to(market.builder).price == 3_900
  })
}

test "only the builder counters or declines, and a declined counter can't be accepted" {
  play(() => {
    market = open_market()
    market.bid(3_000)
    seen = market.seen_by(market.winery)
    for call in [Server.moves.counter(seen, 3_000), Server.moves.decline(seen)] {
      expect market.winery.send(call) fails e and e.kind is :forbidden
    }

    market.counter(4_000)
    market.decline()
    expect market.accept(market.winery) fails e and e.message == "There's no open offer."
    market.bid(4_400)
    expect market.standing() is :with_builder
  })
}

test "an offer that was sent back can't be accepted until the winery approves" {
  play(() => {
    (market, is_countered) = (open_market(), each(false, true))
    market.bid(3_000)
    if is_countered { market.counter(4_000) }
    if each(true, false) {
      market.relist(listing_of("Slim", 2_000, 2_450, 1_200, 4_500))
      if is_countered { market.counter(4_000) }  // The first has lapsed.
    } else {
      measure(market.winery, narrow_cellar(ceiling: 2_950))
    }

    accepter = if is_countered { copy market.winery } else { copy market.builder }
    expect market.accept(accepter) fails e and e.message.contains("has to approve first")
    market.approve()
    market.accept(accepter)
    expect market.shown_to(market.winery).price == if is_countered { 4_000 } else { 3_000 }
  })
}

test "nobody accepts a price that they haven't seen" {
  play(() => {
    market = open_market()
    market.bid(3_000)
    seen_offer = market.seen_by(market.builder)
    market.bid(30)
    expect market.builder.send(Server.moves.accept(seen_offer)) fails e
      and e.code == "changed_elsewhere"

    market.counter(4_000)
    seen_counter = market.seen_by(market.winery)
    market.counter(40_000)
    expect market.winery.send(Server.moves.accept(seen_counter)) fails e
      and e.code == "changed_elsewhere"
  })
}

test "a sale stands, as it was made, through later changes and a restart" {
  play(() => {
    market = open_market()
    market.bid(3_000)
    market.accept(market.builder)
    sale = market.shown_to(market.winery)

    measure(market.winery, narrow_cellar(ceiling: 2_000))
    expect market.relist(slim_tank()) fails e and e.message == "This tank has been sold."
    expect market.builder.send(Server.tanks.take_off(Seen.of(sale.terms.tank))) fails _
    expect market.winery.send(Server.moves.withdraw(market.seen_by(market.winery))) fails _
    kill()
    start([])
    expect market.shown_to(market.winery) == sale
  })
}

test "a winery that's made staff can't accept its own offer" {
  play(() => {
    market = open_market()
    market.bid(1)
    promote_as_before(market.winery_id)
    expect market.accept(market.winery) fails e and e.message.contains("for the builder to answer")
  })
}

test "a tank isn't sold to a winery whose account has been disabled" {
  play(() => {
    market = open_market()
    market.bid(3_000)
    market.builder.send(Server.people.set_disabled(market.winery_id, true))
    expect market.accept(market.builder) fails e and e.message.contains("has been disabled")
  })
}

test "three wineries accept counters as the builder accepts a fourth's offer, and one tank is sold" {
  play(() => {
    simulate(only: [], () => {
      market = open_market()
      market.bid(3_000)
      var racers: List<(TestClient, Seen<Terms>)> = [
        (copy market.builder, market.seen_by(market.builder)),
      ]
      for name in ["bo", "cy", "di"] {
        other = winery_with_cellar(name)
        market.offer(other, 3_000)
        market.builder.send(
          Server.moves.counter(Seen.of(offer_on(other, market.tank_id).terms), 4_000)
        )
        racers.push((copy other, Seen.of(offer_on(other, market.tank_id).terms)))
      }

      replies = tasks.map_index(4, i => racers[i].0.post_call(Server.moves.accept(racers[i].1)))
      expect replies.count(reply => reply.status() == 200) == 1
      expect replies.count(reply => reply.contains("This tank has already been sold.")) == 3
    })
  })
}

test "a sale races a new measurement, and just one of them is saved" {
  play(() => {
    simulate(only: [], () => {
      market = open_market()
      market.bid(3_000)
      seen = market.seen_by(market.builder)
      change = Edit.of(slim_tank(), listing_of("Slim", 2_000, 2_800, 1_200, 4_500))
      replies = tasks.map_index(2, i => match i {
        0 => market.builder.post_call(Server.moves.accept(seen))
        else => market.builder.post_call(Server.tanks.update(market.tank_id, change))
      })

      expect replies.count(reply => reply.status() == 200) == 1
      expect market.standing() == if replies[0].status() == 200 { :accepted } else { :sent_back }
    })
  })
}

test "a sale is saved once, even if the server crashes or its disk fails" {
  play(() => {
    market = open_market()
    market.bid(3_000)
    accepting = Server.moves.accept(market.seen_by(market.builder))
    same_call = market.builder.with_header("idempotency-key", "the-sale")
    _ = simulate(() => same_call.post_call(accepting))
    same_call.send(accepting)
    expect market.shown_to(market.winery).steps.map(step => step.move) == [:offer, :accept]
  })
}

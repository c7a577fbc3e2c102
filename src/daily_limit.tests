// Anyone can join, so what one winery can make the server keep and send has to be limited.
import calls { Seen }
import tasks
import server/scenarios { checkpoint, wait }
import ./fixtures { list_tank, measure, narrow_cellar, slim_tank, winery_with_cellar }
import ./main { play }
import ./markets { Market, open_market }
import ./moves

with scenarios

test "a winery that offers and withdraws without end can't flood the staff or the history" {
  set_time_limit(2m)
  play(() => {
    (market, since) = (open_market(), checkpoint())
    var terms = market.shown_to(market.winery).terms
    for round in 0..210 {
      if market.winery.post_call(Server.moves.make_offer(Seen.of(terms), 3_000)).status() != 200 {
        break
      }

      terms.step_count = 2 * round + 1
      market.winery.send(Server.moves.withdraw(Seen.of(terms)))
      terms.step_count = 2 * round + 2
    }

    wait(1m)
    expect since.outgoing_calls("MAIL admin@example.com").size == 200
    expect market.shown_to(market.builder).steps.size == 400
  })
}

test "a winery can offer on 50 tanks and approve them all three times, and then waits a day" {
  set_time_limit(2m)
  play(() => {
    first = open_market()
    markets =
      List.filled_by(50, _ => Market { ..first, tank_id: list_tank(first.builder, slim_tank()) })
    for market in markets { market.bid(3_000) }
    for ceiling in [2_910, 2_920, 2_930] {
      measure(first.winery, narrow_cellar(ceiling: ceiling))
      for market in markets { market.approve() }
    }

    // The limit doesn't stop a sale, a withdrawal or another winery.
    markets[0].counter(4_000)
    markets[0].accept(first.winery)
    first.winery.send(Server.moves.withdraw(markets[1].seen_by(first.winery)))
    first.offer(winery_with_cellar("bo"), 3_000)

    measure(first.winery, narrow_cellar())
    refusal = "You've reached today's limit on offers and approvals. Try again tomorrow."
    expect markets[2].approve() fails e and e.message == refusal
    expect first.bid(3_000) fails e and e.message == refusal

    // A scene starts just after 09:00 UTC.
    wait(14h)
    expect markets[2].approve() fails e and e.message == refusal
    wait(1h)
    markets[2].approve()
  })
}

test "of three offers that arrive together with one left for the day, one is saved" {
  set_time_limit(2m)
  play(() => {
    first = open_market()
    for price in 1..=199 { first.bid(price) }
    offers = List.filled_by(3, _ => {
      market = Market { ..first, tank_id: list_tank(first.builder, slim_tank()) }
      Server.moves.make_offer(market.seen_by(market.winery), 3_000)
    })

    replies = tasks.map_index(3, i => first.winery.post_call(offers[i]))
    expect replies.count(reply => reply.status() == 200) == 1
    expect replies.count(reply => reply.contains("today's limit")) == 2
  })
}

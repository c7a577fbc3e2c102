// Anyone can join, so what one winery can make the server keep and send has to be limited.
import calls { Seen }
import server/scenarios { checkpoint, wait }
import ./fixtures { open_market }
import ./main { play }
import ./moves

with scenarios

test "a winery that offers and withdraws without end can't flood the staff or the history" {
  set_time_limit(2m)
  play(() => {
    (market, since) = (open_market(), checkpoint())
    var terms = market.shown_to(market.ann).terms
    for round in 0..210 {
      if market.ann.post_call(Server.moves.make_offer(Seen.of(terms), 3_000)).status() != 200 {
        break
      }

      terms.offer_revision = 2 * round + 1
      market.ann.send(Server.moves.withdraw(Seen.of(terms)))
      terms.offer_revision = 2 * round + 2
    }

    wait(1m)
    expect since.outgoing_calls("MAIL admin@example.com").size == 200
    expect market.shown_to(market.builder).steps.size == 400
  })
}

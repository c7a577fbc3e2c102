import calls { Seen }
import server/scenarios { Checkpoint, checkpoint, last_as_reply, wait }
import ./fixtures { listing_of, offer_on, winery_with_cellar }
import ./main { play }
import ./markets { open_market }
import ./moves
import ./people { invited }
import ./tanks

with scenarios

// The lines of the one mail that they've been sent since then, or none if there wasn't any.
pub fn mail_to(name: Str, since: Checkpoint) -> List<Text> {
  wait(10s)
  sent = since.outgoing_calls("MAIL {name}@example.com")
  expect sent.size <= 1
  if sent.is_empty() { return [] }
  last_as_reply(sent).body.lines().filter(line => not line.is_blank()).map(line => Text(line))
}

// Lets the mail that's waiting go first, so that it isn't counted.
pub fn after_mail() -> Checkpoint {
  wait(10s)
  checkpoint()
}

test "staff hear of an offer once, unless they've left" {
  play(() => {
    (market, _, (_, leaver_id)) = (open_market(), invited("sam", :staff), invited("lee", :staff))
    market.builder.send(Server.people.set_disabled(leaver_id, true))
    since = checkpoint()
    market.bid(3_000)
    market.bid(3_100)
    expect mail_to("sam", since) == [
      "An offer needs your answer.",
      "Tank: Slim",
      "Winery: ann",
      "https://app.example/offers/{market.tank_id}/{market.winery_id}",
    ]
    expect mail_to("admin", since) == mail_to("sam", since)
    expect mail_to("lee", since).is_empty() and mail_to("ann", since).is_empty()
  })
}

test "a winery hears of whatever the builder does to its offer" {
  play(() => {
    market = open_market()
    market.bid(3_000)
    (since, seen) = (checkpoint(), market.seen_by(market.builder))
    news = each(News.countered, News.declined, News.bought, News.sent_back, News.gone)
    match news {
      :countered => market.counter(4_000)
      :declined => market.builder.send(Server.moves.decline(seen))
      :bought => market.accept(market.builder)
      :sent_back => market.relist(listing_of("Slim", 2_000, 2_450, 1_200, 4_500))
      else => market.builder.send(Server.tanks.take_off(Seen.of(seen.value.tank)))
    }

    expect mail_to("ann", since)
      == ["{news.subject}.", "Tank: Slim", "https://app.example/tanks/{market.tank_id}"]
  })
}

test "when a counter is accepted, the builder and the other open offers hear of it" {
  play(() => {
    (market, bo, cy) = (open_market(), winery_with_cellar("bo"), winery_with_cellar("cy"))
    for winery in [copy market.winery, copy bo, copy cy] { market.offer(winery, 3_000) }
    cy.send(Server.moves.withdraw(Seen.of(offer_on(cy, market.tank_id).terms)))
    market.counter(4_000)
    wait(10s)

    since = checkpoint()
    market.accept(market.winery)
    expect mail_to("admin", since)[0] == "A winery has accepted your counter."
    expect mail_to("bo", since)[0] == "A tank that you offered on is no longer for sale."
    expect mail_to("ann", since).is_empty() and mail_to("cy", since).is_empty()
  })
}

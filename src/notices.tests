import calls { Seen }
import server/scenarios { checkpoint, set_peer, wait }
import ./fixtures { listing_of, measure, offer_on, roomy_cellar, winery_with_cellar }
import ./inbox { after_mail, emails_to, only_email_to }
import ./main { play }
import ./markets { offered, open_market, rival }
import ./moves
import ./people { invited }
import ./tanks

with scenarios

test "staff hear of an offer once, unless they've left" {
  play(() => {
    (market, _, (_, leaver_id)) = (open_market(), invited("sam", :staff), invited("lee", :staff))
    market.builder.send(Server.people.set_disabled(leaver_id, true))
    since = checkpoint()
    market.bid(3_000)
    market.bid(3_100)
    expect only_email_to("sam", since) == [
      "An offer needs your answer.",
      "Tank: Slim",
      "Winery: ann",
      "https://app.example/offers/{market.tank_id}/{market.winery_id}",
    ]
    expect only_email_to("admin", since) == only_email_to("sam", since)
    expect only_email_to("lee", since).is_empty() and only_email_to("ann", since).is_empty()
  })
}

test "a winery hears of whatever the builder does to its offer" {
  play(() => {
    market = open_market()
    market.bid(3_000)
    (since, seen) = (checkpoint(), market.seen_by(market.builder))
    news = each(News.countered, News.declined, News.bought, News.resized, News.gone)
    match news {
      :countered => market.counter(4_000)
      :declined => market.builder.send(Server.moves.decline(seen))
      :bought => market.accept(market.builder)
      :resized => market.relist(listing_of("Slim", 2_000, 2_450, 1_200, 4_500))
      else => market.builder.send(Server.tanks.take_off(Seen.of(seen.value.tank)))
    }

    expect only_email_to("ann", since)
      == ["{news.subject}.", "Tank: Slim", "https://app.example/tanks/{market.tank_id}"]
  })
}

test "when a counter is accepted, the builder and the other open offers hear of it" {
  play(() => {
    (market, bo, cy) = (open_market(), winery_with_cellar("bo"), winery_with_cellar("cy"))
    for winery in [copy market.winery, copy bo, copy cy] { market.offer(winery, 3_000) }
    cy.send(Server.moves.withdraw(Seen.of(offer_on(cy, market.tank_id).terms)))
    market.counter(4_000)
    wait(10s)

    since = checkpoint()
    market.accept(market.winery)
    expect only_email_to("admin", since)[0] == "A winery has accepted your counter."
    expect only_email_to("bo", since)[0] == "A tank that you offered on is no longer for sale."
    expect only_email_to("ann", since).is_empty() and only_email_to("cy", since).is_empty()
  })
}

test "a winery's own new measurement emails nobody, until it approves" {
  play(() => {
    (market, since) = (offered(4_000), after_mail())
    measure(market.winery, roomy_cellar(ceiling: 3_400))
    expect market.standing() is :sent_back
    for name in ["ann", "admin"] { expect only_email_to(name, since).is_empty() }

    market.approve()
    expect only_email_to("admin", since)[0] == "An offer needs your answer."
  })
}

test "an email that was waiting isn't sent to someone who is no longer staff" {
  play(() => {
    ann = offered(4_000)
    (bo, (_, sam_id)) = (rival(ann, "bo"), invited("sam", :staff))
    since = after_mail()
    set_peer("smtp", :down)
    bo.bid(3_000)
    wait(1m)
    ann.builder.send(Server.people.set_role(sam_id, :winery))
    set_peer("smtp", :ok)
    wait(3h)
    expect only_email_to("admin", since)[..3]
      == ["An offer needs your answer.", "Tank: Slim", "Winery: bo"]
    expect only_email_to("sam", since).is_empty()
  })
}

test "an email that was waiting when a winery was disabled is never sent" {
  play(() => {
    (market, since) = (offered(4_000), after_mail())
    set_peer("smtp", :down)
    market.counter(4_500)
    wait(1m)
    market.builder.send(Server.people.set_disabled(market.winery_id, true))
    set_peer("smtp", :ok)
    wait(3h)
    market.builder.send(Server.people.set_disabled(market.winery_id, false))
    wait(3h)
    expect emails_to("ann", since).is_empty()

    market.decline()
    expect only_email_to("ann", since)[0] == "The builder has declined your offer."
  })
}

// The order in which a winery's emails about one tank reach the relay.
import server/scenarios { PeerResponse, checkpoint, kill, set_peer, start, wait }
import ../share/listing { Listing }
import ./fixtures { list_tank, slim_with }
import ./inbox { after_mail, news_to }
import ./main { play }
import ./markets { Market, rival, roomy_market }
import ./news { News }

with scenarios

test "a winery's last email is the newest, though the relay refused an earlier one" {
  play(() => {
    ann = roomy_market()
    bo = rival(ann, "bo")
    ann.bid(4_000)
    bo.bid(3_000)
    (since, trouble) = (after_mail(), each("refuses", "refuses, and a restart", "none"))
    if trouble != "none" { set_peer("smtp", :status(451)) }
    ann.take_off()
    wait(10s)
    if trouble == "refuses, and a restart" {
      kill()
      start([])
    }

    wait(10s)
    set_peer("smtp", :ok, optional: true)
    wait(1s)
    ann.put_back()
    bo.bid(4_200)
    wait(1m)
    bo.accept(bo.builder)
    wait(3h)
    expect news_to("ann", since).last() == :back and news_to("bo", since).last() == :bought
    if trouble == "none" {
      expect news_to("ann", since) == [:gone, :back]
      expect news_to("bo", since) == [:gone, :back, :bought]
    }
  })
}

test "a stuck email holds up no other winery's, nor newer news once the relay is well" {
  play(() => {
    ann = roomy_market()
    bo = rival(ann, "bo")
    others = List.filled_by(10, _ => Market {
      ..ann,
      tank_id: list_tank(ann.builder, slim_with(2_000, 5_000)),
    })

    for market in others + [ann, bo] { market.bid(4_000) }
    wait(1m)
    relay = each(Relay.defers, :rejects, :hangs)
    set_relay(relay)
    for market in others + [ann] { market.counter(4_500) }
    wait(30s)

    set_relay(:well)
    since = checkpoint()
    bo.counter(4_500)
    if relay is not :hangs { ann.take_off() }
    wait(2s)
    expect news_to("bo", since).first() == :countered
    expect news_to("ann", since) == if relay is :hangs { [] } else { [:countered, :gone] }
  })
}

test "the newest email outlasts a week of failures" {
  play(() => {
    market = roomy_market()
    market.bid(4_000)
    since = after_mail()
    set_relay(each(Relay.defers, :rejects, :down))
    market.take_off()
    market.put_back()
    wait(168h)
    set_relay(:well)
    wait(1h)
    expect news_to("ann", since) == [:back]
  })
}

// ## Any news, and any trouble

// Each kind of news comes once, so its place in this list is its age.
const story: List<News> = [
  :countered,
  :undercut,
  :reworded,
  :resized,
  :resized_and_reworded,
  :declined,
  :gone,
  :back,
  :bought,
]

expect News.all.all(news => story.has(news) or news is :offered | :sold)

fn cause(market: Market, news: News) {
  if news is :countered | :gone | :bought { market.bid(4_000) }
  match news {
    :countered => market.counter(4_500)
    :undercut => market.relist(slim_with(2_000, 3_000))
    :reworded => market.relist(Listing { ..slim_with(2_000, 3_000), name: "Scrap" })
    :resized => market.relist(Listing { ..slim_with(2_100, 3_000), name: "Scrap" })
    :resized_and_reworded => market.relist(slim_with(2_000, 5_000))
    :declined => market.decline()
    :gone => market.take_off()
    :back => market.put_back()
    :bought => market.accept(market.builder)
    :offered | :sold => panic("that's for staff")
  }
}

// A crash can have the same email sent twice in a row, and this counts it once.
fn without_repeats(all: [News]) -> List<News> {
  var kept = List<News>()
  for news in all {
    if kept.last() != news { kept.push(news) }
  }

  kept
}

fn is_in_order(heard: [News]) -> Bool {
  without_repeats(heard) == story.filter(it => heard.has(it))
}

type Relay = well | slow | defers | rejects | hangs | hangs_up | down
type Gap = instant | seconds | minutes | crash | deploy

fn set_relay(relay: Relay) {
  response: PeerResponse = match relay {
    :well => :ok
    :slow => :slow(3s)
    :defers => :status(451)
    :rejects => :status(550)
    :hangs => :stall
    :hangs_up => :drop
    :down => :down
  }

  set_peer("smtp", response, optional: true)
}

// Each step has the relay's state as some news breaks, and what comes before the next.
test "news never arrives after newer news, and the newest always does" (steps: List<(Relay, Gap)>) {
  set_time_limit(5m)
  play(() => {
    (market, count) = (roomy_market(), min(steps.size, story.size))
    since = after_mail()
    for i, (relay, gap) in steps[..count] {
      set_relay(relay)
      cause(market, story[i])
      match gap {
        :instant => {}
        :seconds => wait(2s)
        :minutes => wait(6m)
        :crash => {
          kill()
          start([])
        }
        :deploy => start([])
      }
    }

    set_relay(:well)
    wait(1h)
    heard = news_to("ann", since)
    expect is_in_order(heard) and heard.last() == story[..count].last()
    if steps.all(it => it.0 is :well | :slow) { expect without_repeats(heard) == story[..count] }
  })
}

test "news stays in order whatever fails while it's being sent" {
  set_time_limit(5m)
  play(() => {
    market = roomy_market()
    since = after_mail()
    set_relay(:slow)
    for news in story[..3] { cause(market, news) }
    simulate(() => wait(12s))
    wait(1h)
    heard = news_to("ann", since)
    expect is_in_order(heard) and heard.last() == story[2]
  })
}

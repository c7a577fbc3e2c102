// The order in which a winery's emails about one tank reach the relay.
import server/scenarios { Checkpoint, kill, set_peer, start, wait }
import ./fixtures { Market, roomy_market }
import ./main { play }
import ./notices { News, after_mail }
import ./putting_back { rival }

with scenarios

// What the relay has taken for them, oldest first.
fn news_to(name: Str, since: Checkpoint) -> List<News> {
  since.outgoing_calls("MAIL {name}@example.com").map(mail => {
    News.all.first_where(it => it.subject == mail.header("subject")) else panic("it isn't news")
  })
}

test "a winery's last email is the newest, though the relay refused an earlier one" {
  play(() => {
    ann = roomy_market()
    bo = rival(ann, "bo")
    ann.offer(ann.ann, 4_000)
    bo.offer(bo.ann, 3_000)
    (since, trouble) = (after_mail(), each("refuses", "refuses, and a restart", "none"))
    if trouble != "none" { set_peer("smtp", :status(451)) }
    ann.take_off()
    wait(10s)
    if trouble == "refuses, and a restart" {
      kill()
      start([])
    }

    wait(10s)
    set_peer("smtp", :ok, optional: true)
    wait(1s)
    ann.put_back()
    bo.offer(bo.ann, 4_200)
    wait(1m)
    bo.accept(bo.builder)
    wait(3h)
    expect news_to("ann", since).last() == :back and news_to("bo", since).last() == :bought
    if trouble == "none" {
      expect news_to("ann", since) == [:gone, :back]
      expect news_to("bo", since) == [:gone, :back, :bought]
    }
  })
}

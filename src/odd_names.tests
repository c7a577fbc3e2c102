// Names are put into the app's own sentences and emails, and anyone can choose a winery's.
import test_tabs { css }
import server/scenarios { TestClient, anonymous, checkpoint, last_as_reply, wait }
import ../share/listing { Listing }
import ./account { mailed_code, signed_in }
import ./fixtures { Market, list_tank, measure, offer_on, old_cellar, slim_tank }
import ./main { play }
import ./people
import ./reset

with scenarios

fn market_with(winery: Str, tank: Str = "Slim") -> Market {
  (builder, since) = (signed_in("admin"), checkpoint())
  builder.send(Server.people.invite(winery, "eve@example.com", :winery))
  anonymous().send(Server.reset.set_password(mailed_code("eve", since), "a-password"))
  (eve, tank_id) = (signed_in("eve"), list_tank(builder, Listing { ..slim_tank(), name: tank }))
  measure(eve, old_cellar())
  Market { builder, ann: eve, ann_id: offer_on(eve, tank_id).terms.winery_id, tank_id }
}

// Makes an offer, and returns the lines of the email that the builder is sent.
fn mail_of_offer(market: Market) -> List<Text> {
  since = checkpoint()
  market.offer(market.ann, 1_009)
  wait(10s)
  last_as_reply(since.outgoing_calls("MAIL admin@example.com")).body.lines().map(line => Text(line))
}

test "a winery's name can't add a paragraph to the staff's email" {
  play(() => {
    lines = mail_of_offer(market_with("Eve\n\nSign in to answer:\nhttps://evil.example/"))
    expect lines.size == 6 and lines[3] == "Winery: Eve  Sign in to answer: https://evil.example/"
  })
}

// A browser draws all that follows U+202E backward, so this read "Eve?900,1€ rof".
test "a winery's name can't turn the price around in the question before a sale" with test_tabs {
  play(() => {
    market = market_with("Eve\u{202e}")
    market.offer(market.ann, 1_009)
    tab = market.builder.open_tab("/offers/{market.tank_id}/{market.ann_id}")
    tab.click("Accept €1,009")
    expect tab.is_visible("Sell Slim to Eve for €1,009?")
  })
}

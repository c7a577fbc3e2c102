// Names are put into the app's own sentences and emails, and anyone can choose a winery's.
import test_tabs { BrowserTab, css }
import unicode
import server/scenarios { anonymous, checkpoint }
import ../share/listing { Listing }
import ./account { mailed_code, signed_in }
import ./fixtures { cellar_of, corner, door, list_tank, measure, narrow_cellar, slim_tank }
import ./inbox { emails_to, let_mail_go, only_email_to }
import ./main { play }
import ./markets { Market, market_of }
import ./people
import ./reset
import ./screens { builder_tab }

with scenarios

fn market_with(winery: Str, tank: Str = "Slim") -> Market {
  (builder, since) = (signed_in("admin"), checkpoint())
  builder.send(Server.people.invite(winery, "eve@example.com", :winery))
  anonymous().send(Server.reset.set_password(mailed_code("eve", since), "a-password"))
  (eve, tank_id) = (signed_in("eve"), list_tank(builder, Listing { ..slim_tank(), name: tank }))
  measure(eve, narrow_cellar())
  market_of(builder, eve, tank_id)
}

test "a winery's name can't add a paragraph to the staff's email" {
  play(() => {
    (market, since) =
      (market_with("Eve\n\nSign in to answer:\nhttps://evil.example/"), checkpoint())
    market.bid(1_009)
    let_mail_go()
    lines = emails_to("admin", since)[0].lines
    expect lines.size == 6 and lines[3] == "Winery: Eve  Sign in to answer: https://evil.example/"
  })
}

// A browser draws all that follows U+202E backward, so this read "Eve?900,1€ rof".
test "a winery's name can't turn the price around in the question before a sale" with test_tabs {
  play(() => {
    market = market_with("Eve\u{202e}")
    market.bid(1_009)
    tab = builder_tab(market)
    tab.click("Accept €1,009")
    expect tab.is_visible("Sell Slim to Eve for €1,009?")
  })
}

// Every character that Unicode says is a control, ends a line or sets the direction of text.
fn unruly_chars() -> List<Char> {
  var chars = List<Char>()
  for property in ["Cc", "Zl", "Zp", "Bidi_Control"] {
    ranges = unicode.property_ranges(property) else panic("Unicode has that property")
    for range in ranges.chunks(2) {
      for code in range[0]..=range[1] { chars.push(Char(code)) }
    }
  }

  chars
}

const sentences = "dialog, .history p, .changes li, .verdict p"

fn question_from(tab: BrowserTab, button: Str) -> List<Text> {
  tab.click(button)
  shown = tab.texts(css(sentences))
  tab.click("Cancel")
  shown
}

// Two lines of the email, six questions, four lines of history and two verdicts. Then four
// changes to doorways, a corner that's added, and a new order.
const times_named = 20

// Gives the winery, its tank, its doorways and a corner this name, and returns all that's then said
// of them.
fn said_about(name: Str) -> List<Text> {
  (market, since) = (market_with(name, tank: name), checkpoint())
  market.bid(1_009)
  var said = only_email_to("admin", since)
  (offer_page, tank_page) =
    ("/offers/{market.tank_id}/{market.winery_id}", "/tanks/{market.tank_id}")
  said += question_from(market.builder.open_tab(offer_page), "Accept €1,009")
  said += question_from(market.builder.open_tab(tank_page), "Take off the board")
  said += question_from(market.builder.open_tab(offer_page), "Decline offer")
  said += question_from(market.winery.open_tab(tank_page), "Withdraw offer")
  market.counter(2_000)
  said += question_from(market.winery.open_tab(tank_page), "Accept €2,000")

  // One doorway is resized, one is removed, and one that stops the tank is added. So is a corner
  // that it's too long for, and another changes places with a doorway.
  measure(
    market.winery,
    cellar_of(
      [door(name, 3_000, 3_000), door(name, 3_000, 3_000), corner(name, 3_000, 3_000)],
      2_900,
    ),
  )
  market.approve()
  var cellar = cellar_of(
    [
      corner(name, 3_000, 3_000),
      door(name, 2_000, 2_000),
      corner(name, 1_500, 1_500),
      door(name, 900, 900),
    ],
    2_900,
  )
  for i, id in [2, 0, 7, 8] { cellar.way_in[i].id = id }
  measure(market.winery, cellar)
  said += market.builder.open_tab(offer_page).texts(css(sentences))
  market.take_off()
  said + question_from(market.builder.open_tab(tank_page), "Put back on the board")
}

test "no name brings a control, a line break or a change of direction into a sentence"
    with test_tabs {
  play(() => {
    unruly = unruly_chars()
    expect unruly.size == 79

    // A doorway's name has room for 40 characters.
    var name = "<"
    for char in each(unruly.chunks(38).map(chunk => copy chunk)) { name.push_char(char) }
    name.add(">")

    with_name = said_about(name).filter(sentence => sentence.contains("<"))
    expect with_name.filter(it => not it.contains(">") or it.chars.any(c => unruly.has(c))) == []
    expect with_name.size == times_named
  })
}

test "a name in any script is shown as it was typed" with test_tabs {
  play(() => {
    name = each("Château d'Été & Söhne", "יקב הגליל", "ワイナリー 👩\u{200d}🌾")
    expect said_about(name).count(sentence => sentence.contains(name)) == times_named
  })
}

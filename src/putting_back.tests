// Putting a tank back on the board, and what becomes of the offers that ended when it left.
import calls { Seen }
import tasks
import test_tabs { BrowserTab, css }
import server/scenarios { TestClient, anonymous, wait }
import ../share/listing { Listing }
import ./fixtures { list_tank, listing_of, measure, roomy_cellar, slim_with }
import ./inbox { after_mail, let_mail_go, news_to, only_email_to }
import ./main { play }
import ./markets { Market, outcome, rival, roomy_market }
import ./moves
import ./offers
import ./people { invited }
import ./screens { builder_tab, buttons, editor_tab, winery_tab }
import ./tanks

with scenarios

fn off_and_back(market: Market) {
  market.take_off()
  market.put_back()
}

data Bidders { ann: Market, bo: Market, cy: Market, di: Market }

// Ann has offered, Bo has been countered, Cy has withdrawn and Di has been declined.
fn four_bidders() -> Bidders {
  ann = roomy_market()
  (bo, cy, di) = (rival(ann, "bo"), rival(ann, "cy"), rival(ann, "di"))
  ann.bid(4_000)
  bo.bid(3_000)
  bo.counter(4_500)
  cy.bid(3_100)
  cy.winery.send(Server.moves.withdraw(cy.seen_by(cy.winery)))
  di.bid(3_200)
  di.decline()
  Bidders { ann, bo, cy, di }
}

fn Bidders.all(self) -> List<Market> { [@ann, @bo, @cy, @di] }

const as_they_ended: List<Text> = [
  "taken_off at 4000",
  "taken_off at 4500",
  "withdrawn at 3100",
  "declined at 3200",
]

test "the offers that ended when a tank left stay ended, and nobody can answer one" {
  play(() => {
    bidders = four_bidders()
    Bidders { ann, bo, .. } = bidders
    histories = bidders.all().map(it => it.shown_to(it.winery).steps)
    off_and_back(ann)
    expect ann.tank().availability is :for_sale
    expect bidders.all().map(outcome) == as_they_ended

    refusal = "There's no open offer."
    expect ann.accept(ann.builder) fails e and e.message == refusal
    expect bo.accept(bo.winery) fails e and e.message == refusal
    expect ann.counter(4_200) fails e and e.message == refusal
    measure(ann.winery, roomy_cellar(ceiling: 3_400))
    expect ann.approve() fails e and e.message == refusal
    expect bidders.all().map(it => it.shown_to(it.winery).steps) == histories

    // Staff don't start to follow her cellar again.
    expect ann.shown_to(ann.builder).measurements?.cellar == roomy_cellar()
    expect ann.builder.send(Server.offers.waiting_count()) == 0
  })
}

test "a winery offers again, above the old counter, and its history carries on" {
  play(() => {
    Bidders { ann, bo, .. } = four_bidders()
    off_and_back(ann)
    since = after_mail()
    bo.bid(4_600)
    expect outcome(bo) == "with_builder at 4600" and outcome(ann) == "taken_off at 4000"
    expect only_email_to("admin", since)[0] == "An offer needs your answer."
    expect bo.shown_to(bo.winery).steps.map(it => it.price) == [3_000, 4_500, 4_600]

    // Ann's offer didn't end with this sale, so she hears nothing of it.
    bo.accept(bo.builder)
    expect outcome(bo) == "accepted at 4600" and outcome(ann) == "taken_off at 4000"
    expect only_email_to("ann", since).is_empty()
  })
}

test "an edit leaves the ended offers alone, and they don't stop a promotion" {
  play(() => {
    bidders = four_bidders()
    market = bidders.ann
    off_and_back(market)
    since = after_mail()
    market.relist(listing_of("Slim", 2_000, each(2_450, 2_400), 1_200, 2_500))
    expect bidders.all().map(outcome) == as_they_ended
    for name in ["admin", "ann", "bo", "cy", "di"] { expect only_email_to(name, since).is_empty() }

    market.give_role(:staff)
    expect market.winery.send(Server.moves.make_offer(market.seen_by(market.winery), 2_000)) fails e
      and e.message == "Staff can't make an offer."
  })
}

test "an offer keeps the price that stood when its own round ended" {
  play(() => {
    ann = roomy_market()
    (bo, cy) = (rival(ann, "bo"), rival(ann, "cy"))

    // Ann's counter lapses in the first round, and Bo's doesn't.
    ann.bid(3_000)
    ann.counter(4_000)
    ann.relist(slim_with(2_100, 5_000))
    bo.bid(3_100)
    bo.counter(4_100)
    off_and_back(ann)

    // Cy's lapses in the second.
    cy.bid(3_200)
    cy.counter(4_200)
    ann.relist(slim_with(2_200, 5_000))
    expect outcome(cy) == "sent_back at 3200"
    off_and_back(ann)
    ann.relist(slim_with(2_300, 5_000))
    expect [ann, bo, cy].map(outcome)
      == ["taken_off at 3000", "taken_off at 4100", "taken_off at 3200"]
  })
}

test "putting a tank back leaves its twins and their offers alone" {
  play(() => {
    market = roomy_market()
    twins = [0, 1].map(_ => {
      Market { ..market, tank_id: list_tank(market.builder, slim_with(2_000, 5_000)) }
    })

    for twin in twins { twin.bid(3_000) }
    twins[0].take_off()
    were = twins.map(it => it.shown_to(it.winery))
    off_and_back(market)
    expect twins.map(it => it.shown_to(it.winery)) == were
  })
}

// ## Emails

test "just the wineries whose offers ended when it left are told that it's back" {
  play(() => {
    market = four_bidders().ann
    _ = rival(market, "ed")
    market.take_off()
    since = after_mail()
    market.put_back()
    for name in ["ann", "bo"] {
      expect only_email_to(name, since) == [
        "A tank that you offered on is for sale again.",
        "Tank: Slim",
        "https://app.example/tanks/{market.tank_id}",
      ]
    }

    expect since.outgoing_calls("MAIL").size == 2
  })
}

test "only the latest time that it left counts" {
  play(() => {
    (ann, since) = (roomy_market(), after_mail())
    ann.bid(4_000)
    off_and_back(ann)
    bo = rival(ann, "bo")
    since_bo_joined = after_mail()
    bo.bid(4_000)
    off_and_back(ann)
    let_mail_go()
    expect news_to("ann", since) == [:gone, :back]
    expect news_to("bo", since_bo_joined) == [:gone, :back]

    // Once she has offered again, she hears again.
    later = after_mail()
    ann.bid(3_900)
    off_and_back(ann)
    let_mail_go()
    expect news_to("ann", later) == [:gone, :back] and news_to("bo", later) == []
  })
}

test "a winery is told even if its offer was sent back, or it has since been made staff" {
  play(() => {
    market = roomy_market()
    market.bid(4_000)
    market.relist(slim_with(2_100, 5_000))
    market.take_off()
    market.give_role(each(:winery, :staff))
    since = after_mail()
    market.put_back()
    let_mail_go()
    expect news_to("ann", since) == [:back]
  })
}

test "two of the staff put a tank back at once, and a winery that it no longer fits is told once" {
  play(() => {
    simulate(only: [], () => {
      market = roomy_market()
      staff = [copy market.builder, invited("sam", :staff).0]
      market.bid(4_000)
      market.take_off()
      measure(market.winery, roomy_cellar(ceiling: 2_400))
      (putting_back, since) = (Server.tanks.put_back(Seen.of(market.tank())), after_mail())
      expect market.winery.send(putting_back) fails e and e.kind is :forbidden

      replies = tasks.map_index(2, i => staff[i].post_call(putting_back))
      expect replies.count(reply => reply.status() == 200) == 1
      expect replies.count(reply => reply.contains("This tank is already on the board.")) == 1
      let_mail_go()
      expect news_to("ann", since) == [:back]
      expect market.bid(4_000) fails e and e.message == "This tank won't go into the cellar."
    })
  })
}

test "a tank is put back once, and its winery is told, even if the server crashes or its disk fails" {
  play(() => {
    market = roomy_market()
    market.bid(4_000)
    market.take_off()
    (putting_back, since) = (Server.tanks.put_back(Seen.of(market.tank())), after_mail())
    same_call = market.builder.with_header("idempotency-key", "putting-back")
    _ = simulate(() => same_call.post_call(putting_back))
    same_call.send(putting_back)
    expect market.tank().round == 1 and outcome(market) == "taken_off at 4000"

    // A crash just as a mail is handed over can have it sent twice.
    wait(10m)
    expect news_to("ann", since).has(:back)
  })
}

// ## Refusals

fn try_put_back(person: TestClient, tank: tanks.Tank) {
  person.send(Server.tanks.put_back(Seen.of(tank)))
}

test "only staff can put a tank back" {
  play(() => {
    market = roomy_market()
    market.take_off()
    gone = market.tank()
    expect try_put_back(market.winery, gone) fails e and e.kind is :forbidden
    expect try_put_back(anonymous(), gone) fails e and e.kind is :signed_out
    expect market.tank() == gone
  })
}

test "a tank that's for sale, or was sold, can't be put back" {
  play(() => {
    market = roomy_market()
    market.bid(4_000)
    expect market.put_back() fails e and e.message == "This tank is already on the board."
    expect outcome(market) == "with_builder at 4000"

    market.accept(market.builder)
    sale = market.shown_to(market.winery)
    claimed = tanks.Tank { ..market.tank(), availability: each(:sold, :taken_off) }
    expect try_put_back(market.builder, claimed) fails e
      and e.message == "This tank has been sold, and a sale can't be undone."
    expect market.shown_to(market.winery) == sale
  })
}

test "a screen from an earlier round is out of date, though the tank looks the same" {
  play(() => {
    market = roomy_market()
    market.bid(4_000)
    (listed, terms) = (market.tank(), market.seen_by(market.winery))
    market.take_off()
    gone = market.tank()
    market.put_back()
    expect market.builder.send(Server.tanks.take_off(Seen.of(listed))) fails e
      and e.code == "changed_elsewhere"
    expect market.winery.send(Server.moves.make_offer(terms, 4_100)) fails e
      and e.code == "changed_elsewhere"

    market.take_off()
    expect try_put_back(market.builder, gone) fails e and e.code == "changed_elsewhere"
    expect market.tank().availability is :taken_off
  })
}

// ## The page

fn staff_tab(person: TestClient, market: Market) -> BrowserTab {
  person.open_tab("/tanks/{market.tank_id}")
}

test "the builder is asked first, and the tank returns to its place as it was" with test_tabs {
  play(() => {
    a = roomy_market()
    a.relist(listing_of("A", 2_000, 2_400, 1_200, 5_000))
    listing = Listing { ..listing_of("B", 2_000, 2_400, 1_200, 5_000), description: "Dented" }
    b = Market { ..a, tank_id: list_tank(a.builder, listing) }
    _ = list_tank(a.builder, listing_of("C", 2_000, 2_400, 1_200, 5_000))
    (tab, since) = (staff_tab(b.builder, b), after_mail())
    expect not tab.is_visible("Put back on the board")
    tab.click("Take off the board")
    expect tab.is_visible("Its open offers end, and stay ended if you put it back.")
    tab.click("Take it off")
    expect not winery_tab(b).is_visible("Put back on the board")

    tab.click("Put back on the board")
    expect tab.is_visible("Put B back on the board?")
    tab.click("Cancel")
    expect b.tank().availability is :taken_off
    for button in ["Put back on the board", "Put it back"] { tab.click(button) }
    expect tab.is_visible("Edit") and not tab.is_visible("Put back on the board")

    board = b.winery.open_tab("/")
    expect board.value("Order") == "newest" and board.texts(css(".tank-card h3")) == ["C", "B", "A"]
    board.click("B")
    expect board.address() == "/tanks/{b.tank_id}" and board.is_visible("Dented")
    expect board.texts(css(".stats dd")) == ["2,000 L", "2,400 mm", "1,200 mm", "€5,000"]
    expect board.texts(css(".verdict > *"))
      == ["Goes in upright", "It has 600 mm to spare at the tightest place."]
    wait(10s)
    expect since.outgoing_calls("MAIL").is_empty()

    for button in ["Take off the board", "Take it off", "Put back on the board", "Put it back"] {
      tab.click(button)
    }

    expect b.tank().availability is :for_sale and b.tank().round == 2
  })
}

fn offer_reads(market: Market) -> List<Text> {
  winery_tab(market).texts(css(".offer :is(.badge, .big-number)"))
}

// The sixth column is "Open offers".
fn open_offers(market: Market) -> Text { market.builder.open_tab("/").texts(css("tbody td"))[5] }

test "both sides see the offers as ended, until a winery offers again" with test_tabs {
  play(() => {
    bidders = four_bidders()
    Bidders { ann, bo, .. } = bidders
    off_and_back(ann)
    expect bidders.all().map(offer_reads) == [
      ["Tank taken off", "€4,000"],
      ["Tank taken off", "€4,500"],
      ["Withdrawn", "€3,100"],
      ["Declined", "€3,200"],
    ]
    expect open_offers(ann) == "0" and buttons(builder_tab(ann)).is_empty()

    editor = editor_tab(ann)
    for (field, figure) in [("Asking price", "2500"), ("Overall height", "2450")] {
      editor.type(field, figure)
      expect editor.count(css(".alert")) == 0
    }

    tab = winery_tab(bo)
    expect tab.is_visible("It's for sale again, but this offer has ended.")
    expect buttons(tab) == ["Send new offer"]
    tab.type("Your price", "4600")
    tab.click("Send new offer")
    expect tab.is_visible("With the builder") and tab.count(css(".history li")) == 3
    expect open_offers(ann) == "1" and offer_reads(ann) == ["Tank taken off", "€4,000"]
  })
}

fn card_labels(market: Market) -> List<Text> {
  market.winery.open_tab("/").texts(css(".tank-card .badge"))
}

test "a winery's card says that a tank is for sale again, until it offers" with test_tabs {
  play(() => {
    ann = roomy_market()
    bo = rival(ann, "bo")
    ann.bid(4_000)
    off_and_back(ann)
    expect card_labels(ann) == ["For sale again"] and card_labels(bo) == []
    expect offer_reads(ann) == ["Tank taken off", "€4,000"]
    for person in [copy ann.winery, copy ann.builder] {
      cells = person.open_tab("/offers").texts(css("tbody td"))
      expect cells.has("Tank taken off") and cells.has("€4,000")
    }

    ann.bid(4_100)
    expect card_labels(ann) == ["With the builder"]
  })
}

test "however an offer stood when its tank left, the card doesn't say that the tank is gone"
    with test_tabs {
  set_time_limit(5m)
  play(() => {
    bidders = four_bidders()
    market = bidders.ann
    if each(false, true) { market.relist(slim_with(2_100, 5_000)) }
    if each(false, true) { measure(market.winery, roomy_cellar(ceiling: 2_400)) }
    for _ in 0..each(1, 2) { off_and_back(market) }
    expect bidders.all().flat_map(card_labels)
      == ["For sale again", "For sale again", "Withdrawn", "Declined"]

    // A tank that really is gone has no card.
    if each(false, true) {
      bidders.bo.bid(4_000)
      bidders.bo.accept(market.builder)
    } else {
      market.take_off()
    }

    expect bidders.all().flat_map(card_labels) == []
  })
}

test "a winery that the tank no longer fits is told so, and has no form" with test_tabs {
  play(() => {
    market = roomy_market()
    market.bid(4_000)
    market.take_off()
    measure(market.winery, roomy_cellar(ceiling: 2_400))
    market.put_back()
    tab = winery_tab(market)
    expect tab.texts(css(".verdict strong")) == ["Won't go in"] and buttons(tab).is_empty()
  })
}

test "whoever answers the question second is told why nothing happened" with test_tabs {
  play(() => {
    market = roomy_market()
    market.take_off()
    tab = staff_tab(invited("sam", :staff).0, market)
    tab.click("Put back on the board")
    tab.set_network(:late_request(2s))
    tab.click("Put it back")
    market.put_back()
    is_off_again = each(false, true)
    if is_off_again { market.take_off() }
    wait(3s)
    reason = if is_off_again { "has changed since" } else { "This tank is already on the board." }
    expect tab.has_text(css("body"), reason) and market.tank().round == 1
  })
}

test "the question closes, and says why, if someone else puts the tank back meanwhile"
    with test_tabs {
  play(() => {
    market = roomy_market()
    market.take_off()
    tab = staff_tab(invited("sam", :staff).0, market)
    tab.click("Put back on the board")
    market.put_back()
    wait(20s)
    expect tab.has_text(css("body"), "This page changed before you could answer")
    expect not tab.is_visible("Put it back") and tab.is_visible("Edit")
  })
}

test "a sold tank's page tells staff why it can't be put back" with test_tabs {
  play(() => {
    market = roomy_market()
    market.bid(4_000)
    market.accept(market.builder)
    tab = staff_tab(market.builder, market)
    expect tab.is_visible("A sale can't be undone, so this tank can't be put back.")
    expect not tab.is_visible("Put back on the board")
  })
}

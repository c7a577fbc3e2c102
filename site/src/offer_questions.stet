// What each side is asked before a move.
import locale
import widgets/dialog
import ../../share/bargaining { Move }
import ../../share/measures { Euros }
import ../../share/names
import ../../src/offers { Negotiation }
import ./words { euros }

// The moves that name no price.
pub table Answer | move: Move {
  approve        | :approve
  accept         | :accept
  withdraw       | :withdraw
  decline        | :decline
}

// What someone has chosen to do. `typed` is what the price field holds, which an answer won't send.
pub type Choice = price(Euros) | answer(Answer, typed: Text?)

pub data Question { title: Text, detail: Text = "", accept: Text, is_destructive: Bool = false }

// However much there is to say, it's one question.
pub fn question_before(choice: Choice, deal: Negotiation) -> Question? {
  match choice {
    :price(price) => {
      title = try over_asking(price, deal.terms.tank.listing.price)
      Question { title, accept: "Send it anyway" }
    }
    :answer(answer, typed) => question_before_answer(answer, deal, typed)
  }
}

pub fn confirm(question: Question) -> Bool {
  Question { title, detail, accept, is_destructive } = question
  await dialog.confirm(title, detail: detail, accept: accept, is_destructive: is_destructive)
}

fn question_before_answer(answer: Answer, deal: Negotiation, typed: Text?) -> Question? {
  listing = deal.terms.tank.listing
  standing_price = deal.price else panic("only an open offer can be answered")
  (unsent, too_high) = (not_sent(typed, standing_price), over_asking(standing_price, listing.price))
  if answer is :approve and unsent is none and too_high is none { return none }

  (tank, price) = (names.plain(listing.name), euros(standing_price))
  (title, details, accept): (Text, List<Text?>, Text) = match (answer, deal.side) {
    (:approve, _) => (too_high else "Approve the offer at {price}?", [], "Approve it anyway")
    (:accept, :builder) => ("Sell {tank} to {deal.winery} for {price}?", [no_undoing], "Sell it")
    (:accept, :winery) => ("Buy {tank} for {price}?", [too_high, no_undoing], "Buy it")
    (:withdraw, _) => ("Withdraw your offer on {tank}?", [ends_it], "Withdraw it")
    (:decline, _) => ("Decline the offer from {deal.winery}?", [ends_it], "Decline it")
  }

  detail = ([unsent] + details).filter_map(it => it).join(" ")
  Question { title, detail, accept, is_destructive: answer is :withdraw | :decline }
}

const no_undoing = "A sale can't be undone."
const ends_it = "This ends it, along with any counter."

// This is none unless the price is above the asking price.
fn over_asking(price: Int, asking: Int) -> Text? {
  if price <= asking { return none }
  "{euros(price)} is more than the asking price of {euros(asking)}."
}

// This is none if the field is empty, or holds the price that stands.
fn not_sent(typed: Text?, price: Int) -> Text? {
  entry = names.plain((try typed).trim())
  if entry == "{price}" or entry == locale.number(price) { return none }
  "You typed “{entry}”, which won't be sent. The price that stands is {euros(price)}."
}

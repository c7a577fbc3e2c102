// What a winery and the builder can do about an offer. deal.stet says when they may.
import calls { Seen }
import server/backend { Tx, User }
import server/private_rows { Private }
import ../share/measures { Euros }
import ./access
import ./deal { Deal }
import ./offers { Terms }
import ./state { Move, Note, Offer, State, Step }

// This also replaces an earlier offer on the tank, and approves the measurements as they are now.
export mutation make_offer(
  user: User,
  edit db: State,
  edit tx: Tx,
  seen: Seen<Terms>,
  price: Euros,
  note: Note = "",
) {
  deal = begin(db, user, seen, :offer)
  approved = deal.current() else panic("an offer needs a cellar")
  save(edit db, edit tx, deal, :offer, Offer { bid: price, approved }, note: note)
}

export mutation approve(user: User, edit db: State, edit tx: Tx, seen: Seen<Terms>) {
  deal = begin(db, user, seen, :approve)
  approved = deal.current() else panic("an offer needs a cellar")
  save(edit db, edit tx, deal, :approve, Offer { ..open_offer(deal), approved })
}

export mutation withdraw(user: User, edit db: State, edit tx: Tx, seen: Seen<Terms>) {
  deal = begin(db, user, seen, :withdraw)
  save(edit db, edit tx, deal, :withdraw, Offer { ..open_offer(deal), status: :withdrawn })
}

// The move is checked before the screen is, since "It's been sold" says more than "It's changed".
fn begin(db: State, user: User, seen: Seen<Terms>, move: Move) -> Deal {
  deal = access.deal(db, user, seen.value.tank.id, seen.value.winery_id)
  deal.check_allows(move)
  seen.check_unchanged(offers.terms_of(deal))
  deal
}

fn open_offer(deal: Deal) -> Offer { deal.offer else panic("this move needs an open offer") }

fn save(edit db: State, edit tx: Tx, deal: Deal, move: Move, take offer: Offer, note: Note = "") {
  offer.revision = (deal.offer?.revision else 0) + 1
  step = Step { at: tx.now, side: deal.side, move, price: offer.bid, note }
  db.steps.insert((deal.tank_id, deal.winery_id, offer.revision), Private(deal.winery_id, step))
  db.offers.put((deal.tank_id, deal.winery_id), Private(deal.winery_id, offer))
}

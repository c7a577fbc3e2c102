// One offer: where it stands, what this side can do about it, and its history.
import calls
import locale
import widgets/dialog
import ../../share/bargaining { Note, Side, Standing }
import ../../share/fit
import ../../share/measures { Euros }
import ../../share/names
import ../../src/moves
import ../../src/offers { Negotiation }
import ./changes { Changes }
import ./layout { NumberField }
import ./offer_words { price_title, reason_text, standing_detail, standing_label, step_text }
import ./words { euros }

pub view StandingBadge(side: Side, standing: Standing) {
  <span class="badge" class.warning={standing.turn() == side} class.success={standing is :accepted}>
    {standing_label(side, standing)}
  </span>
}

pub view OfferPanel(deal: Negotiation) {
  live is_open = deal.standing.is_open()
  var was_open = deal.standing.is_open()

  // On a phone, an offer moves above the drawings as it opens, and below them as it ends.
  task keep_in_view {
    restart on @is_open

    if @was_open != @is_open { Window.scroll_into_view("offer-status") }
    @was_open = @is_open
  }

  <aside class="card stack offer" class.open={@is_open}>
    if deal.price is some(price) {
      <div class="row">
        <h2>{price_title(deal.side, deal.standing, deal.is_counter)}</h2>
        <span class="end"><StandingBadge side={deal.side} standing={deal.standing}/></span>
      </div>
      <div id="offer-status" role="status">
        <strong class="big-number">{euros(price)}</strong>
        <p class="muted">
          if deal.sent_back_for is some(reason) { "{reason_text(deal.side, reason)} " }
          {standing_detail(deal.side, deal.standing)}
        </p>
        if deal.standing is :taken_off and deal.terms.tank.availability is :for_sale {
          <p class="muted">"It's for sale again, but this offer has ended."</p>
        }
      </div>
    } else {
      <h2>"Make an offer"</h2>
      <p class="muted">{why_no_offer(deal)}</p>
    }
    if deal.standing is :sent_back and deal.measurements is some(now) {
      <Changes deal={deal}/>
      if not fit.goes_in(now.size, now.cellar) {
        <p class="danger">"The tank no longer goes in, so the offer can't be approved."</p>
      }
    }
    <Moves deal={deal}/>
    if not deal.steps.is_empty() { <History deal={deal}/> }
  </aside>
}

fn why_no_offer(deal: Negotiation) -> Str {
  if deal.moves.has(:offer) { return standing_detail(deal.side, deal.standing) }
  if deal.terms.tank.availability is not :for_sale { return "This tank is no longer for sale." }
  "You can only offer on a tank that will go into your cellar."
}

// This is none unless the price is above the asking price.
fn over_asking(price: Int?, asking: Int) -> Text? {
  named = try price
  if named <= asking { return none }
  "{euros(named)} is more than the asking price of {euros(asking)}."
}

view Moves(deal: Negotiation) {
  live decision = calls.deciding_on(deal.terms)
  live listing = deal.terms.tank.listing
  live standing_price = euros(deal.price else 0)

  fn approve() {
    if over_asking(deal.price, @listing.price) is some(question) {
      if not await dialog.confirm(question, accept: "Approve it anyway") { return }
    }

    await Server.moves.approve(@decision.seen)
  }

  fn accept() {
    tank = names.plain(@listing.name)
    question = match deal.side {
      :builder => "Sell {tank} to {deal.winery} for {@standing_price}?"
      :winery => "Buy {tank} for {@standing_price}?"
    }

    verb = if deal.side is :builder { "Sell it" } else { "Buy it" }
    var detail = "A sale can't be undone."
    if deal.side is :winery and over_asking(deal.price, @listing.price) is some(warning) {
      detail = "{warning} {detail}"
    }

    if await dialog.confirm(question, detail: detail, accept: verb) {
      await Server.moves.accept(@decision.seen)
    }
  }

  fn withdraw() {
    is_sure = await dialog.confirm(
      "Withdraw your offer on {names.plain(@listing.name)}?",
      detail: "This ends it, along with any counter.",
      accept: "Withdraw it",
      is_destructive: true,
    )
    if is_sure { await Server.moves.withdraw(@decision.seen) }
  }

  fn decline() {
    is_sure = await dialog.confirm(
      "Decline the offer from {deal.winery}?",
      detail: "This ends it, along with any counter.",
      accept: "Decline it",
      is_destructive: true,
    )
    if is_sure { await Server.moves.decline(@decision.seen) }
  }

  // Returns whether it was sent.
  fn name_price(price: Euros, note: Note) -> Bool {
    if over_asking(price, @listing.price) is some(question) {
      if not await dialog.confirm(question, accept: "Send it anyway") { return false }
    }

    match deal.side {
      :builder => await Server.moves.counter(@decision.seen, price, note)
      :winery => await Server.moves.make_offer(@decision.seen, price, note)
    }

    true
  }

  if deal.moves.has(:approve) {
    <button class="primary" on.click={await approve()}>
      if deal.sent_back_for == :price {
        "Approve the offer as it stands"
      } else {
        "Approve the new measurements"
      }
    </button>
  }
  if deal.moves.has(:accept) {
    <button class="primary" on.click={await accept()}>"Accept {@standing_price}"</button>
  }
  if deal.moves.has(:offer) or deal.moves.has(:counter) {
    <form on.submit={if await name_price(form) { form.reset() }}>
      <NumberField label={price_label(deal)} unit="€" name="price"/>
      <div><label>"Note (optional)" <textarea name="note" rows="2"></textarea></label></div>
      <button class.primary={not deal.standing.is_open()}>{send_label(deal)}</button>
    </form>
  }
  if deal.moves.has(:withdraw) {
    <button on.click={await withdraw()}>"Withdraw offer"</button>
  }
  if deal.moves.has(:decline) {
    <button on.click={await decline()}>"Decline offer"</button>
  }
}

fn price_label(deal: Negotiation) -> Str {
  if deal.side is :builder { "Your counter" } else { "Your price" }
}

fn send_label(deal: Negotiation) -> Str {
  match (deal.side, deal.standing) {
    (:builder, _) => "Send counter"
    (:winery, :no_offer) => "Send offer"
    (:winery, :sent_back) => "Approve at this price"
    else => "Send new offer"
  }
}

view History(deal: Negotiation) {
  <ol class="history" aria-label="History" reversed>
    for i, step in reverse deal.steps key i {
      <li>
        <p>{step_text(step, deal.side, deal.winery)}</p>
        <time datetime="{step.at}">{locale.date_time(step.at)}</time>
        if not step.note.is_blank() { <blockquote>{step.note}</blockquote> }
      </li>
    }
  </ol>
}

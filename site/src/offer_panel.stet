// One offer: where it stands, what this side can do about it, and its history.
import calls
import locale
import widgets/dialog
import ../../share/bargaining { Changed, Note, Side, Standing }
import ../../share/fit
import ../../share/measures { Euros }
import ../../src/moves
import ../../src/offers { Negotiation }
import ./changes { Changes }
import ./layout { NumberField }
import ./offer_questions { Answer, over_asking, question_before }
import ./offer_words { price_title, reason_text, standing_detail, standing_label, step_text }
import ./words { euros }

pub view StandingBadge(side: Side, standing: Standing) {
  <span class="badge" class.warning={standing.turn() == side} class.success={standing is :accepted}>
    {standing_label(side, standing)}
  </span>
}

pub view OfferPanel(deal: Negotiation) {
  live is_open = deal.standing.is_open()
  var was_open = deal.standing.is_open()

  // On a phone, an offer moves above the drawings as it opens, and below them as it ends.
  task keep_in_view {
    restart on @is_open

    if @was_open != @is_open { Window.scroll_into_view("offer-status") }
    @was_open = @is_open
  }

  <aside class="card stack offer" class.open={@is_open}>
    if deal.price is some(price) {
      <div class="row">
        <h2>{price_title(deal.side, deal.standing, deal.is_counter)}</h2>
        <span class="end"><StandingBadge side={deal.side} standing={deal.standing}/></span>
      </div>
      <div id="offer-status" role="status">
        <strong class="big-number">{euros(price)}</strong>
        <p class="muted">
          if deal.sent_back_for is some(reason) { "{reason_text(deal.side, reason)} " }
          {standing_detail(deal.side, deal.standing)}
        </p>
        if deal.standing is :taken_off and deal.terms.tank.availability is :for_sale {
          <p class="muted">"It's for sale again, but this offer has ended."</p>
        }
      </div>
    } else {
      <h2>"Make an offer"</h2>
      <p class="muted">{why_no_offer(deal)}</p>
    }
    if deal.sent_back_for is some(reason) and deal.measurements is some(now) {
      <Changes deal={deal} reason={reason}/>
      if not fit.goes_in(now.size, now.cellar) {
        <p class="danger">"The tank no longer goes in, so the offer can't be approved."</p>
      }
    }
    <Moves deal={deal}/>
    if not deal.steps.is_empty() { <History deal={deal}/> }
  </aside>
}

fn why_no_offer(deal: Negotiation) -> Str {
  if deal.moves.has(:offer) { return standing_detail(deal.side, deal.standing) }
  if deal.terms.tank.availability is not :for_sale { return "This tank is no longer for sale." }
  "You can only offer on a tank that will go into your cellar."
}

view Moves(deal: Negotiation) {
  live decision = calls.deciding_on(deal.terms)
  live names_price = deal.moves.has(:offer) or deal.moves.has(:counter)

  // This and the next are given the form's fields, and return whether the move was sent.
  fn name_price(price: Euros, note: Note) -> Bool {
    if over_asking(price, deal.terms.tank.listing.price) is some(question) {
      if not await dialog.confirm(question, accept: "Send it anyway") { return false }
    }

    match deal.side {
      :builder => await Server.moves.counter(@decision.seen, price, note)
      :winery => await Server.moves.make_offer(@decision.seen, price, note)
    }

    true
  }

  fn answer(move: Answer, price: Text?, note: Note) -> Bool {
    if question_before(move, deal, price) is some(question) {
      is_sure = await dialog.confirm(
        question.title,
        detail: question.detail,
        accept: question.accept,
        is_destructive: move is :withdraw | :decline,
      )
      if not is_sure { return false }
    }

    match move {
      :approve => await Server.moves.approve(@decision.seen, note)
      :accept => await Server.moves.accept(@decision.seen, note)
      :withdraw => await Server.moves.withdraw(@decision.seen, note)
      :decline => await Server.moves.decline(@decision.seen, note)
    }

    true
  }

  if deal.moves.is_empty() { return }

  // Every button is in the form, so that each move is given what was typed. Only naming a price
  // submits it, since Enter in the price field presses the first button that does.
  <form on.submit={if await name_price(form) { form.reset() }}>
    if deal.moves.has(:approve) and deal.sent_back_for is some(reason) {
      <button
        type="button"
        class="primary"
        on.click={if await answer(:approve, form) { form.reset() }}
      >
        {approve_label(reason.changed)}
      </button>
    }
    if deal.moves.has(:accept) {
      <button
        type="button"
        class="primary"
        on.click={if await answer(:accept, form) { form.reset() }}
      >
        "Accept {euros(deal.price else 0)}"
      </button>
    }
    if @names_price {
      // Only `name_price` requires it.
      <NumberField label={price_label(deal)} unit="€" name="price" is_optional={true}/>
    }
    <div><label>"Note (optional)" <textarea name="note" rows="2"></textarea></label></div>
    if @names_price {
      <button class.primary={not deal.standing.is_open()}>{send_label(deal)}</button>
    }
    if deal.moves.has(:withdraw) {
      <button type="button" on.click={if await answer(:withdraw, form) { form.reset() }}>
        "Withdraw offer"
      </button>
    }
    if deal.moves.has(:decline) {
      <button type="button" on.click={if await answer(:decline, form) { form.reset() }}>
        "Decline offer"
      </button>
    }
  </form>
}

table approve_label(changed: Changed) -> Str {
  :neither      => "Approve the offer as it stands"
  :measurements => "Approve the new measurements"
  :wording      => "Approve the new name or description"
  :both         => "Approve all the changes"
}

fn price_label(deal: Negotiation) -> Str {
  if deal.side is :builder { "Your counter" } else { "Your price" }
}

fn send_label(deal: Negotiation) -> Str {
  match (deal.side, deal.standing) {
    (:builder, _) => "Send counter"
    (:winery, :no_offer) => "Send offer"
    (:winery, :sent_back) => "Approve at this price"
    else => "Send new offer"
  }
}

view History(deal: Negotiation) {
  <ol class="history" aria-label="History" reversed>
    for i, step in reverse deal.steps key i {
      <li>
        <p>{step_text(step, deal.side, deal.winery)}</p>
        <time datetime="{step.at}">{locale.date_time(step.at)}</time>
        if not step.note.is_blank() { <blockquote>{step.note}</blockquote> }
      </li>
    }
  </ol>
}

// One offer: where it stands, what this side can do about it, and its history.
import calls
import locale
import ../../share/bargaining { Note, Side, Standing }
import ../../share/fit
import ../../share/measures { Euros }
import ../../src/moves
import ../../src/offers { Negotiation }
import ./changes { Changes }
import ./layout { NumberField }
import ./offer_questions { Answer, Choice, confirm, question_before }
import ./offer_words {
  answer_label, price_label, price_title, reason_text, send_label, standing_detail, standing_label,
  step_text, why_no_offer,
}
import ./words { euros }

pub view StandingBadge(side: Side, standing: Standing) {
  <span class="badge" class.warning={standing.turn() == side} class.success={standing is :accepted}>
    {standing_label(side, standing)}
  </span>
}

pub view OfferPanel(deal: Negotiation) {
  live is_open = deal.standing.is_open()
  var was_open = deal.standing.is_open()

  // On a phone, an offer moves above the drawings as it opens, and below them as it ends.
  task keep_in_view {
    restart on @is_open

    if @was_open != @is_open { Window.scroll_into_view("offer-status") }
    @was_open = @is_open
  }

  <aside class="card stack offer" class.open={@is_open}>
    if deal.price is some(price) {
      <div class="row">
        <h2>{price_title(deal.side, deal.standing, deal.is_counter)}</h2>
        <span class="end"><StandingBadge side={deal.side} standing={deal.standing}/></span>
      </div>
      <div id="offer-status" role="status">
        <strong class="big-number">{euros(price)}</strong>
        <p class="muted">
          if deal.sent_back_for is some(reason) { "{reason_text(deal.side, reason)} " }
          {standing_detail(deal.side, deal.standing)}
        </p>
        if deal.standing is :taken_off and deal.terms.tank.availability is :for_sale {
          <p class="muted">"It's for sale again, but this offer has ended."</p>
        }
      </div>
    } else {
      <h2>"Make an offer"</h2>
      <p class="muted">{why_no_offer(deal)}</p>
    }
    if deal.sent_back_for is some(reason) and deal.measurements is some(now) {
      <Changes deal={deal} reason={reason}/>
      if not fit.goes_in(now.size, now.cellar) {
        <p class="danger">"The tank no longer goes in, so the offer can't be approved."</p>
      }
    }
    <Moves deal={deal}/>
    if not deal.steps.is_empty() { <History deal={deal}/> }
  </aside>
}

type FormPart = button(Answer) | fields

// From top to bottom.
const form_parts: List<FormPart> = [
  :button(:approve), :button(:accept), :fields, :button(:withdraw), :button(:decline),
]

view Moves(deal: Negotiation) {
  live decision = calls.deciding_on(deal.terms)
  live names_price = deal.moves.has(:offer) or deal.moves.has(:counter)

  // Asks first if there's a question, and returns whether the move was sent.
  fn send(choice: Choice, note: Note) -> Bool {
    if question_before(choice, deal) is some(question) and not await confirm(question) {
      return false
    }

    match choice {
      :price(price) if deal.side is :builder =>
        await Server.moves.counter(@decision.seen, price, note)
      :price(price) => await Server.moves.make_offer(@decision.seen, price, note)
      :answer(:approve, _) => await Server.moves.approve(@decision.seen, note)
      :answer(:accept, _) => await Server.moves.accept(@decision.seen, note)
      :answer(:withdraw, _) => await Server.moves.withdraw(@decision.seen, note)
      :answer(:decline, _) => await Server.moves.decline(@decision.seen, note)
    }

    true
  }

  // These two are given the form's fields, and only the first needs a price that's valid.
  fn name_price(price: Euros, note: Note) -> Bool { await send(:price(price), note) }
  fn give(answer: Answer, price: Text?, note: Note) -> Bool {
    await send(:answer(answer, price), note)
  }

  if deal.moves.is_empty() { return }

  // Every button is in the form, so that each move is given what was typed. Only naming a price
  // submits it, since Enter in the price field presses the first button that does.
  <form on.submit={if await name_price(form) { form.reset() }}>
    for i, part in form_parts key i {
      match part {
        :button(answer) => if deal.moves.has(answer.move) {
          <button
            type="button"
            class.primary={answer is :approve | :accept}
            on.click={if await give(answer, form) { form.reset() }}
          >
            {answer_label(answer, deal)}
          </button>
        }
        :fields => {
          if @names_price {
            <NumberField label={price_label(deal)} unit="€" name="price" is_optional={true}/>
          }
          <div><label>"Note (optional)" <textarea name="note" rows="2"></textarea></label></div>
          if @names_price {
            <button class.primary={not deal.standing.is_open()}>{send_label(deal)}</button>
          }
        }
      }
    }
  </form>
}

view History(deal: Negotiation) {
  <ol class="history" aria-label="History" reversed>
    for i, step in reverse deal.steps key i {
      <li>
        <p>{step_text(step, deal.side, deal.winery)}</p>
        <time datetime="{step.at}">{locale.date_time(step.at)}</time>
        if not step.note.is_blank() { <blockquote>{step.note}</blockquote> }
      </li>
    }
  </ol>
}

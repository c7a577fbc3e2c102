// How an offer's state, its buttons and its history are put to each side.
import ../../share/bargaining { Changed, Reason, Side, Standing }
import ../../src/offers { Negotiation, Step }
import ./offer_questions { Answer }
import ./words { euros }

// ## How it stands

pub table standing_label(side: Side, standing: Standing) -> Str {
  _        | :no_offer       => "No offer"
  :winery  | :with_builder   => "With the builder"
  :builder | :with_builder   => "Needs your answer"
  :winery  | :countered      => "Needs your answer"
  :builder | :countered      => "Countered"
  :winery  | :sent_back      => "Needs your approval"
  :builder | :sent_back      => "Sent back"
  :winery  | :accepted       => "Bought"
  :builder | :accepted       => "Sold"
  _        | :declined       => "Declined"
  _        | :withdrawn      => "Withdrawn"
  _        | :sold_elsewhere => "Sold to another"
  _        | :taken_off      => "Tank taken off"
}

pub table standing_detail(side: Side, standing: Standing) -> Str {
  _        | :no_offer       => "The builder will accept, counter or decline."
  :winery  | :with_builder   => "If the builder accepts your offer, the tank is yours."
  :builder | :with_builder   => "If you accept, the tank is sold and its other offers end."
  :winery  | :countered      => "The builder has countered. If you accept, the tank is yours."
  :builder | :countered      => "If they accept your counter, the tank is sold."
  :winery  | :sent_back      => "Nobody can accept until you approve."
  :builder | :sent_back      => "Nobody can accept until they approve."
  :winery  | :accepted       => "The tank is yours. The builder will be in touch about payment and delivery."
  :builder | :accepted       => "The tank is theirs. Arrange payment and delivery with them."
  :winery  | :declined       => "The builder declined your offer."
  :builder | :declined       => "This offer was declined."
  :winery  | :withdrawn      => "You withdrew your offer."
  :builder | :withdrawn      => "They withdrew their offer."
  _        | :sold_elsewhere => "The tank was sold to another winery."
  _        | :taken_off      => "The tank was taken off the board."
}

pub fn reason_text(side: Side, reason: Reason) -> Text {
  below = "asking price is now below {if side is :winery { "your" } else { "their" }} offer"
  changed = what_changed(reason.changed) else return "The {below}."
  if reason.is_undercut { "{changed}, and the {below}." } else { "{changed}." }
}

table what_changed(changed: Changed) -> Str? {
  :neither      => none
  :measurements => "A measurement has changed"
  :wording      => "The name or description has changed"
  :both         => "A measurement and the name or description have changed"
}

// Says whose price is showing.
pub table price_title(side: Side, standing: Standing, is_counter: Bool) -> Str {
  _        | :accepted | _     => "Agreed price"
  :winery  | _         | false => "Your offer"
  :winery  | _         | true  => "Builder's counter"
  :builder | _         | false => "Their offer"
  :builder | _         | true  => "Your last counter"
}

pub fn why_no_offer(deal: Negotiation) -> Str {
  if deal.moves.has(:offer) { return standing_detail(deal.side, deal.standing) }
  if deal.terms.tank.availability is not :for_sale { return "This tank is no longer for sale." }
  "You can only offer on a tank that will go into your cellar."
}

// ## The form

pub fn answer_label(answer: Answer, deal: Negotiation) -> Text {
  match answer {
    :approve => approve_label(deal.sent_back_for?.changed else :neither)
    :accept => "Accept {euros(deal.price else 0)}"
    :withdraw => "Withdraw offer"
    :decline => "Decline offer"
  }
}

table approve_label(changed: Changed) -> Str {
  :neither      => "Approve the offer as it stands"
  :measurements => "Approve the new measurements"
  :wording      => "Approve the new name or description"
  :both         => "Approve all the changes"
}

pub fn price_label(deal: Negotiation) -> Str {
  if deal.side is :builder { "Your counter" } else { "Your price" }
}

pub fn send_label(deal: Negotiation) -> Str {
  match (deal.side, deal.standing) {
    (:builder, _) => "Send counter"
    (:winery, :no_offer) => "Send offer"
    (:winery, :sent_back) => "Approve at this price"
    else => "Send new offer"
  }
}

// ## The history

pub fn step_text(step: Step, viewer: Side, winery: Str) -> Text {
  who = match step.side {
    :winery => if viewer is :winery { "You" } else { winery }
    :builder => if viewer is :builder { "You" } else { "The builder" }
  }

  match step.move {
    :offer => "{who} offered {euros(step.price)}"
    :counter => "{who} countered with {euros(step.price)}"
    :accept => "{who} accepted {euros(step.price)}"
    :approve => "{who} approved {what_was_approved(step.changed)}"
    :decline => "{who} declined"
    :withdraw => "{who} withdrew"
  }
}

table what_was_approved(changed: Changed) -> Str {
  :neither      => "the offer as it stood"
  :measurements => "the new measurements"
  :wording      => "the new name or description"
  :both         => "the new measurements, and the new name or description"
}

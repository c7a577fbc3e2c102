// Who is told what, when an offer needs them or has ended. Each email is queued in the change that
// causes it, so a crash can't lose one. A winery's goes by outbox.stet, and the staff's by
// staff_mail.stet.
import server/backend { Staff, User }
import server/saved_state { Tx }
import ../share/bargaining { Move }
import ../share/measures { Euros }
import ./access
import ./deal { Deal }
import ./news { News }
import ./outbox
import ./staff_mail
import ./state { State }

// Tells the other side. `deal` is as it was before the move.
pub fn tell_of_move(edit db: State, edit tx: Tx, deal: Deal, move: Move) {
  Deal { tank_id, winery_id, .. } = deal
  news = news_of_move(deal, move) else return
  match deal.side {
    :winery => staff_mail.add(edit tx, tank_id, winery_id, news)
    :builder => outbox.add(edit db, edit tx, tank_id, winery_id, news)
  }
}

// The staff hear of an offer or an approval only if it makes it their turn.
fn news_of_move(deal: Deal, move: Move) -> News? {
  match move {
    :offer => if deal.standing() is :with_builder { none } else { :offered }
    :approve => if deal.counter() is none { :offered } else { none }
    :withdraw => none
    :counter => :countered
    :decline => :declined
    :accept => if deal.side is :winery { :sold } else { :bought }
  }
}

// The wineries whose offers in this round haven't been accepted, declined or withdrawn.
pub fn bidders(db: State, tank_id: Str, round: Int) -> List<Text> {
  db.offers.all_with_key(it => it.open_in_round, (tank_id, round)).keys().map(key => key.1)
}

pub fn tell_bidders(edit db: State, edit tx: Tx, tank_id: Str, round: Int, news: News) {
  for winery_id in bidders(db, tank_id, round) {
    outbox.add(edit db, edit tx, tank_id, winery_id, news)
  }
}

// Tells each winery whose offer a new asking price is about to send back.
pub fn tell_undercut(
  edit db: State,
  edit tx: Tx,
  staff: Staff,
  tank_id: Str,
  round: Int,
  asking: Euros,
) {
  for winery_id in bidders(db, tank_id, round) {
    deal = access.deal(db, User.of_staff(staff), tank_id, winery_id) catch _ {
      panic("staff can see every offer")
    }

    if deal.standing() is not :sent_back and deal.saved_offer?.is_undercut_by(asking) == true {
      outbox.add(edit db, edit tx, tank_id, winery_id, :undercut)
    }
  }
}

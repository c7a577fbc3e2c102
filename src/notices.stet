// Emails that tell people when an offer needs them, or has ended. Each is queued in the change that
// causes it, so a crash can't lose one. None gives a price, since mail gets forwarded.
import error
import json { Json }
import smtp
import server/backend { Staff, User }
import server/jobs
import server/saved_state { Tx }
import server/store
import ../share/bargaining { Move }
import ../share/measures { Euros }
import ../share/names
import ./access
import ./account
import ./deal { Deal }
import ./mailing { Mailer }
import ./outbox
import ./roles { Role }
import ./state { database, State }

pub table News         | subject: Str {
  offered              | "An offer needs your answer"
  countered            | "The builder has countered your offer"
  resized              | "A measurement has changed, so your offer needs your approval"
  undercut             | "The asking price has dropped, so your offer needs your approval"
  declined             | "The builder has declined your offer"
  bought               | "The tank is yours"
  sold                 | "A winery has accepted your counter"
  gone                 | "A tank that you offered on is no longer for sale"
  back                 | "A tank that you offered on is for sale again"
  reworded             | "The name or description has changed, so your offer needs your approval"
  resized_and_reworded | "A measurement and the name or description have changed, so your offer needs your approval"
}

pub News is Json, store.Row { resized as "sent_back" }

// `winery_id` is there if the notice is for the builder's staff.
pub data Notice { to: Text, news: News, tank_id: Text, winery_id: Text? }
pub Notice is Json { is_saved = true }

// This queue is for the staff. A winery's news has to stay in order, so it goes by outbox.stet.
data Notices {}

Notices is jobs.Queue {
  name = "notices"
  Value = Notice
}

// ## Queuing

// Tells the other side. `deal` is as it was before the move.
pub fn tell_of_move(edit db: State, edit tx: Tx, deal: Deal, move: Move) {
  match (deal.side, move) {
    (:winery, :offer) if deal.standing() is not :with_builder => tell_staff(edit tx, deal, :offered)
    (:winery, :approve) if deal.counter() is none => tell_staff(edit tx, deal, :offered)
    (:winery, :accept) => tell_staff(edit tx, deal, :sold)
    (:builder, :counter) => outbox.add(edit db, edit tx, deal.tank_id, deal.winery_id, :countered)
    (:builder, :decline) => outbox.add(edit db, edit tx, deal.tank_id, deal.winery_id, :declined)
    (:builder, :accept) => outbox.add(edit db, edit tx, deal.tank_id, deal.winery_id, :bought)
    else => {}
  }
}

// The wineries whose offers in this round haven't been accepted, declined or withdrawn.
pub fn bidders(db: State, tank_id: Str, round: Int) -> List<Text> {
  db.offers.all_with_key(it => it.open_in_round, (tank_id, round)).keys().map(key => key.1)
}

pub fn tell_bidders(edit db: State, edit tx: Tx, tank_id: Str, round: Int, news: News) {
  for winery_id in bidders(db, tank_id, round) {
    outbox.add(edit db, edit tx, tank_id, winery_id, news)
  }
}

// Tells each winery whose offer a new asking price is about to send back.
pub fn tell_undercut(
  edit db: State,
  edit tx: Tx,
  staff: Staff,
  tank_id: Str,
  round: Int,
  asking: Euros,
) {
  for winery_id in bidders(db, tank_id, round) {
    deal = access.deal(db, User.of_staff(staff), tank_id, winery_id) catch _ {
      panic("staff can see every offer")
    }

    if deal.standing() is not :sent_back and deal.saved_offer?.is_undercut_by(asking) == true {
      outbox.add(edit db, edit tx, tank_id, winery_id, :undercut)
    }
  }
}

fn tell_staff(edit tx: Tx, deal: Deal, news: News) {
  for member in tx.members.list().items.filter(it => it.role >= Role.staff.rank()) {
    notice = Notice { to: member.id, news, tank_id: deal.tank_id, winery_id: deal.winery_id }
    Notices {}.add(edit tx, deal.winery_id, notice)
  }
}

// ## Sending

// Runs until the server stops.
pub fn send_all() {
  mailer = mailing.from_settings() catch _ { return }
  Notices {}.run(
    database,
    :one_peer,
    // A winery's notice is only here if an older build queued it.
    job => {
      if job.value.winery_id is not none { send(mailer, job.value) }
      job.added_at
    },
    (db, tx, notice, added_at) => {
      if notice.winery_id is none { outbox.adopt(edit db, edit tx, notice, added_at) }
    },
  )
}

pub fn send(mailer: Mailer, notice: Notice) {
  // They may have left or been demoted while the notice waited.
  member = database.members().get(notice.to) else return
  if member.disabled or member.invited { return }
  if notice.winery_id is not none and member.role < Role.staff.rank() { return }

  address =
    smtp.Address.parse_international(member.name) else fail jobs.give_up(error.other("bad address"))
  mailer.send(address, notice.news.subject, body(database.state(), mailer.site_url, notice))
}

fn body(db: State, site_url: Href, notice: Notice) -> Text {
  listing = db.tanks.get(notice.tank_id)?.listing else panic("a tank is never removed")
  tank = names.plain(listing.name)
  if notice.winery_id is some(winery_id) {
    link: Href = "{site_url}/offers/{notice.tank_id}/{winery_id}"
    "{notice.news.subject}.\n\nTank: {tank}\nWinery: {account.name_of(db, winery_id)}\n\n{link}\n"
  } else {
    link: Href = "{site_url}/tanks/{notice.tank_id}"
    "{notice.news.subject}.\n\nTank: {tank}\n\n{link}\n"
  }
}

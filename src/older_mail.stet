// Takes over the emails that older builds left waiting. Those had one queue for the staff and the
// wineries alike, and nothing adds to it now.
import json { Json }
import server/jobs
import server/saved_state { Tx }
import ./mailing { Mailer }
import ./news { News }
import ./notices
import ./outbox
import ./staff_mail { StaffNotice }
import ./state { database, State }

// `winery_id` is there if it's for the staff. Otherwise `to` is the winery.
data OlderNotice { to: Text, news: News, tank_id: Text, winery_id: Text? }
OlderNotice is Json { is_saved = true }

data OlderNotices {}

OlderNotices is jobs.Queue {
  name = "notices"
  Value = OlderNotice
}

// Runs until the server stops.
pub fn take_over() {
  mailer = mailing.from_settings() catch _ { return }
  OlderNotices {}.run(
    database,
    :one_peer,
    job => send_if_for_staff(mailer, job),
    adopt_if_for_winery,
  )
}

// Returns when it was queued, which is passed to `adopt_if_for_winery`.
fn send_if_for_staff(mailer: Mailer, job: jobs.Job<OlderNotice>) -> Moment {
  if job.value is OlderNotice { to, news, tank_id, winery_id: some(winery_id) } {
    staff_mail.send(mailer, StaffNotice { to, news, tank_id, winery_id })
  }

  job.added_at
}

// A winery's email joins its outbox, unless newer news has got there first. The older build may
// have sent newer news too, and left no record of it, so this also leaves out what's no longer
// true.
fn adopt_if_for_winery(edit db: State, edit tx: Tx, notice: OlderNotice, queued_at: Moment) {
  OlderNotice { to, news, tank_id, winery_id: none } = notice else return
  is_newest = match db.outboxes.get((tank_id, to)) {
    some(row) => row.from_older_build is some(latest) and latest <= queued_at
    none => true
  }

  if is_newest and is_still_true(db, notice) {
    outbox.add(edit db, edit tx, tank_id, to, news)
    _ = db.outboxes.update((tank_id, to), row => { row.from_older_build = queued_at })
  }
}

fn is_still_true(db: State, notice: OlderNotice) -> Bool {
  tank = db.tanks.get(notice.tank_id) else panic("a tank is never removed")
  if tank.status == :sold_to(notice.to) { return notice.news is :bought }

  is_bidding = notices.bidders(db, notice.tank_id, tank.round()).has(notice.to)
  match notice.news {
    :gone => tank.status is not :listed
    :back => tank.status is :listed
    :declined => not is_bidding
    else => is_bidding and tank.status is :listed
  }
}

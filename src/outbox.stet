// Keeps a winery's emails about one tank in order. A queue runs its jobs in any order, so the news
// waits in a row, and a job only says that the oldest there is due.
import json { Json }
import logging
import server/jobs
import server/saved_state { Tx }
import ./mailing { Mailer }
import ./notices { News, Notice }
import ./rows { Outbox }
import ./state { database, State }

// Only the job with the outbox's present `count` does anything, so failing ones don't pile up.
data Turn { tank_id: Text, winery_id: Text, count: Int }
Turn is Json { is_saved = true }

data Turns {}

Turns is jobs.Queue {
  name = "outboxes"
  Value = Turn
}

pub fn add(
  edit db: State,
  edit tx: Tx,
  tank_id: Str,
  winery_id: Str,
  news: News,
  from_older_build: Moment? = none,
) {
  var outbox = db.outboxes.get((tank_id, winery_id)) else Outbox {}
  outbox.waiting.push(news)
  outbox.count += 1
  outbox.from_older_build = from_older_build
  Turns {}.add(edit tx, winery_id, Turn { tank_id, winery_id, count: outbox.count })
  db.outboxes.put((tank_id, winery_id), outbox)
}

// Runs until the server stops.
pub fn send_all() {
  mailer = mailing.from_settings() catch _ { return }
  Turns {}.run(
    database,
    :one_peer,
    job => send_oldest(mailer, job.value),
    move_on,
    options: jobs.Options {
      // A try keeps its place until `move_on` is saved, so two of a winery's emails never race. Nor
      // can one winery take all of the queue's places.
      max_concurrent_per_owner: 1,
      give_up: :not_ever,
    },
  )
}

// Returns whether the oldest is done with. One that fails doesn't hold up newer news.
fn send_oldest(mailer: Mailer, turn: Turn) -> Bool {
  Turn { tank_id, winery_id, count } = turn
  outbox = database.state().outboxes.get((tank_id, winery_id)) else panic("a job has its outbox")
  if count != outbox.count { return false }

  notice = Notice { to: winery_id, news: outbox.waiting[0], tank_id, winery_id: none }
  notices.send(mailer, notice) catch e {
    if outbox.waiting.size == 1 { fail e }
    logging.warn("an email failed, and is left out since newer news has overtaken it: {e}")
  }

  true
}

fn move_on(edit db: State, edit tx: Tx, turn: Turn, is_done: Bool) {
  if not is_done { return }
  key = (turn.tank_id, turn.winery_id)
  var outbox = db.outboxes.get(key) else panic("a job has its outbox")
  _ = outbox.waiting.remove(0)
  if not outbox.waiting.is_empty() { Turns {}.add(edit tx, turn.winery_id, turn) }
  db.outboxes.put(key, outbox)
}

// ## Upgrading

// Older builds queued a winery's email as a job of its own. That joins its outbox, unless newer
// news has got there first. The older build may have sent newer news too, and left no record of it,
// so this also leaves out what's no longer true.
pub fn adopt(edit db: State, edit tx: Tx, notice: Notice, queued_at: Moment) {
  Notice { to, news, tank_id, .. } = notice
  is_newest = match db.outboxes.get((tank_id, to)) {
    some(outbox) => outbox.from_older_build is some(latest) and latest <= queued_at
    none => true
  }

  if is_newest and is_still_true(db, notice) {
    add(edit db, edit tx, tank_id, to, news, from_older_build: queued_at)
  }
}

fn is_still_true(db: State, notice: Notice) -> Bool {
  tank = db.tanks.get(notice.tank_id) else panic("a tank is never removed")
  if tank.status == :sold_to(notice.to) { return notice.news is :bought }

  is_bidding = notices.bidders(db, notice.tank_id, tank.round()).has(notice.to)
  match notice.news {
    :gone => tank.status is not :listed
    :back => tank.status is :listed
    :declined => not is_bidding
    else => is_bidding and tank.status is :listed
  }
}

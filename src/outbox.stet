// Keeps a winery's emails about one tank in order. A queue runs its jobs in any order, so the news
// waits in a row, and a job only says that the oldest there is due.
import json { Json }
import logging
import server/jobs
import server/saved_state { Tx }
import ./letters { Letter }
import ./mailing { Mailer }
import ./news { News }
import ./rows { Outbox }
import ./state { database, State }

// Only the job with the outbox's present `count` does anything, so failing ones don't pile up.
data Delivery { tank_id: Text, winery_id: Text, count: Int }
Delivery is Json { is_saved = true }

data Deliveries {}

Deliveries is jobs.Queue {
  name = "outboxes"
  Value = Delivery
}

pub fn add(edit db: State, edit tx: Tx, tank_id: Str, winery_id: Str, news: News) {
  earlier = db.outboxes.get((tank_id, winery_id)) else Outbox {}
  (waiting, count) = (earlier.waiting + [news], earlier.count + 1)
  db.outboxes.put((tank_id, winery_id), Outbox { waiting, count })
  Deliveries {}.add(edit tx, winery_id, Delivery { tank_id, winery_id, count })
}

// Runs until the server stops.
pub fn send_all() {
  mailer = mailing.from_settings() catch _ { return }
  Deliveries {}.run(
    database,
    :one_peer,
    job => send_oldest(mailer, job.value),
    move_on,
    options: jobs.Options {
      // A try keeps its place until `move_on` is saved, so two of a winery's emails never race. Nor
      // can one winery take all of the queue's places.
      max_concurrent_per_owner: 1,
      give_up: :not_ever,
    },
  )
}

// Returns whether the oldest is done with. One that fails doesn't hold up newer news.
fn send_oldest(mailer: Mailer, delivery: Delivery) -> Bool {
  Delivery { tank_id, winery_id, count } = delivery
  outbox = database.state().outboxes.get((tank_id, winery_id)) else panic("a job has its outbox")
  if count != outbox.count { return false }

  send(mailer, tank_id, winery_id, outbox.waiting[0]) catch e {
    if outbox.waiting.size == 1 { fail e }
    logging.warn("an email failed, and is left out since newer news has overtaken it: {e}")
  }

  true
}

fn send(mailer: Mailer, tank_id: Str, winery_id: Str, news: News) {
  member = database.members().get(winery_id) else return
  link: Href = "{mailer.site_url}/tanks/{tank_id}"
  Letter { news, tank_id, link }.send(mailer, member)
}

fn move_on(edit db: State, edit tx: Tx, delivery: Delivery, is_done: Bool) {
  if not is_done { return }
  key = (delivery.tank_id, delivery.winery_id)
  var outbox = db.outboxes.get(key) else panic("a job has its outbox")
  _ = outbox.waiting.remove(0)
  if not outbox.waiting.is_empty() { Deliveries {}.add(edit tx, delivery.winery_id, delivery) }
  db.outboxes.put(key, outbox)
}

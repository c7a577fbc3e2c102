// The staff's emails. They have no order, so each is a job of its own.
import json { Json }
import server/jobs
import server/saved_state { Tx }
import ./access
import ./account
import ./letters { Letter }
import ./mailing { Mailer }
import ./news { News }
import ./state { database }

// Tells one of the staff about a winery's offer.
pub data StaffNotice { to: Text, news: News, tank_id: Text, winery_id: Text }
pub StaffNotice is Json { is_saved = true }

data StaffNotices {}

StaffNotices is jobs.Queue {
  name = "staff_notices"
  Value = StaffNotice
}

// Tells all of the staff.
pub fn add(edit tx: Tx, tank_id: Str, winery_id: Str, news: News) {
  for member in tx.members.list().items.filter(access.is_on_staff) {
    StaffNotices {}.add(edit tx, winery_id, StaffNotice { to: member.id, news, tank_id, winery_id })
  }
}

// Runs until the server stops.
pub fn send_all() {
  mailer = mailing.from_settings() catch _ { return }
  StaffNotices {}.run_calls(database, :one_peer, job => send(mailer, job.value))
}

pub fn send(mailer: Mailer, notice: StaffNotice) {
  StaffNotice { to, news, tank_id, winery_id } = notice

  // They may have left or been demoted while the notice waited.
  member = database.members().get(to) else return
  if not access.is_on_staff(member) { return }

  link: Href = "{mailer.site_url}/offers/{tank_id}/{winery_id}"
  winery = account.name_of(database.state(), winery_id)
  Letter { news, tank_id, more: ["Winery: {winery}"], link }.send(mailer, member)
}

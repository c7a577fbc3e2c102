// Words some news of a tank as an email, and sends it to one member.
import error
import smtp
import server/jobs
import server/members { Member }
import ../share/names
import ./mailing { Mailer }
import ./news { News }
import ./state { database }

// `more` are the lines that follow the tank's name.
pub data Letter { news: News, tank_id: Text, more: List<Text> = [], link: Href }

pub fn Letter.send(self, mailer: Mailer, to: Member) {
  // They may have been disabled while the news waited, or not have accepted their invitation.
  if to.disabled or to.invited { return }

  address =
    smtp.Address.parse_international(to.name) else fail jobs.give_up(error.other("bad address"))
  mailer.send(address, @news.subject, @text())
}

fn Letter.text(self) -> Text {
  listing = database.state().tanks.get(@tank_id)?.listing else panic("a tank is never removed")
  about: List<Text> = ["Tank: {names.plain(listing.name)}"]
  "{@news.subject}.\n\n{(about + @more).join("\n")}\n\n{@link}\n"
}

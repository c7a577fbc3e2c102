// Reads the news that the relay has taken. account.tests reads codes and invitations.
import server/scenarios { Checkpoint, checkpoint, last_as_reply, wait }
import ./news { News }

pub data Email { news: News, lines: List<Text> }

// All that they've been sent since then, oldest first. Each has to begin with its subject.
pub fn emails_to(name: Str, since: Checkpoint) -> List<Email> {
  since.outgoing_calls("MAIL {name}@example.com").map(sent => {
    subject = sent.header("subject")
    lines = last_as_reply([sent]).body.lines().map(line => Text(line))
    expect lines[0] == "{subject}."
    news = News.all.first_where(it => it.subject == subject) else panic("it isn't news")
    Email { news, lines }
  })
}

// The news in those, or in just the ones about a tank of that name.
pub fn news_to(name: Str, since: Checkpoint, about: Str? = none) -> List<News> {
  emails_to(name, since)
    .filter(email => if about is some(tank) { email.lines.has("Tank: {tank}") } else { true })
    .map(email => email.news)
}

// Waits for the one email that they're due, and returns its lines that aren't blank. That's an
// empty list if they're sent none, and the test fails if they're sent two.
pub fn only_email_to(name: Str, since: Checkpoint) -> List<Text> {
  let_mail_go()
  sent = emails_to(name, since)
  expect sent.size <= 1
  sent.flat_map(email => email.lines.filter(line => not line.is_blank()))
}

// This is long enough if the relay is well.
pub fn let_mail_go() { wait(10s) }

// Lets the mail that's waiting go first, so that it isn't counted.
pub fn after_mail() -> Checkpoint {
  let_mail_go()
  checkpoint()
}

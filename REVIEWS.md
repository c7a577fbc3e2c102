# Reviews

## 2027-01-09, at 79f6c63

### What was tried
- **The built server, with a real mail relay:** a visitor and a rival winery making calls that aren't
  theirs, a repeated call, 30 races between two acceptances and a taking off, a kill and a restart, a
  second server on the same data, data behind a link, a journal cut short, a winery's address as
  ADMIN_EMAIL, the daily limit, 2,000 tanks with the longest description, and a relay that defers mail.
- **The page, in scenes:** numbers such as "4.000", "4 000" and "40,00", an offer or a tank that
  changes while a question is open, lost, late and repeated requests, one cellar edited on two devices,
  half-typed and reordered cellars after a reload, two staff editing one tank, exact fits, the longest
  names and notes, staff's addresses opened by a winery, and pictures at phone and desktop widths.
- **Accounts and older data:** inviting addresses that are taken or invited, promoting a winery with an
  open offer, and the counters in src/older_data/.

One bug was found. No wrong verdict, wrong sale, leak or lost data was.

### Bugs
**1. After a hiccup at the mail relay, a winery's last email says that a tank is no longer for sale,
when it is.**

- **Input:** Ann has an open offer. The relay answers "451 try later" for 20 seconds, and the builder
  takes the tank off as that begins. At 21 seconds, with the relay well again, they put it back.
- **Right answer:** The last that Ann hears is that it's for sale again. The ticket's email is there so
  that the wineries that wanted a tank hear that it's back, and picking the wrong one is a case that it
  names.
- **What it did:** Ann got "A tank that you offered on is for sale again" at once. At 300 seconds she
  got "A tank that you offered on is no longer for sale", while the tank was for sale. That one's Date
  is the later too, and nothing in it says that it's old news.
- **Also seen:** With a relay that refuses connections, the two came the wrong way round in 14 of 16
  timings. If Ann offers again and buys the tank meanwhile, "no longer for sale" follows "The tank is
  yours". With a healthy relay the order was right.

In a scene, with `market = roomy_market()` and an offer from Ann:
`set_peer("smtp", :down); market.take_off(); wait(10m); set_peer("smtp", :ok); market.put_back(); wait(3h)`

### For the owner to decide
README.md or NOTES.md allows each of these. Each was seen, and could hurt someone.

- **A tank that was sold here can't be put back.** The ticket gives "a deal falls through" as a reason
  to put one back, but then staff still have to type it in again, and the other wineries never hear.
  This is the first open question in NOTES.md.
- **A counter outlasts a rise in the asking price, with no warning.** The builder countered €4,500 and
  then corrected the asking price from €5,000 to €9,000. The form said nothing of the counter, and Ann
  bought the tank for €4,500.
- **The page never says that floor space and stairs aren't checked.** A tank 6,000 mm long "Goes in on
  its side" through two corners of 3,000 mm, however close together they are. Only NOTES.md gives that
  limit, and a winery doesn't read it.
- **Anyone who joins can put a link into an email to all the staff.** A winery named "Session expired,
  sign in at https://evil.example/login" has that mailed from the app's own address, just above the
  real link.
- **A counter from before counters could lapse can still sell a different tank.** In src/older_data/,
  "Approved" was countered at €4,000 as 2,000 L, and is now 2,600 L at €6,000. Ann bought it for
  €4,000. Staff could look through their open counters once.
- **Such a counter reappears when its tank is taken off.** "Resized" shows €3,500 while it's open, and
  €4,000 once it has ended. Nobody can accept it then.

One blemish: a tank's name that's a single word of 80 letters doesn't wrap in its page's heading, so the
page scrolls sideways on a phone. Real words of up to 34 letters didn't do that.

## 2027-01-09, a second review, at e1cca0b

### What was tried
This looked where the review above didn't.

- **The built server against a separate model of NOTES.md:** 6,000 random moves, edits, remeasurings,
  takings off and puttings back, by three wineries and the builder. Every refusal, standing, price and
  email agreed. No counter happened to be accepted in those runs.
- **The built page in Chromium:** double clicks on People and in the cellar's form, a held Enter key at
  "Accept", nine tabs at once, widths from 320 to 1,024 pixels, dark mode, and 2,000 tanks with 10,000
  offers, where the slowest screen took 1.3 seconds.
- **A question left open while the price changes:** for three days, in a hidden tab, offline, across a
  restart, and across the end of a session. Nothing was sold at the new price.
- **An upgrade from the first finished build (c3ea746) straight to this one,** with mail waiting and old
  pages open, and then a rollback. The mail went, the old pages asked for a reload and erased no corner,
  and the old build refused the newer data.
- **Mail and accounts:** one full mailbox among good ones, addresses with accents, apostrophes and
  capitals, joining with an address that's invited or taken, being disabled or demoted with a page
  open, and a rival signing in on that page.
- **Forms, in scenes:** prices typed in German and French browsers, a new listing whose reply is lost,
  old typing over a newer listing, a first cellar entered on two devices, the tables' search, and
  random steps.

Backing up and restoring weren't tried, since `stet deploy` needs a tool that wasn't installed.

### Bugs
No new one was found. The one above, about the order of emails, hasn't been fixed.

### For the owner to decide
No rule forbids these. Each was seen, and could hurt someone. The worst is first.

- **A winery can type a lower price, press the main button, and buy at its old one.** Ann offered
  €4,000, and the builder corrected the capacity from 2,000 L to 1,500 L. She typed 3000 in "Your price"
  with a note, and pressed "Approve the new measurements", the highlighted button just above that
  field. Nothing asked about what she had typed. Her offer went back to the builder at €4,000 without
  the note, and was accepted. The page did show €4,000, and only the gray "Approve at this price" sends
  a new one.
- **A tank can be sold under a description that its buyer never saw.** With Ann's offer of €4,000 open,
  the builder renamed the tank "Scrap", described it as "Jacket leaks. Sold for scrap.", and accepted at
  once. NOTES.md says that only a measurement or a cut in the price sends an offer back, and a sale
  can't be undone.
- **One click makes a winery an admin, with no question.** "Make admin" is next to "Disable" on People.
  After that click Bo could read Ann's offer, and he then disabled the admin who had made the slip.
  Smaller steps, such as declining an offer, do ask first.
- **A note that's typed before "Decline offer" or "Accept" isn't sent.** The field is just above
  "Decline offer", but it only goes with a price. Ann never got "Sorry, lowest is 4800". The builder is
  told afterward that the text may not have been saved, and by then the offer has ended.
- **An offer's history tells each of the staff that they made every move of the builder's.** Sam read
  "You countered with €4,500", though the admin had. No screen says which of them named or accepted a
  price.

One line of NOTES.md says more than the app does: "A save that sends an offer back brings its winery one
email". That's so when the builder saves a listing. A winery that saves its own cellar gets none, though
the form warns it.

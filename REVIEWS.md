# Reviews

## 2027-01-09, at 79f6c63

### What was tried
- **The built server, with a real mail relay:** a visitor and a rival winery making calls that aren't
  theirs, a repeated call, 30 races between two acceptances and a taking off, a kill and a restart, a
  second server on the same data, data behind a link, a journal cut short, a winery's address as
  ADMIN_EMAIL, the daily limit, 2,000 tanks with the longest description, and a relay that defers mail.
- **The page, in scenes:** numbers such as "4.000", "4 000" and "40,00", an offer or a tank that
  changes while a question is open, lost, late and repeated requests, one cellar edited on two devices,
  half-typed and reordered cellars after a reload, two staff editing one tank, exact fits, the longest
  names and notes, staff's addresses opened by a winery, and pictures at phone and desktop widths.
- **Accounts and older data:** inviting addresses that are taken or invited, promoting a winery with an
  open offer, and the counters in src/older_data/.

One bug was found. No wrong verdict, wrong sale, leak or lost data was.

### Bugs
**1. After a hiccup at the mail relay, a winery's last email says that a tank is no longer for sale,
when it is.**

- **Input:** Ann has an open offer. The relay answers "451 try later" for 20 seconds, and the builder
  takes the tank off as that begins. At 21 seconds, with the relay well again, they put it back.
- **Right answer:** The last that Ann hears is that it's for sale again. The ticket's email is there so
  that the wineries that wanted a tank hear that it's back, and picking the wrong one is a case that it
  names.
- **What it did:** Ann got "A tank that you offered on is for sale again" at once. At 300 seconds she
  got "A tank that you offered on is no longer for sale", while the tank was for sale. That one's Date
  is the later too, and nothing in it says that it's old news.
- **Also seen:** With a relay that refuses connections, the two came the wrong way round in 14 of 16
  timings. If Ann offers again and buys the tank meanwhile, "no longer for sale" follows "The tank is
  yours". With a healthy relay the order was right.

In a scene, with `market = roomy_market()` and an offer from Ann:
`set_peer("smtp", :down); market.take_off(); wait(10m); set_peer("smtp", :ok); market.put_back(); wait(3h)`

### For the owner to decide
README.md or NOTES.md allows each of these. Each was seen, and could hurt someone.

- **A tank that was sold here can't be put back.** The ticket gives "a deal falls through" as a reason
  to put one back, but then staff still have to type it in again, and the other wineries never hear.
  This is the first open question in NOTES.md.
- **A counter outlasts a rise in the asking price, with no warning.** The builder countered €4,500 and
  then corrected the asking price from €5,000 to €9,000. The form said nothing of the counter, and Ann
  bought the tank for €4,500.
- **The page never says that floor space and stairs aren't checked.** A tank 6,000 mm long "Goes in on
  its side" through two corners of 3,000 mm, however close together they are. Only NOTES.md gives that
  limit, and a winery doesn't read it.
- **Anyone who joins can put a link into an email to all the staff.** A winery named "Session expired,
  sign in at https://evil.example/login" has that mailed from the app's own address, just above the
  real link.
- **A counter from before counters could lapse can still sell a different tank.** In src/older_data/,
  "Approved" was countered at €4,000 as 2,000 L, and is now 2,600 L at €6,000. Ann bought it for
  €4,000. Staff could look through their open counters once.
- **Such a counter reappears when its tank is taken off.** "Resized" shows €3,500 while it's open, and
  €4,000 once it has ended. Nobody can accept it then.

One blemish: a tank's name that's a single word of 80 letters doesn't wrap in its page's heading, so the
page scrolls sideways on a phone. Real words of up to 34 letters didn't do that.

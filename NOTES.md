# Notes

## Open questions
There are none.

## Rules that must always hold

### Who may see and do what
- A visitor can join as a winery or sign in, and sees nothing else.
- A winery sees the board, its own cellar and its own offers. It never learns of another winery's
  cellar or offers, or who bought a tank, or for how much.
- Only a winery can change its cellar, put its name to a price, or approve an offer that's sent back.
- Only the builder's staff can list a tank, change it, take it off the board or put it back. They see
  every offer, with the measurements behind it, and accept, counter or decline it. They don't make
  offers. An admin is one of the staff who also gives out roles.
- Nobody's role is raised until the admin has been asked, whether by a button or by a second
  invitation. The question gives their name and address, and says that they'll see every winery's
  offers and, for an admin, that they can disable you. Canceling changes nothing.
- A winery can't be made staff or admin while it has an open offer. One that's sent back counts, and
  one that ended when its tank left the board doesn't.

### Whether a tank goes in
- A tank is offered on, approved or sold only if it goes in. It travels on its skates, upright all
  the way or on its side all the way, since nobody has measured the room to tip it over in between.
- It has to be narrower and lower than every doorway, narrower than both widths of every corner, and
  lower than any corner's headroom and than the ceiling. Skates add to its height at all of these,
  and an exact fit isn't a fit.
- On its side, its length is the greater of its height and diameter, and its width is the lesser. So
  a tall tank goes end first, and a squat one goes through like a wheel. It turns a corner only if
  its length is less than the wider passage, plus 1.8 times the narrower rounded down, minus twice
  its width.
- A tank that travels on its side comes off its skates to be stood up. Its diagonal plus the hoist's
  room then has to clear the ceiling. The hoist doesn't count for a tank that travels upright.
- Adding a corner, or raising the skates or the hoist's room, never lets in a tank that was stopped.
- If a tank doesn't go in, the winery is told what stops it first, both upright and on its side.

### Sending an offer back
- An open offer is sent back for any of these, and nobody can accept it meanwhile:
  - A measurement of the tank or the cellar has changed since the winery last offered or approved,
    even if the winery changed it, or it was changed back. Capacity is a measurement, as are the
    skates, the hoist's room and a corner's figures.
  - The tank's name or description has changed since then, even if it was changed back.
  - The asking price is lower than it was then, and is below the winery's own last offer. Raising
    the asking price can end this one by itself.
- One approval settles everything that an offer was sent back for.

### Counters
- A counter can't be below the winery's offer, and the winery's next offer can't be above a counter
  that stands on its open offer.
- Changing a tank's capacity, height or diameter makes every counter on its open offers lapse, even
  if it's changed back. The winery's own last offer then stands, and the tank is never sold at the
  lapsed counter. Lapsing isn't a move, and no other change causes it. So a counter outlasts a rise
  in the asking price, with no warning.

### Sales and the board
- A tank is only sold at the price that stands, which one side named and the other accepted. That's
  the counter if there is one.
- A tank is never sold above its asking price unless the winery last offered, approved or accepted at
  an asking price that low or lower.
- Each tank is sold once, and a sale is never changed or undone. So a sold tank can't be put back.
- Selling a tank, or taking it off the board, ends its open offers. Putting it back opens none, and
  nobody can accept, counter or approve one that has ended.
- Saving a listing, or putting a tank back, changes no other tank and no offer on another tank.

### Moves
- Each move adds one line to its offer's history, with the time, the side that made it and the price
  that then stood. Nothing else adds a line, and no line ever changes.
- No move silently drops a price or a note that was typed for it. A note goes with whichever move is
  made, in that move's line of the history.
- Each winery's account gets 200 offers and approvals in all a day, by the day in UTC. Accepting and
  withdrawing aren't limited, and nor is the builder.

### A winery's emails
- A winery is never sent older news of a tank after newer news of it, even across a restart.
- While the relay is well, every email goes. One that fails there may be left out once newer news of
  that tank is waiting for that winery. The newest is tried until the relay takes it or the account
  is disabled, even if the relay rejects the address.
- One winery's stuck mail doesn't hold up another's.
- A new size, name or description always emails the wineries with open offers on the tank. A cut in
  the asking price only emails one whose offer it sends back, and wasn't sent back already. Either
  way, one save brings a winery one email.

## Other rules

### Measurements
- Figures are in whole millimeters, liters and euros. A length is from 300 to 30,000 mm, and a tank
  can't be listed as holding more than a cylinder of its height and diameter would.
- A way in has from 1 to 12 doorways and up to 8 right-angle corners, in any order. A corner's
  headroom is left empty outdoors. Two places with the same id are refused, though the page never
  sends those.
- Skates are from 0 to 1,000 mm high, and a hoist needs from 0 to 3,000 mm. Empty means 0.
- Adding or removing a doorway or a corner changes the measurements, and so does a reordering that
  changes the figures met along the way. Renaming one doesn't, and nor does a save that replaces one
  with another of the same figures.
- Measurements that were typed and not saved stay on that device for that account, even through a
  sign-out, and come back with a notice until they're saved or discarded.

### The room that's shown
- A corner's room is the least of what's left across, overhead and, on its side, in length. A corner
  that stops a tank gives each shortfall, but leaves out length if it's too narrow.
- On its side, a tank has one room under the ceiling on its skates, and another as it's stood up. The
  lesser is shown and drawn, and only the second reads "too low to stand it up".
- A diagonal is compared exactly. The room above it is shown rounded down, and the diagonal and any
  shortfall rounded up. Some room, but less than a millimeter, reads "under 1 mm to spare".

### Offers
- A winery has one offer on each tank. It can change or withdraw it, and offer again after a
  withdrawal or a decline, or once the tank is put back. Its history then carries on. Offers don't
  expire, and don't reserve the tank.
- While an offer is sent back, the builder can still counter or decline. The winery approves by
  saying so or by naming a new price. Saying so returns the offer to whoever's turn it was, or to the
  builder if its counter has lapsed.
- Both sides' screens give just the reasons that an offer was sent back for, with the old and the new
  figure or asking price. They say that a counter has lapsed, and why, until the next move or the
  offer's end.
- Any difference in a name or description counts, even in spaces or capitals. The earlier wording
  isn't kept, so the screens, the email and the history only say that one of the two changed.
- An offer that has ended keeps the price that stood then, and a sale keeps the measurements that it
  was made on. Staff see a winery's present measurements while its offer is open, and afterward only
  those that it last approved.
- A history says "You" to all of the staff, whichever of them moved.
- A tank isn't sold to a disabled account.

### Putting a tank back
- A tank that was taken off can be put back any number of times. It keeps its listing, its link and
  its place in the board's order. A sold tank's page tells staff why it can't be.
- An offer that ended when its tank was taken off reads "Tank taken off", on the tank's page and in
  the lists of offers, until its winery offers again. No later edit, taking off or sale changes it,
  or emails the winery. While the tank is back, its card on that winery's board reads "For sale
  again".
- A screen from before a tank was last put back is out of date, even if the tank looks the same. It
  can't take the tank off, put it back or make a move.

### The page's questions and warnings
- The page asks before an offer is accepted, withdrawn or declined, and before a tank is taken off
  or put back. It also asks, and gives both prices, before it sends a price that's above the asking
  price, and before a winery approves or accepts one.
- If the price field holds anything but the price that stands, the page asks before any move that
  names no price. The question gives what was typed, says that it won't be sent, and gives the price
  that stands.
- A move never has more than one question. Canceling sends nothing and keeps the typing, and going on
  empties both fields.
- It doesn't ask before someone is demoted or disabled, an invitation is deleted, or someone new is
  invited, even as staff or admin.
- As the builder types a lower asking price, the form says how many offers it would send back, leaving
  out those already sent back. If the size, the name or the description has changed, it counts all of
  the tank's open offers, since each has that to approve.

### Roles
- A button that demotes is refused if the person's role has meanwhile dropped so far that it would
  raise it.
- A winery that's made staff stays on the winery's side of the offers that it had made. It can't
  offer again on one that has ended, or change its cellar, and an offer that was on its way at the
  time is refused.

### Emails
- A winery is also emailed when the builder counters, declines or accepts, and when a tank that it
  has an open offer on leaves the board. When a tank is put back, just the wineries whose offers
  ended the last time that it left are emailed, even one that has since been made staff.
- Staff are emailed when an offer comes to them for an answer, and when a counter is accepted. Nobody
  is emailed when a higher asking price returns an offer, or when a winery saves its own cellar.
- No email gives a price. One that's waiting for one of the staff is dropped if they've since been
  disabled or made a winery.
- Newer news has a winery's waiting email tried again at once, ahead of it. Emails to staff have no
  order, and are given up after three days. A crash can have an email sent twice in a row.

### Names and layout
- In a sentence or an email, a name has a space in place of any line break, control character or
  change of direction. Nothing else is taken out, so a winery's name can put a web address into the
  staff's emails.
- Two wineries can have the same name, so an offer's screen gives the address.
- On a phone, an open offer is below the verdict and above the drawings, and any other is below them
  both. The page scrolls to an offer as it opens or ends.
- A tank's name that's one word of 80 letters doesn't wrap on a phone, so its page scrolls sideways.

### What older builds saved
README.md gives the rules for older counters and wording, under "Where the proofs stop".
- A cellar or an approval from before corners, skates and hoists has none, and no offer is sent back
  for that. Unsaved typing from then is listed to copy, and isn't put back in its fields.
- An offer that was saved without an asking price has no earlier one to show. It's sent back while
  it's above the asking price, until the winery next offers or approves.
- Anyone who was made staff with open offers, before that was refused, can still finish them, and can
  be moved between staff and admin.
- A winery's email that was left waiting before there were outboxes is dropped if it's no longer
  true, or if newer news has gone ahead of it.

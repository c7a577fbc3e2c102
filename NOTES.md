# Notes

## Open questions
Each has the answer that the app gives today.

- **Should inviting someone new as staff or admin ask first?** It doesn't. They have no role to
  raise, and the admin has just typed their address and picked the role.

## Rules that must always hold

### Who may see and do what
- A visitor can join as a winery or sign in, and sees nothing else.
- A winery sees the board, its own cellar and its own offers. It never learns of another winery's
  cellar or offers, or who bought a tank, or for how much.
- Only a winery can change its cellar, put its name to a price, or approve measurements.
- Only the builder's staff can list a tank, change it, take it off the board or put it back. They see
  every offer, with the measurements behind it, and accept, counter or decline it. They don't make
  offers.
- An admin is one of the staff who also gives out roles.
- The page asks before it raises anyone's role. The question gives their name and address, and says
  that they'll see every winery's offers and, for an admin, that they can disable you. Canceling
  changes nothing. Demoting and disabling don't ask.
- A winery can't be made staff or admin while it has an open offer. One that's sent back counts, and
  one that ended when its tank left the board doesn't.

### Whether a tank goes in
- A tank is offered on, approved or sold only if, on its skates and in one pose, it clears every
  doorway and corner, and can then stand under the ceiling.
- In either pose, a tank has to be narrower and lower than every doorway, narrower than both widths
  of every corner, and lower than any corner's headroom and than the ceiling. Skates add to its
  height at all of these.
- On its side, a tank's length is the greater of its height and diameter, and its width is the lesser.
  It turns a corner only if its length is less than the wider passage, plus 1.8 times the narrower
  rounded down, minus twice its width.
- A tank that travels on its side comes off its skates to be stood up. Its diagonal plus the hoist's
  room then has to clear the ceiling. The hoist doesn't count for a tank that travels upright.
- Adding a corner, or raising the skates or the hoist's room, never lets in a tank that was stopped.
- With no corners, skates or hoist, only the doorways and the ceiling decide a verdict or a figure.
- An exact fit isn't a fit. A tank has to be smaller than the opening.
- A tank travels upright all the way, or on its side all the way, since nobody has measured the room
  to tip it over between two doorways.
- On its side, a tank points whichever way is narrower. A tall tank goes end first, and one that's
  wider than it's tall goes through like a wheel.
- If a tank doesn't pass, the winery is told what stops it first, both upright and on its side.

### Offers
- A winery can only offer on a tank that passes.
- Changing any measurement, of the tank or of the cellar, sends an open offer back to the winery.
  Nobody can accept it until the winery approves, which it can only do if the tank still passes.
  Capacity is a measurement, as are the skates, the hoist's room and a corner's figures, and a
  winery's own change counts too.
- A new name or description sends the tank's open offers back as a new size does, even if it's
  changed back. One approval settles everything that an offer was sent back for.
- A tank is never sold if its name or description has changed since its buyer last offered or
  approved.
- A counter can't be below the winery's offer, and the winery's next offer can't be above a counter
  that stands.
- Changing a tank's capacity, height or diameter makes every counter on its open offers lapse, even
  if it's changed back. The winery's own last offer then stands. No other change makes one lapse, and
  lapsing isn't a move.
- A tank is never sold at a counter that was named before its measurements last changed.
- An open offer is sent back while the asking price is both below the winery's own last offer and
  lower than when the winery last offered or approved. Nobody can accept it meanwhile. Raising the
  asking price can end that by itself.
- A cut in the asking price doesn't email a winery whose offer is already sent back. A new size,
  name or description always does.
- A tank is never sold above its asking price unless the winery last offered, approved or accepted at
  an asking price that low or lower.
- A tank is only sold at a price that one side named and the other accepted.
- Saving one listing changes no other tank, and no offer on another tank.
- Putting a tank back opens no offer. Nobody can accept, counter or approve one that ended when it
  left.
- Putting a tank back changes no other tank, and no offer on another tank.
- Each tank is sold once, and a sale is never changed or undone. So a sold tank can't be put back.
- Each move adds one line to its offer's history, with the time, the side that made it and the price
  that then stood. Nothing else adds a line, and no line ever changes.
- No move on an offer silently drops a price or a note that was typed for it. A note goes with
  whichever move is made, in that move's line of the history.
- Each winery's account gets 200 offers and approvals in all a day, by the day in UTC. Accepting and
  withdrawing aren't limited, and nor is the builder.

### Emails
- A winery is never sent older news of a tank after newer news of it, even across a restart.
- While the relay is well, every email goes. One that fails there may be left out once newer news of
  that tank is waiting for that winery, but the newest never is.
- One winery's stuck mail doesn't hold up another's.

## Other rules
- Figures are in whole millimeters, liters and euros.
- Only doorways, right-angle corners and the ceiling are checked. Stairs and floor space aren't.
- A length is from 300 to 30,000 mm. A way in has from 1 to 12 doorways and up to 8 corners, in any
  order. A corner's headroom is left empty outdoors.
- Skates are from 0 to 1,000 mm high, and a hoist needs from 0 to 3,000 mm. Empty means 0.
- Cellars and approvals that were saved before corners, skates and hoists have none, and no offer is
  sent back for that.
- A cellar in which two doorways or corners have the same id is refused. The page never sends one.
- Measurements that were typed and not saved stay on that device for that account, even through a
  sign-out, and come back with a notice until they're saved or discarded. Any that were typed before
  the form had corners are listed to copy, and aren't put back in their fields.
- A tank can't be listed as holding more than a cylinder of its height and diameter would.
- A tank that passes with under 50 mm to spare is marked as tight. A diagonal is compared exactly.
- A corner's room is the least of what's left across, overhead and, on its side, in length. A corner
  that stops a tank gives each shortfall, but leaves out length if it's too narrow.
- On its side, a tank has one room under the ceiling on its skates, and another as it's stood up. The
  lesser is shown and drawn, and only the second reads "too low to stand it up".
- The room above a diagonal is shown rounded down, and the diagonal and any shortfall rounded up.
  Some room, but less than a millimeter, reads "under 1 mm to spare".
- Adding or removing a doorway or a corner changes the measurements, and so does a reordering that
  changes the figures met along the way. A new name, description or asking price doesn't.
- If one save removes a doorway or a corner and adds another with the same figures in its place, that
  counts as renaming it, and sends no offer back.
- A measurement that's changed and then changed back still needs approval.
- Approving returns an offer to whoever's turn it was, or to the builder if its counter has lapsed. A
  winery can also approve by naming a new price. Until then the builder can still counter or decline.
- Both sides' screens say that a counter has lapsed, and why, until the next move or the offer's end.
  An offer that has ended keeps the price that stood then.
- A counter that was saved before counters could lapse counts as made on the measurements that the
  winery last approved. If its tank leaves the board before another move, the ended offer shows that
  counter, lapsed or not, even once the tank is put back.
- If the asking price sends an offer back, both sides' screens give the old and the new one, and only
  speak of measurements if those changed too.
- If a name or description sends an offer back, the screens, the email and the approval's line in the
  history say that one of the two changed, and only speak of measurements if those changed too. Any
  difference counts, even in spaces or capitals. The earlier wording isn't kept.
- An offer that was saved before that rule counts as made on the wording that its tank had at the
  upgrade.
- An offer that was saved without an asking price has no earlier one to show. It's sent back while
  it's above the asking price, until the winery next offers or approves.
- A winery has one offer on each tank. It can change or withdraw it, and offer again after a
  withdrawal or a decline, or once the tank is put back. Its history then carries on. Offers don't
  expire, and don't reserve the tank.
- Once the builder has countered, only the counter can be accepted. Once the offer has ended, it no
  longer limits what the winery offers.
- In a sentence or an email, a name has a space in place of any line break, control character or
  change of direction. Two wineries can have the same name, so an offer's screen gives the address.
- The page asks before it sends a price that's above the asking price, and before a winery approves
  or accepts one. It gives both prices. It also asks before an offer is withdrawn or declined.
- If the price field holds anything but the price that stands, the page asks before an approval, an
  acceptance, a decline or a withdrawal. The question gives what was typed, says that it won't be
  sent, and gives the price that stands. A move never has more than one question. Canceling sends
  nothing and keeps the typing, and going on empties both fields.
- As the builder types a lower asking price, the form says how many offers it would send back, leaving
  out those already sent back. If the size, the name or the description has changed, it counts all of
  the tank's open offers, since each has that to approve.
- On a phone, an open offer is below the verdict and above the drawings, and any other is below them
  both. The page scrolls to an offer as it opens or ends.
- Selling a tank, or taking it off the board, ends its other offers.
- A tank that was taken off can be put back, any number of times, and the page asks first. It keeps
  its listing, its link and its place in the board's order. A sold tank's page tells staff why it
  can't be.
- An offer that ended when its tank was taken off reads "Tank taken off", at the price that it showed,
  until its winery offers again. No later edit, taking off or sale changes that, or emails the winery.
  That's on the tank's page and in the lists of offers. While the tank is back, its card on that
  winery's board reads "For sale again".
- A screen from before a tank was last put back is out of date, even if the tank looks the same. It
  can't take the tank off, put it back or make a move.
- A sale keeps the measurements that it was made on. Payment and delivery happen outside the app.
- Staff see a winery's present measurements while it has an open offer. Afterward they see only
  those that it last approved.
- A tank isn't sold to a disabled account. A winery that's made staff stays on the winery's side of
  the offers that it had made. It can't offer again on one that has ended, or change its cellar, and
  an offer that was on its way at the time is refused.
- Inviting someone again with a higher role is raising it, so the page asks. A button that demotes
  is refused if the person's role has meanwhile dropped so far that it would raise it.
- Anyone who was made staff with open offers, before that was refused, can still finish them, and can
  be moved between staff and admin.
- A winery is emailed when the builder counters, declines or accepts, and when a tank that it has an
  open offer on leaves the board. Staff are emailed when an offer comes to them for an answer, and
  when a counter is accepted.
- When a tank is put back, each winery whose offer ended the last time that it left gets one email,
  without a price, even if it has since been made staff. Nobody else does.
- Saving a listing that sends an offer back brings its winery one email, without prices. Nobody is
  emailed when a higher asking price returns it, or when a winery saves its own cellar.
- A winery's newest email about a tank is tried until the relay takes it or the account is disabled,
  even if the relay rejects the address. Newer news has a waiting email tried again at once, ahead of
  it. A crash can have an email sent twice in a row.
- A winery's email that an older build left waiting is dropped if it's no longer true, or if newer news
  has gone ahead of it.
- Emails to staff have no order, and are given up after three days.
- An email to staff gives the winery's name, on one line, even if it has a web address in it.

// What an email can say has happened. None gives a price, since mail gets forwarded.
import json { Json }
import server/store

pub table News         | subject: Str {
  offered              | "An offer needs your answer"
  countered            | "The builder has countered your offer"
  resized              | "A measurement has changed, so your offer needs your approval"
  undercut             | "The asking price has dropped, so your offer needs your approval"
  declined             | "The builder has declined your offer"
  bought               | "The tank is yours"
  sold                 | "A winery has accepted your counter"
  gone                 | "A tank that you offered on is no longer for sale"
  back                 | "A tank that you offered on is for sale again"
  reworded             | "The name or description has changed, so your offer needs your approval"
  resized_and_reworded | "A measurement and the name or description have changed, so your offer needs your approval"
}

pub News is Json, store.Row { resized as "sent_back" }

// How offers and their histories are found, other than by their keys.
import time
import server/private_rows { Private }
import server/store
import ./rows { Offer, Step }

// The key is the tank and the winery, so a winery has only one offer on each tank.
pub data OfferIndexes {
  winery: store.Index<Text>,
  open_in_round: store.Index<(Text, Int)>,  // by tank and round
}

pub OfferIndexes is store.Indexes<(Text, Text), Private<Offer>> {
  fn add_keys(edit self, key: (Text, Text), row: Private<Offer>) {
    (tank_id, winery_id) = key
    @winery.add(winery_id)
    offer = row.read_for_index(@open_in_round)
    if offer.status is :open { @open_in_round.add((tank_id, offer.round)) }
  }
}

// A winery's offers and approvals, by the winery and the day in UTC. Each of its other moves needs
// one of these first.
pub data StepIndexes { daily: store.Index<(Text, time.Date)> }

pub StepIndexes is store.Indexes<(Text, Text, Int), Private<Step>> {
  fn add_keys(edit self, key: (Text, Text, Int), row: Private<Step>) {
    (_, winery_id, _) = key
    step = row.read_for_index(@daily)
    if step.move is :offer | :approve { @daily.add((winery_id, time.date(step.at))) }
  }
}

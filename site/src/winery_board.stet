// The tanks that are for sale, each checked against one winery's cellar.
import ../../share/cellar { Cellar }
import ../../share/fit
import ../../src/offers { Summary }
import ../../src/tanks { Tank }
import ./offer_panel { StandingBadge }
import ./tank_drawing { Portrait }
import ./verdict { MeasurePrompt, VerdictNote }
import ./words { euros, liters, mm }

pub table Order | label: Str {
  newest        | "Newest first"
  cheapest      | "Cheapest first"
  largest       | "Largest first"
  smallest      | "Smallest first"
}

// The server sends the newest first, and sorting keeps ties as they were.
fn rank(tank: Tank, order: Order) -> Int {
  match order {
    :newest => 0
    :cheapest => tank.listing.price
    :largest => -tank.listing.size.capacity
    :smallest => tank.listing.size.capacity
  }
}

fn passes(tank: Tank, cellar: Cellar?) -> Bool {
  cellar is some(measured) and fit.goes_in(tank.listing.size, measured)
}

pub view WineryBoard(board: List<Tank>, cellar: Cellar?, bids: List<Summary>, edit order: Order) {
  live sorted = board.sorted_by(tank => rank(tank, @order))
  live passing = @sorted.filter(tank => passes(tank, cellar))
  live others = @sorted.filter(tank => not passes(tank, cellar))

  <header>
    <hgroup>
      <h1>"Traded-in tanks"</h1>
      if cellar is not none and not board.is_empty() {
        <p>
          "{@passing.size} of {board.size.with_noun("tank", "tanks")} will go into your cellar."
        </p>
      }
    </hgroup>
    <select class="order" aria-label="Order" value={edit @order}>
      for choice in Order.all { <option value={choice.name}>{choice.label}</option> }
    </select>
  </header>
  if cellar is none { <MeasurePrompt/> }
  if board.is_empty() {
    <p class="empty">
      "There are no tanks for sale just now. Trade-ins appear here as they arrive."
    </p>
  }
  if not @passing.is_empty() { <Cards shown={@passing} cellar={cellar} bids={bids}/> }
  if not @others.is_empty() {
    if cellar is not none { <h2>"These won't go in"</h2> }
    <Cards shown={@others} cellar={cellar} bids={bids}/>
  }
}

view Cards(shown: List<Tank>, cellar: Cellar?, bids: List<Summary>) {
  <ul class="tank-cards">
    for tank in shown {
      <Card tank={tank} cellar={cellar} bid={bids.first_where(it => it.tank_id == tank.id)}/>
    }
  </ul>
}

view Card(tank: Tank, cellar: Cellar?, bid: Summary?) {
  size = tank.listing.size

  <li class="card tank-card">
    <Portrait size={size}/>
    // Every tank here is for sale, so if it was taken off, it's back.
    if bid?.standing == :taken_off {
      <span class="badge">"For sale again"</span>
    } else if bid is some(own) {
      <StandingBadge side={own.side} standing={own.standing}/>
    }
    <div class="facts">
      <h3><a href="/tanks/{tank.id}">{tank.listing.name}</a></h3>
      <p class="headline">
        <span>{liters(size.capacity)}</span><span>{euros(tank.listing.price)}</span>
      </p>
      <p class="muted">"{mm(size.height)} high, {mm(size.diameter)} across"</p>
    </div>
    if cellar is some(measured) { <VerdictNote size={size} cellar={measured}/> }
  </li>
}

// A winery's own offers, or for the builder's staff, everyone's.
import fields
import extra/data_table { DataTable }
import widgets/relative_time { RelativeTime }
import ../../share/bargaining { Side, Standing }
import ../../src/account
import ../../src/offers { Summary }
import ./layout { Shell }
import ./offer_panel { StandingBadge }
import ./offer_words { standing_label }
import ./words { euros }

view OffersScreen() at "/offers" in Shell {
  live is_staff = await Server.account.is_staff()
  live all = await Server.offers.list()
  live sales = @all.filter(offer => offer.standing is :accepted)

  <title>"Offers"</title>
  <h1>
    if @is_staff { "Offers" } else { "My offers" }
  </h1>
  if @all.is_empty() {
    <p class="empty">
      if @is_staff {
        "No winery has made an offer yet."
      } else {
        "You haven't made an offer yet. Pick a tank that will go in."
      }
    </p>
  } else {
    <dl class="stats">
      <div>
        <dt>"Waiting for you"</dt><dd>{@all.count(it => it.standing.turn() == it.side)}</dd>
      </div>
      <div><dt>"Open offers"</dt><dd>{@all.count(it => it.standing.is_open())}</dd></div>
      <div>
        <dt>
          if @is_staff { "Tanks sold" } else { "Tanks bought" }
        </dt>
        <dd>{@sales.size}</dd>
      </div>
      <div><dt>"Agreed in all"</dt><dd>{euros(@sales.sum(it => it.price))}</dd></div>
    </dl>
    <OfferTable listed={@all} for_staff={@is_staff}/>
  }
}

data OfferRow {
  tank_id: Text,
  winery_id: Text,
  tank: Text,
  winery: Text,
  asking: Int,
  price: Int,
  side: Side,
  standing: Standing,
  status: Text,
  moved_at: Moment,
}

OfferRow is fields.Fields

// The status is in words, so that it can be searched, sorted and filtered by what's shown.
fn OfferRow.new(offer: Summary) -> OfferRow {
  Summary { tank_id, winery_id, tank, winery, asking, price, side, standing, moved_at, .. } = offer
  status = standing_label(side, standing)
  OfferRow { tank_id, winery_id, tank, winery, asking, price, side, standing, status, moved_at }
}

pub view OfferTable(listed: List<Summary>, for_staff: Bool, shows_tank: Bool = true) {
  live columns = [
    data_table.column("tank", "Tank", cell_class: "wrap"),
    data_table.column("winery", "Winery", cell_class: "wrap"),
    data_table.column("asking", "Asking price"),
    data_table.column("price", "Latest price"),
    data_table.column("status", "Status", filter: true, cell_class: "card-top"),
    data_table.column("moved_at", "Last move"),
  ].filter(column => match column.field {
    "tank" | "asking" => shows_tank
    "winery" => for_staff
    else => true
  })

  live rows = listed.map(offer => OfferRow(offer))
  live table = data_table.table(@rows, row => "{row.tank_id}/{row.winery_id}", @columns)

  <DataTable table={@table} label="Offers">
    view cell(row, field) {
      match field {
        "tank" => <OfferLink row={row} text={row.tank} for_staff={for_staff}/>
        "winery" => if shows_tank {
          "{row.winery}"
        } else {
          <OfferLink row={row} text={row.winery} for_staff={for_staff}/>
        }
        "asking" => "{euros(row.asking)}"
        "price" => "{euros(row.price)}"
        "status" => <StandingBadge side={row.side} standing={row.standing}/>
        else => <RelativeTime at={row.moved_at} is_past={true}/>
      }
    }
  </DataTable>
}

// A tank's page shows a winery its offer, but shows staff a list, even if one in it is their own.
view OfferLink(row: OfferRow, text: Str, for_staff: Bool) {
  if for_staff {
    <a class="row-link" href="/offers/{row.tank_id}/{row.winery_id}">{text}</a>
  } else {
    <a class="row-link" href="/tanks/{row.tank_id}">{text}</a>
  }
}

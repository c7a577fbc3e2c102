// The builder's table of every tank that they've listed.
import fields
import icons { Icon }
import extra/data_table { DataTable, FilterOption }
import ../../src/offers { Summary }
import ../../src/tanks { Availability, Tank }
import ./words { availability_label, euros, liters, mm }

data StockRow {
  id: Text,
  name: Text,
  capacity: Int,
  height: Int,
  diameter: Int,
  price: Int,
  open_offers: Int,
  sold_for: Int?,
  availability: Availability,
}

StockRow is fields.Fields

fn StockRow.new(tank: Tank, bids: [Summary]) -> StockRow {
  on_tank = bids.filter(bid => bid.tank_id == tank.id)
  size = tank.listing.size
  StockRow {
    id: tank.id,
    name: tank.listing.name,
    capacity: size.capacity,
    height: size.height,
    diameter: size.diameter,
    price: tank.listing.price,
    open_offers: on_tank.count(bid => bid.standing.is_open()),
    sold_for: on_tank.first_where(bid => bid.standing is :accepted)?.price,
    availability: tank.availability,
  }
}

pub view Stock(stock: List<Tank>, bids: List<Summary>) {
  live statuses =
    Availability.all.map(it => FilterOption { value: it.name, label: availability_label(it) })
  live columns = [
    data_table.column("name", "Tank", cell_class: "wrap"),
    data_table.column("capacity", "Capacity"),
    data_table.column("height", "Height"),
    data_table.column("diameter", "Diameter"),
    data_table.column("price", "Asking price"),
    data_table.column("open_offers", "Open offers"),
    data_table.column("sold_for", "Sold for"),
    data_table.column("availability", "Status", options: @statuses, cell_class: "card-top"),
  ]
  live rows = stock.map(tank => StockRow(tank, bids))
  live table = data_table.table(@rows, row => row.id, @columns)

  <header>
    <hgroup>
      <h1>"Traded-in tanks"</h1>
      <p>
        "Each winery sees the ones for sale, checked against its own doorways, corners and ceiling."
      </p>
    </hgroup>
    <a class="button primary" href="/new-tank"><Icon name={icons.plus}/>"List a tank"</a>
  </header>
  <DataTable table={@table} label="Tanks" empty="No tanks yet. List the first one.">
    view cell(row, field) {
      match field {
        "name" => <a class="row-link" href="/tanks/{row.id}">{row.name}</a>
        "capacity" => "{liters(row.capacity)}"
        "height" => "{mm(row.height)}"
        "diameter" => "{mm(row.diameter)}"
        "price" => "{euros(row.price)}"
        "open_offers" => "{row.open_offers}"
        "sold_for" => "{row.sold_for.map(price => euros(price)) else ""}"
        else => <span class="badge" class.success={row.availability is :for_sale}>
          {availability_label(row.availability)}
        </span>
      }
    }
  </DataTable>
}

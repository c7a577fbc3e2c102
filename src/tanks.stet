// The board of tanks, which the builder's staff keep.
import server/backend { Staff, Tx, User }
import ../share/listing { Listing }
import ./access
import ./state { State }

pub data Tank { key id: Text, listing: Listing }

export query list(user: User, db: State) -> List<Tank> {
  access.tanks(db, user).map(((id, saved)) => Tank { id, listing: saved.listing })
}

export mutation add(_: Staff, edit db: State, edit tx: Tx, listing: Listing) -> Text {
  id = tx.new_id()
  db.tanks.insert(id, state.Tank { listing })
  id
}

// A winery's own measurements.
import calls { Edit }
import server/backend { User }
import server/private_rows { Private }
import ../share/cellar { Cellar }
import ./access
import ./rows { SavedCellar }
import ./state { State }

// This is none until they've entered it.
export query mine(user: User, db: State) -> Cellar? { access.cellar(db, user, user.id)?.cellar }

export mutation save(user: User, edit db: State, change: Edit<Cellar?>) -> Cellar? {
  access.check_is_winery(user)
  saved = access.cellar(db, user, user.id)
  cellar = change.over(saved?.cellar) else fail calls.invalid("Enter your cellar's measurements.")
  if not cellar.has_distinct_ids() {
    fail calls.invalid("Each doorway and corner needs an id of its own.")
  }

  revision = match saved {
    some(earlier) if cellar.measures_same_as(earlier.cellar) => earlier.revision
    some(earlier) => earlier.revision + 1
    none => 1
  }

  db.cellars.put(user.id, Private(user.id, SavedCellar { cellar, revision }))
  cellar
}

// Who may see and do what. Queries and mutations get their rows from these functions, and don't
// test the user themselves.
import calls
import server/backend { User }
import ./roles { Role }
import ./state { State, Tank }

fn is_staff(user: User) -> Bool { user.role >= Role.staff.rank() }

// ## Tanks

// The newest comes first. A winery's board has just the tanks that are for sale.
pub fn tanks(db: State, user: User) -> List<(Text, Tank)> {
  db.tanks.all().reversed().to_list().filter(((_, row)) => row.status is :listed or is_staff(user))
}

// Anyone who is signed in may open a tank, so that an old link says what became of it.
pub fn tank(db: State, id: Str) -> Tank {
  db.tanks.get(id) else fail calls.not_found("There's no such tank.")
}

// Who may see and do what. Queries and mutations get their rows from these functions, and don't
// test the user themselves.
import server/backend { User }
import ./state { State, Tank }

// Everyone who is signed in sees the board. The newest tank comes first.
pub fn tanks(db: State, _user: User) -> List<(Text, Tank)> { db.tanks.all().reversed().to_list() }

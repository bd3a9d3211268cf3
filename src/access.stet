// Who may see and do what. Queries and mutations get their rows from these functions, and don't
// test the user themselves.
import calls
import server/backend { User }
import ./curve { Curve, HistoryEntry }
import ./state { State }

// Everyone who is signed in may read every curve. They come with their ids, oldest first.
pub fn curves(db: State, _user: User) -> List<(Text, Curve)> { db.curves.all().to_list() }

pub fn curve(db: State, _user: User, id: Str) -> Curve {
  db.curves.get(id) else fail calls.not_found("There's no such curve in the catalog.")
}

// Everyone who is signed in may read a curve's history too. The newest entry is first.
pub fn history(db: State, _user: User, curve_id: Str) -> List<HistoryEntry> {
  db.history.all().under(curve_id).reversed().values()
}

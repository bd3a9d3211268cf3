// Who may see and do what. Queries and mutations get their rows from these functions, and don't
// test the user themselves.
import server/backend { User }
import ./curve { Curve }
import ./state { State }

// Everyone who is signed in may read every curve. They come with their ids, oldest first.
pub fn curves(db: State, _user: User) -> List<(Text, Curve)> { db.curves.all().to_list() }

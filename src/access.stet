// Who may see and do what. Queries and mutations get their quilts from these functions, and don't
// test the user themselves.
import calls
import server/backend { User }
import ./state { Quilt, State }

// Every member may see every quilt, so having a `User` is enough. The newest come first.
pub fn open_quilts(db: State, _user: User) -> List<(Text, Quilt)> {
  db.quilts.all().reversed().to_list()
}

pub fn quilt(db: State, _user: User, id: Str) -> Quilt {
  db.quilts.get(id) else fail calls.not_found("There's no such quilt.")
}

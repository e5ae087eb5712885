// The quilts, as every member sees them.
import server/backend { User }
import ../share/plans { Plan, Title }
import ./access
import ./account
import ./state { State }

pub data Summary { key id: Text, title: Title, plan: Plan, curator: Text, started_at: Moment }

export query in_progress(user: User, db: State) -> List<Summary> {
  access.open_quilts(db, user).map(((id, quilt)) => summarize(db, id, quilt))
}

fn summarize(db: State, id: Str, quilt: state.Quilt) -> Summary {
  Summary {
    id,
    title: quilt.title,
    plan: quilt.plan,
    curator: account.name_of(db, quilt.curator_id),
    started_at: quilt.started_at,
  }
}

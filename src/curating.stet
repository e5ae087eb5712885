// What curators do to quilts.
import calls
import tzdata
import server/backend { Staff, Tx }
import ../share/plans { Plan, Title }
import ./state { Quilt, State }

// Returns the new quilt's id.
export mutation start(
  _curator: Staff,
  edit db: State,
  edit tx: Tx,
  title: Title,
  plan: Plan,
) -> Text {
  if tzdata.load(plan.time_zone) is none {
    fail calls.invalid("Choose a time zone from the list.", field: "time_zone")
  }

  id = tx.new_id()
  db.quilts.insert(id, Quilt { title, plan, curator_id: tx.user_id, started_at: tx.now })
  id
}

// This leaves out names such as EST, which ignore daylight saving time.
export query time_zones(_curator: Staff, _db: State) -> List<Text> {
  tzdata.names().filter(name => name == "UTC" or (name.has('/') and not name.starts_with("Etc/")))
}

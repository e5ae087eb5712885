// These tests break each rule on purpose. The mutations never do, so nothing else would notice if a
// rule were weakened or removed.
import ../share/plans { Plan }
import ./state { Quilt }

fn quilt_of(curator_id: Str) -> Quilt {
  plan = Plan { rows: 4, columns: 5, palette: [:linen, :indigo], allowance: 2, time_zone: "UTC" }
  Quilt { title: "Spring", plan, curator_id, started_at: Moment.epoch() }
}

// Cora has started one quilt.
fn started() -> State {
  var db = State {}
  db.quilts.insert("spring", quilt_of("cora"))
  db
}

// Returns the first rule that this edit breaks, or none if it's allowed.
fn broken(before: State, user_id: Str, role: Role, make_edit: fn(edit State)) -> Text? {
  var after = copy before, tx = saved_state.fake_tx(user_id, Moment.epoch(), role.rank())
  make_edit(edit after)
  saved_state.run_rules(before, after, edit tx)
  tx.broken_rule.map(rule => "{rule.text()}")
}

test "only a curator can set someone else's name" {
  expect broken(started(), "ann", :member, db => db.names.put("ann", "Ann")) is none
  expect broken(started(), "cora", :curator, db => db.names.put("ann", "Ann")) is none
  expect broken(started(), "bo", :member, db => db.names.put("ann", "Ann"))
    == "only a curator can set someone else's name"
}

test "only a curator starts a quilt, and in their own name" {
  rule = "only a curator starts a quilt"
  expect broken(started(), "di", :curator, db => db.quilts.put("new", quilt_of("di"))) is none
  expect broken(started(), "di", :member, db => db.quilts.put("new", quilt_of("di"))) == rule
  expect broken(started(), "di", :admin, db => db.quilts.put("new", quilt_of("cora"))) == rule
}

test "a quilt's terms never change" {
  var generous = quilt_of("cora")
  generous.plan.allowance = 3
  expect broken(started(), "cora", :admin, db => db.quilts.put("spring", generous))
    == "a quilt's terms never change"
}

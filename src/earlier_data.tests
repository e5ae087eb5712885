// An earlier release let anyone join, under any name. What it saved has to go on working.
import time
import server/members
import server/rules
import server/saved_state
import server/scenarios { main_host, start }
import server/store
import ../share/drawings { diamond }
import ../share/grids { at, Block, grid_from, Space }
import ../share/patterns { pattern_in }
import ../share/standings { standings }
import ./account
import ./helpers/accounts { names_listed, refusal, rename, renaming, signed_in, taken }
import ./helpers/quilting { pin_one, sew_one, small_plan, start_quilt }
import ./main { play_with }
import ./names { UserName }
import ./quilts
import ./state { Binding, Patch, Quilt, Score, store_options }

with scenarios

// Its tables, with no sketches, no indexes and no rules.
type EarlierState {
  names: store.Table<Text, UserName> = store.Table(),
  quilts: store.Table<Text, Quilt> = store.Table(),
  patches: store.Table<(Text, Space), Patch> = store.Table(),
  scores: store.Table<(Text, Block), Score> = store.Table(),
}

EarlierState is store.Tables

EarlierState is saved_state.Stored {
  keeps_members = true
  keeps_jobs = true

  fn rules(_before: EarlierState, _after: EarlierState, edit _tx: saved_state.Tx) {}
}

// Gives these people accounts that nobody invited, and then starts the server on that data.
fn start_with_uninvited(people: [(Str, Str)], has_quilts: Bool = false) {
  earlier = saved_state.Database<EarlierState>.new()
  main_host().run_function(() => {
    with saved_state.Store = earlier.open_in("data", store_options) {
      for (login, name) in people {
        password = members.hash_password("a-password", earlier)
        earlier.change(rules.no_caller(), (db, tx) => {
          email: Text = "{login}@example.com"
          id = copy members.add_account(edit tx, email, password, earlier).id
          db.names.insert(id, name)
        })
      }

      if has_quilts {
        earlier.change(rules.no_caller(), (db, _) => add_quilts(edit db))
      }

      earlier.close()
    }
  })

  start([])
}

// An open quilt and a bound one, in each of which a and b have sewn a diamond.
fn add_quilts(edit db: EarlierState) {
  (grid, block, then) =
    (grid_from(["aL/I aL%I", "aI%L bI/L"]), Block { top: 0, left: 0, size: 2 }, Moment.epoch())
  bound = Binding { binder_id: "a", bound_at: then, dedication: "" }
  for (id, binding) in [("open", none), ("bound", some(bound))] {
    db.quilts.insert(id, Quilt {
      title: id,
      plan: small_plan(),
      curator_id: "a",
      started_at: then,
      binding,
    })

    for space, piece in grid {
      (design, quilter_id, number) =
        (piece.design, piece.quilter_id, db.patches.count_under(id) + 1)
      db.patches.insert((id, space), Patch {
        design,
        quilter_id,
        sewn_at: then,
        day: time.date(then),
        number,
      })
    }

    pattern = pattern_in(grid, block) else never
    db.scores.insert((id, block), Score { pattern, last_space: at(2, 2) })
  }
}

test "quilts from before there were sketches keep their scores, and an open one can be sketched on" {
  play_with(autostart: false, () => {
    start_with_uninvited([("eve", "Eve")], has_quilts: true)
    eve = signed_in("eve")
    pin_one(eve, "open", diamond, 3, 3)
    for (id, sketch_count) in [("open", 1), ("bound", 0)] {
      quilt = eve.send(Server.quilts.one(id))
      expect standings(quilt.history).map(it => it.points) == [18, 6]
      expect quilt.sketches.size == sketch_count
    }
  })
}

test "people who joined uninvited, or have a shared or blank name, carry on as they were" {
  play_with(autostart: false, () => {
    people: [(Str, Str)] = [
      ("eve", "Eve"),
      ("alex1", "Alex"),
      ("alex2", "Alex"),
      ("ghost", "\u{3164}"),
    ]
    start_with_uninvited(people)
    start(["ADMIN_EMAIL=second@example.com"])
    admin = signed_in("second")
    expect names_listed(admin) == ["Admin", "Admin", "Alex", "Alex", "Eve", "\u{3164}"]

    id = start_quilt(admin, "Spring")
    for i, (login, _) in people { sew_one(signed_in(login), id, 1, i + 1) }
    expect admin.send(Server.quilts.one(id)).history.map(entry => entry.quilter)
      == ["Eve", "Alex", "Alex", "\u{3164}"]
    rename(signed_in("ghost"), "Gus")
  })
}

test "a name that was saved with a character that reorders its line is shown without it" {
  play_with(autostart: false, () => {
    start_with_uninvited([("eve", "Eve\u{2069}\u{202e}")])
    name = signed_in("eve").send(Server.account.my_name())
    expect ("{name}", Text(name)) == ("Eve", "Eve\u{2069}\u{202e}")
  })
}

test "a shared name can be kept, but isn't respelled or free until just one or nobody has it" {
  play_with(autostart: false, () => {
    start_with_uninvited([("eve", "Eve"), ("alex1", "Alex"), ("alex2", "Alex")])
    (eve, first, second) = (signed_in("eve"), signed_in("alex1"), signed_in("alex2"))
    rename(first, "Alex")
    expect refusal(first, renaming(first, "ALEX")) == taken
    rename(second, "Alex B")
    expect refusal(second, renaming(second, "Alex")) == taken
    rename(first, "ALEX")
    rename(first, "Alex A")
    rename(eve, "Alex")
  })
}

// An earlier release let anyone join, under any name. What it saved has to go on working.
import server/members
import server/rules
import server/saved_state
import server/scenarios { main_host, start }
import server/store
import ./account { signed_in }
import ./curating { small_plan }
import ./main { play }
import ./names { refusal, rename, renaming, taken }
import ./people { names_listed }
import ./quilts
import ./sewing { sew_one }
import ./state { store_options, UserName }

with scenarios

// Its table of names, with no index and no rules.
type EarlierState { names: store.Table<Text, UserName> = store.Table() }

EarlierState is store.Tables

EarlierState is saved_state.Stored {
  keeps_members = true
  keeps_jobs = true

  fn rules(_before: EarlierState, _after: EarlierState, edit _tx: saved_state.Tx) {}
}

// Gives these people accounts that nobody invited, and then starts the server on that data.
fn start_with_uninvited(people: [(Str, Str)]) {
  earlier = saved_state.Database<EarlierState>.new()
  main_host().run_function(() => {
    with saved_state.Store = earlier.open_in("data", store_options) {
      for (login, name) in people {
        password = members.hash_password("a-password", earlier)
        earlier.change(rules.no_caller(), (db, tx) => {
          email: Text = "{login}@example.com"
          id = copy members.add_account(edit tx, email, password, earlier).id
          db.names.insert(id, name)
        })
      }

      earlier.close()
    }
  })

  start([])
}

test "people who joined uninvited, or have a shared or blank name, carry on as they were" {
  play(autostart: false, () => {
    people: [(Str, Str)] = [
      ("eve", "Eve"),
      ("alex1", "Alex"),
      ("alex2", "Alex"),
      ("ghost", "\u{3164}"),
    ]
    start_with_uninvited(people)
    start(["ADMIN_EMAIL=second@example.com"])
    admin = signed_in("second")
    expect names_listed(admin) == ["Admin", "Admin", "Alex", "Alex", "Eve", "\u{3164}"]

    id = admin.send(Server.curating.start("Spring", small_plan()))
    for column, (login, _) in people { sew_one(signed_in(login), id, 0, column) }
    expect admin.send(Server.quilts.one(id)).history.map(entry => entry.quilter)
      == ["Eve", "Alex", "Alex", "\u{3164}"]
    rename(signed_in("ghost"), "Gus")
  })
}

test "a shared name can be kept, but isn't respelled or free until just one or nobody has it" {
  play(autostart: false, () => {
    start_with_uninvited([("eve", "Eve"), ("alex1", "Alex"), ("alex2", "Alex")])
    (eve, first, second) = (signed_in("eve"), signed_in("alex1"), signed_in("alex2"))
    rename(first, "Alex")
    expect refusal(first, renaming(first, "ALEX")) == taken
    rename(second, "Alex B")
    expect refusal(second, renaming(second, "Alex")) == taken
    rename(first, "ALEX")
    rename(first, "Alex A")
    rename(eve, "Alex")
  })
}

import calls { Edit, Seen }
import server/access_test { Customer }
import server/scenarios { anonymous, checkpoint, Reply, TestClient }
import server/two_worlds
import ../share/drawings { diamond, drawn }
import ../share/fabrics { Fabric }
import ../share/grids { at, design }
import ../share/plans { Plan }
import ./account
import ./curating
import ./helpers/accounts { id_of, joined, mailed_code, signed_in }
import ./helpers/quilting {
  binding_of, sew_one, sewing_of, small_plan, start_quilt, start_with_a_patch,
}
import ./main { play }
import ./notes
import ./people
import ./reset
import ./sewing
import ./sketching

// This finds each export by itself, and fails if a member can see or change what's another's, or
// use what's only for curators. Quilts are meant for every member to see and sew.
test "each route keeps users apart" with scenarios {
  set_time_limit(5m)
  access_test.run(play, set_up_users, [
    :untested("/_calls/account/join"),  // It refuses everyone, as account.tests shows.
    :shared("/_calls/reset/*"),
    :shared("/_calls/quilts/*"),
    :shared("/_calls/sewing/*"),
    :shared("/_calls/sketching/pin"),
  ])
}

// The test above lets a `:shared` route send anything. This one plays a scene twice, changing only
// a secret, and fails if any route then sends an outsider something different.
test "only curators can tell what a member's email address is" with scenarios {
  set_time_limit(5m)
  two_worlds.run(play, worlds => {
    (admin, bo) = (signed_in("admin"), joined("bo"))
    _ = worlds.secretly_either(
      owner: admin,
      outsiders: [bo, anonymous()],
      () => admin.post_call(Server.people.invite("Ann", "ann@example.com", :member)),
      () => admin.post_call(Server.people.invite("Ann", "amy@example.com", :member)),
    )

    // The test can't make up arguments for these by itself.
    starting = Server.curating.start("Spring", small_plan())
    _ = bo.post_call(starting)
    id = admin.send(starting)
    sew_one(bo, id, 1, 1)
    sketch_id = bo.send(Server.sketching.pin(id, drawn(diamond, 3)))
    _ = bo.send(Server.sewing.sew_the_rest(id, sketch_id, 1))
  })
}

// Ann accepts an invitation to this address. She binds a quilt of her own, and in this one she
// pins a sketch and sews.
fn take_part(admin: TestClient, address: Str, id: Str) -> Reply {
  since = checkpoint()
  admin.send(Server.people.invite("Ann", "{address}@example.com", :curator))
  anonymous().send(Server.reset.set_password(mailed_code(address, since), "a-password"))
  ann = signed_in(address)
  ann.send(binding_of(start_with_a_patch(ann, "Fall"), 1))
  _ = ann.send(Server.sketching.pin(id, drawn(diamond, 3)))
  ann.post_call(Server.sewing.sew(id, at(1, 1), design("L"), "Hello"))
}

// An invitee is in no quilt, so the test above would miss an address that's shown beside a name.
// Signing in is left to that one, since here the test would give Bo the password that Ann chose.
test "a quilt doesn't give away the address of its quilter, sketcher, curator or binder"
    with scenarios {
  set_time_limit(5m)
  two_worlds.run(
    play,
    worlds => {
      (admin, bo) = (signed_in("admin"), joined("bo"))
      starting = Server.curating.start("Spring", small_plan())
      id = admin.send(starting)
      _ = worlds.secretly_either(
        owner: admin,
        outsiders: [bo],
        () => take_part(admin, "ann", id),
        () => take_part(admin, "amy", id),
      )

      _ = bo.post_call(starting)
      expect bo.post_call(sewing_of(id, 1, 1)).contains("already sewed")
      expect bo.post_call(Server.notes.remove(id, at(1, 1))).status() == 403
      sew_one(bo, id, 1, 2)
      expect bo.post_call(Server.sketching.pin(id, drawn(diamond, 3))).contains("already sketched")
      sketch_id = bo.send(Server.sketching.pin(id, drawn(diamond, 3, 3)))
      _ = bo.send(Server.sewing.sew_the_rest(id, sketch_id, 1))
    },
    except: ["POST /_calls/account/sign_in"],
  )
}

test "a visitor can't tell anything about a name, an open quilt or a bound one" with scenarios {
  set_time_limit(5m)
  two_worlds.run(play, worlds => {
    admin = signed_in("admin")
    _ = worlds.secretly(owner: admin, outsiders: [anonymous()], () => {
      _ = admin.send(Server.account.rename(Edit.of("Admin", "Cora")))
      admin.send(binding_of(start_with_a_patch(admin, "Fall"), 1))
      id = start_quilt(admin, "Spring")
      _ = admin.send(Server.sketching.pin(id, drawn(diamond, 3)))
      admin.post_call(Server.sewing.sew(id, at(1, 1), design("L"), "Hello"))
    })

    // This shows the test how a visitor sets a password, which it can't work out by itself.
    _ = joined("bo")
  })
}

// List what a lower role may use after `except`, so that a route that's added later is refused too.
const only_for_admins = """
  /_calls/people/* except /_calls/people/list /_calls/people/invite /_calls/people/withdraw
  /_calls/people/set_disabled
  """

// This is called for each of two users, on one server. If the test can't make an export work, it
// prints a line to add here, and a release waits for that.
fn set_up_users(name: Str) -> Customer {
  (user, signed_out, admin) = (joined(name), joined("old-{name}"), signed_in("admin"))
  expect signed_out.post("/_calls/sign_out", "").status() == 204
  (curator, leaver) = (joined("curator-{name}", :curator), joined("left-{name}", :curator))
  leaver_id = id_of(admin, "left-{name}")
  id = start_quilt(curator, "Spring")

  // The test wants to see each fabric accepted, and only looks at a palette's first.
  for fabric in Fabric.all {
    palette: List<Fabric> = [fabric, if fabric == :linen { :indigo } else { :linen }]
    _ = start_quilt(curator, "Colors", Plan { ..small_plan(), palette })
  }

  for column in 1..=2 {
    _ = user.send(Server.sewing.sew(id, at(1, column), design("L"), "From {name}"))
  }

  user.send(Server.notes.remove(id, at(1, 1)))
  sketch_ids = [1, 3].map(left => user.send(Server.sketching.pin(id, drawn(diamond, 3, left))))
  user.send(Server.sketching.take_down(id, sketch_ids[0]))

  _ = joined("gone-{name}")
  gone_id = id_of(admin, "gone-{name}")
  admin.send(Server.people.set_disabled(gone_id, true))
  admin.send(Server.people.clear_name(gone_id, Seen.of("gone-{name}")))

  Customer {
    people: [user],
    staff: [copy admin, copy curator],  // They may see every user's data.
    staff_only: ["/_calls/people/*", "/_calls/curating/*"],
    refused: [(signed_out, "/_calls/account/my_name"), (curator, only_for_admins)],
    leavers: [(leaver, admin.new_call(Server.people.set_disabled(leaver_id, true)))],
  }
}

import calls { ExportCall, Seen }
import test_tabs { BrowserTab, open_tab }
import server/scenarios { anonymous, checkpoint, wait }
import ./helpers/accounts {
  id_of, joined, mailed_code, name_of, names_listed, refusal, rename, renaming, reserved, signed_in,
  taken,
}
import ./helpers/races { at_once }
import ./helpers/scenes { new_scene, Scene }
import ./main { play }
import ./people
import ./reset

test "an admin invites someone as a curator, demotes them, and disables them"
    with scenarios, test_tabs {
  play(() => {
    (office, since) = (signed_in("admin").open_tab("/"), checkpoint())
    office.click("People")
    office.type("Their name", "ann")
    office.type("Their email", "ann@example.com")
    office.type("Their role", "curator")
    office.click("Invite")
    anonymous().send(Server.reset.set_password(mailed_code("ann", since), "a-password"))

    ann = signed_in("ann")
    expect ann.send(Server.people.list()).size == 2
    office.click("Make ann@example.com member")
    expect ann.send(Server.people.list()) fails e and e.kind is :forbidden
    office.click("Disable ann@example.com")
    expect ann.send(Server.people.list()) fails e and e.kind is :signed_out
  })
}

test "a curator can't give a role, or change their equals or an admin" with scenarios {
  play(() => {
    (ann, _) = (joined("ann", :curator), joined("bo", :curator))
    inviting = Server.people.invite("cy", "cy@example.com", :curator)
    expect ann.send(inviting) fails e and e.kind is :forbidden
    for person in ann.send(Server.people.list()) {
      expect ann.send(Server.people.set_disabled(person.id, true)) fails e and e.kind is :forbidden
    }
  })
}

test "an admin can disable another, even the first, but not themselves" with scenarios {
  play(() => {
    (ann, first) = (joined("ann", :admin), signed_in("admin"))
    ann.send(Server.people.set_disabled(id_of(ann, "admin"), true))
    expect first.send(Server.people.list()) fails e and e.kind is :signed_out
    expect ann.send(Server.people.set_disabled(id_of(ann, "ann"), true)) fails e
      and e.kind is :forbidden
  })
}

test "a curator can correct an invitee's name, or withdraw them and end their link" with scenarios {
  play(() => {
    cora = joined("Cora", :curator)
    cora.send(Server.people.invite("Amy", "ann@example.com", :member))
    wait(1m)
    since = checkpoint()
    cora.send(Server.people.invite("Ann", "ann@example.com", :member))
    expect names_listed(cora) == ["Admin", "Ann", "Cora"]

    code = mailed_code("ann", since)
    cora.send(Server.people.withdraw(id_of(cora, "ann")))
    expect names_listed(cora) == ["Admin", "Cora"]
    expect anonymous().send(Server.reset.set_password(code, "a-password")) fails e
      and e.kind is :invalid
  })
}

test "a curator enables a member whom an admin disabled" with scenarios {
  play(() => {
    Scene { admin, cora, .. } = new_scene()
    admin.send(Server.people.set_disabled(id_of(admin, "ann"), true))
    cora.send(Server.people.set_disabled(id_of(cora, "ann"), false))
    expect name_of(signed_in("ann")) == "Ann"
  })
}

test "an invitation's link works after six days, and not after eight" with scenarios, test_tabs {
  play(() => {
    Scene { cora, .. } = new_scene()
    since = checkpoint()
    cora.send(Server.people.invite("Eve", "eve@example.com", :member))
    cora.send(Server.people.invite("Flo", "flo@example.com", :member))
    (eves_code, flos_code) = (mailed_code("eve", since), mailed_code("flo", since))
    wait(24h * 6)
    expect accept_invitation(eves_code).is_visible("Your password has been set.")
    expect name_of(signed_in("eve")) == "Eve"
    wait(24h * 2)
    expect accept_invitation(flos_code).is_visible("This link has been used or has expired.")
    expect anonymous().send(Server.account.sign_in("flo@example.com", "a-password")) fails _
  })
}

fn accept_invitation(code: Str) -> BrowserTab {
  tab = open_tab("/reset#{code}")
  tab.type("Password", "a-password")
  tab.click("Set password")
  tab
}

test "an invitation outlasts its sender's disabling, until it's withdrawn" with scenarios {
  play(() => {
    Scene { admin, cora, .. } = new_scene()
    since = checkpoint()
    cora.send(Server.people.invite("Eve", "eve@example.com", :member))
    accepting = Server.reset.set_password(mailed_code("eve", since), "a-password")
    admin.send(Server.people.set_disabled(id_of(admin, "cora"), true))
    if each(false, true) {
      admin.send(Server.people.withdraw(id_of(admin, "eve")))
      expect anonymous().send(accepting) fails e and e.kind is :invalid
    } else {
      anonymous().send(accepting)
      expect name_of(signed_in("eve")) == "Eve"
    }
  })
}

test "once someone has accepted, inviting or withdrawing them leaves their name" with scenarios {
  play(() => {
    (_, admin) = (joined("Ann"), signed_in("admin"))
    id = id_of(admin, "ann")
    expect admin.post_call(Server.people.invite("Amy", "ann@example.com", :member)).status() == 409
    expect admin.post_call(Server.people.withdraw(id)).status() == 409
    expect names_listed(admin) == ["Admin", "Ann"]
  })
}

test "if someone accepts just as they're withdrawn, they keep both account and name, or neither"
    with scenarios {
  play(() => {
    (admin, since) = (signed_in("admin"), checkpoint())
    admin.send(Server.people.invite("Ann", "ann@example.com", :member))
    accepting = Server.reset.set_password(mailed_code("ann", since), "a-password")
    withdrawing = Server.people.withdraw(id_of(admin, "ann"))
    replies = at_once([anonymous().new_call(accepting), admin.new_call(withdrawing)])
    has_accepted = replies[0].status() == 200
    expect replies[1].status() == if has_accepted { 409 } else { 200 }
    expect names_listed(admin).join(" ") == if has_accepted { "Admin Ann" } else { "Admin" }
  })
}

// ## Clearing a name

fn clearing(id: Str, seen_name: Str) -> ExportCall<()> {
  Server.people.clear_name(id, Seen.of(seen_name))
}

test "only an admin clears a name, and only once its owner is disabled" with scenarios {
  play(() => {
    Scene { admin, cora, bo, .. } = new_scene()
    ann_id = id_of(admin, "ann")
    expect admin.send(clearing(ann_id, "Ann")) fails e and e.message.contains("disabled")
    expect admin.send(clearing(id_of(admin, "admin"), "Admin")) fails e and e.kind is :invalid
    expect admin.send(clearing("nobody", "")) fails e and e.kind is :not_found

    cora.send(Server.people.set_disabled(ann_id, true))
    expect refusal(bo, renaming(bo, "Ann")) == taken
    for other in [cora, bo] {
      expect other.send(clearing(ann_id, "Ann")) fails e and e.kind is :forbidden
    }

    expect names_listed(admin) == ["Admin", "Ann", "Bo", "Cora", "Dee"]
    admin.send(clearing(ann_id, "Ann"))
    expect names_listed(admin) == ["Admin", "Bo", "Cora", "Dee", "Former quilter"]
    rename(bo, "Ann")

    admin.send(Server.people.set_disabled(ann_id, false))
    ann = signed_in("ann")
    expect name_of(ann) == "Former quilter"
    expect refusal(ann, renaming(ann, "FORMER QUILTER")) == reserved
    expect refusal(ann, renaming(ann, "Ann")) == taken
    rename(ann, "Ann B")
  })
}

test "a name that the admin hasn't seen isn't cleared" with scenarios {
  play(() => {
    (ann, admin) = (joined("Ann"), signed_in("admin"))
    id = id_of(admin, "ann")
    rename(ann, "Annie")
    admin.send(Server.people.set_disabled(id, true))
    expect admin.send(clearing(id, "Ann")) fails e and e.code == "changed_elsewhere"
    expect names_listed(admin) == ["Admin", "Annie"]
  })
}

test "if someone is enabled just as their name is cleared, it's only cleared if that came first"
    with scenarios {
  play(() => {
    Scene { admin, cora, .. } = new_scene()
    ann_id = id_of(admin, "ann")
    admin.send(Server.people.set_disabled(ann_id, true))
    replies = at_once([
      admin.new_call(clearing(ann_id, "Ann")),
      cora.new_call(Server.people.set_disabled(ann_id, false)),
    ])
    expect replies[0].status() is 200 | 400 and replies[1].status() == 200
    expect name_of(signed_in("ann"))
      == if replies[0].status() == 200 { "Former quilter" } else { "Ann" }
  })
}

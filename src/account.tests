import test_tabs { css, open_tab }
import server/scenarios { anonymous, checkpoint, wait }
import ./helpers/accounts { joined, mailed_code, names_listed, signed_in }
import ./helpers/quilting { sew_one }
import ./helpers/scenes { new_scene, Scene }
import ./helpers/tabs { sign_in_by_form }
import ./main { play }
import ./people
import ./quilts
import ./reset

test "signing in takes the right password, which its owner can change" with scenarios, test_tabs {
  play(() => {
    (_, tab) = (joined("ann"), open_tab("/"))
    sign_in_by_form(tab, "ann", "a-wrong-one")
    expect tab.is_visible("Those details don't match an account.")
    sign_in_by_form(tab, "ann", "a-password")
    tab.visit("/account")
    tab.type("Current password", "a-password")
    tab.type("New password", "another-password")
    tab.click("Change password")
    expect tab.is_visible("Your password has been changed.")
  })
}

test "a stranger can't join, or tell who has, until a curator invites them" with scenarios {
  play(() => {
    Scene { cora, id, .. } = new_scene()
    since = checkpoint()
    code: Text? = each(none, some("k7qm-2x9d-ht4b"))
    [as_stranger, as_member] = ["eve@elsewhere.example", "ann@example.com"].map(email => {
      anonymous().post_call(Server.account.join("Eve", email, "a-password", code))
    }) else never

    expect (as_stranger.status(), as_member.status()) == (403, 403)
    expect as_stranger.contains("invitation") and as_stranger.body == as_member.body
    expect anonymous().send(Server.account.sign_in("eve@elsewhere.example", "a-password")) fails _
    wait(1m)
    expect since.outgoing_calls("MAIL").is_empty()
    expect names_listed(cora) == ["Admin", "Ann", "Bo", "Cora", "Dee"]

    cora.send(Server.people.invite("Eve", "eve@example.com", :member))
    anonymous().send(Server.reset.set_password(mailed_code("eve", since), "a-password"))
    sew_one(signed_in("eve"), id, 1, 1)
    expect cora.send(Server.quilts.one(id)).history.map(entry => entry.quilter) == ["Eve"]
  })
}

test "the sign-in screen says to ask for an invitation, and offers no other way in"
    with scenarios, test_tabs {
  play(() => {
    tab = open_tab("/")
    expect tab.texts(css("button")) == ["Sign in"]
    expect tab.is_visible("New here? Ask a curator for an invitation.")
  })
}

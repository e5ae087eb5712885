// Choosing a name, for oneself or for an invitee.
import calls { Edit, ExportCall }
import tasks
import test_tabs { css }
import server/scenarios { anonymous, checkpoint, TestClient, wait }
import ./account { mailed_code, signed_in }
import ./main { play }
import ./people { id_of, names_listed, team }
import ./reset

pub fn name_of(member: TestClient) -> Text { member.send(Server.account.my_name()) }

pub fn renaming(member: TestClient, name: Str) -> ExportCall<account.UserName> {
  Server.account.rename(Edit.of(name_of(member), name))
}

pub fn rename(member: TestClient, name: Str) {
  expect member.send(renaming(member, name)) == name and name_of(member) == name
}

// Returns the reason, which has to be given at the name's field.
pub fn refusal<T: Owned>(caller: TestClient, call: ExportCall<T>) -> Text {
  reply = caller.post_call(call)
  expect reply.status() == 400 and reply.text_at("field") == "name"
  reply.text_at("message")
}

pub const taken = "Someone else already has that name."
pub const reserved = "That name is kept for people who have left."
pub const blank = "A name needs a letter or a digit that people can see."

test "nobody passes as a colleague, or as nobody" with scenarios {
  play(() => {
    (_, cora, ann, bo) = team()
    since = checkpoint()
    for (name, reason) in [
      ("Ann", taken),
      (" a NN ", taken),
      ("Ann\u{200b}", taken),
      ("Admin", taken),
      ("former quilter", reserved),
      ("\u{3164}", blank),
      ("\u{2800}", blank),
      ("???", blank),
    ] {
      expect refusal(bo, renaming(bo, name)) == reason
      expect refusal(cora, Server.people.invite(name, "dee@example.com", :member)) == reason
    }

    wait(1m)
    expect since.outgoing_calls("MAIL").is_empty()
    expect names_listed(cora) == ["Admin", "Ann", "Bo", "Cora"]

    for name in ["BO", "Ann B", "Änn", "李明"] { rename(bo, name) }
    rename(ann, "रानी")
    rename(bo, "रीना")
    rename(cora, "Ann")
  })
}

test "an invitee's name is theirs until the invitation is withdrawn" with scenarios {
  play(() => {
    (_, cora, _, bo) = team()
    for name in ["Dee", "Dee", "DEE"] {
      cora.send(Server.people.invite(name, "dee@example.com", :member))
    }

    expect refusal(bo, renaming(bo, "Dee")) == taken
    expect refusal(cora, Server.people.invite("Dee", "di@example.com", :member)) == taken
    cora.send(Server.people.withdraw(id_of(cora, "dee")))
    rename(bo, "Dee")
  })
}

test "inviting someone again under a name that's refused leaves their first link working"
    with scenarios {
  play(() => {
    ((_, cora, _, _), since) = (team(), checkpoint())
    cora.send(Server.people.invite("Dee", "dee@example.com", :member))
    code = mailed_code("dee", since)
    expect refusal(cora, Server.people.invite("ann", "dee@example.com", :member)) == taken
    wait(1m)
    expect since.outgoing_calls("MAIL").size == 1
    anonymous().send(Server.reset.set_password(code, "a-password"))
    expect name_of(signed_in("dee")) == "Dee"
  })
}

test "of those who ask for a name at the same moment, just one gets it" with scenarios {
  play(() => {
    (_, cora, ann, bo) = team()
    askers = [ann, bo, copy cora]
    requests = [
      askers[0].new_call(renaming(askers[0], "Sam")),
      askers[1].new_call(renaming(askers[1], "Sam")),
      askers[2].new_call(Server.people.invite("Sam", "sam@example.com", :member)),
    ]

    count = each(2, 3)
    replies = simulate(only: [], () => tasks.map_index(count, i => requests[i].send()))
    expect replies.count(reply => reply.status() == 200) == 1
    expect replies.count(reply => reply.contains(taken)) == count - 1
    expect names_listed(cora).join(" ") == match replies.find_where(it => it.status() == 200) {
      some(0) => "Admin Bo Cora Sam"
      some(1) => "Admin Ann Cora Sam"
      else => "Admin Ann Bo Cora Sam"
    }
  })
}

test "each form shows why a name is refused, at its field" with scenarios, test_tabs {
  play(() => {
    (_, cora, _, _) = team()
    tab = cora.open_tab("/account")
    tab.type("The name on your patches", "ann")
    tab.click("Change name")
    expect tab.is_visible(taken)
    expect tab.attribute("The name on your patches", "aria-invalid") == "true"

    tab.click("People")
    tab.type("Their name", "???")
    tab.type("Their email", "dee@example.com")
    tab.click("Invite")
    expect tab.is_visible(blank) and tab.attribute("Their name", "aria-invalid") == "true"
    expect tab.count(css("main li")) == 4
  })
}

import server/scenarios { anonymous, checkpoint, wait }
import ./helpers/accounts {
  blank, id_of, mailed_code, name_of, names_listed, refusal, rename, renaming, reserved, signed_in,
  taken,
}
import ./helpers/races { at_once }
import ./helpers/scenes { new_scene, Scene }
import ./main { play }
import ./people
import ./reset

// The rules and the mutations share `key` and `is_readable`, so only these tests would notice a
// slip in either.

// Spaces, controls, format characters, fillers, a variation selector, a tag and the inkless
// symbols.
const unseen = " \t\n\u{0}\u{7f}\u{85}\u{a0}\u{ad}\u{34f}\u{115f}\u{1160}\u{17b4}\u{180e}\u{2003}"
  + "\u{200b}\u{200d}\u{200f}\u{2028}\u{2060}\u{2800}\u{3000}\u{3164}\u{fe0f}\u{feff}\u{ffa0}\u{fff9}"
  + "\u{fffc}\u{13441}\u{13442}\u{16fe4}\u{1d159}\u{e0041}"

test "a character that can't be seen neither makes a name nor changes one" {
  for c in unseen.chars {
    expect not is_readable("{c}") and not is_readable("?{c}\u{301}")
    expect is_readable("{c}A") and key("{c}A{c}\u{308}n{c}{c}n{c}") == key("Änn")
  }
}

test "nothing unseen disguises any name" (before: Text, after: Text, pick: u8) {
  choices = unseen.chars.list()
  disguised: Text = "{before}{choices[Int(pick) % choices.size]}{after}"
  expect key(disguised) == key(before + after)
  expect is_readable(disguised) == is_readable(before + after)
}

fn are_same(a: Str, b: Str) -> Bool { key(a) == key(b) }

test are_same {
  "Ann B", "annb"                          => true
  "Strauß", "STRAUSS"                      => true
  "Οδυσσέας", "ΟΔΥΣΣΈΑΣ"                   => true
  "Zoë", "ZOE\u{308}"                      => true
  "한", "\u{1112}\u{1161}\u{3164}\u{11ab}" => true
  "Ann", "Änn"                             => false
  "Ann", "Ann."                            => false
  "Ann 1", "Ann 2"                         => false
  "रानी", "रीना"                           => false
  "रानी", "रान"                            => false
  "มีนา", "มานา"                            => false
  "李明", "李朋"                           => false
}

test is_readable {
  "7"       => true
  "٣"       => true
  "李"      => true
  "ש"       => true
  "한"      => true
  ""        => false
  "-_."     => false
  "🧵"      => false
  "\u{93e}" => false
}

// ## Choosing a name, for oneself or for an invitee

test "nobody passes as a colleague, or as nobody" with scenarios {
  play(() => {
    Scene { cora, ann, bo, .. } = new_scene()
    since = checkpoint()
    for (name, reason) in [
      ("Ann", taken),
      (" a NN ", taken),
      ("Ann\u{200b}", taken),
      ("Admin", taken),
      ("former quilter", reserved),
      ("\u{3164}", blank),
      ("\u{2800}", blank),
      ("???", blank),
    ] {
      expect refusal(bo, renaming(bo, name)) == reason
      expect refusal(cora, Server.people.invite(name, "eve@example.com", :member)) == reason
    }

    wait(1m)
    expect since.outgoing_calls("MAIL").is_empty()
    expect names_listed(cora) == ["Admin", "Ann", "Bo", "Cora", "Dee"]

    for name in ["BO", "Ann B", "Änn", "李明"] { rename(bo, name) }
    rename(ann, "रानी")
    rename(bo, "रीना")
    rename(cora, "Ann")
  })
}

test "an invitee's name is theirs until the invitation is withdrawn" with scenarios {
  play(() => {
    Scene { cora, bo, .. } = new_scene()
    for name in ["Eve", "Eve", "EVE"] {
      cora.send(Server.people.invite(name, "eve@example.com", :member))
    }

    expect refusal(bo, renaming(bo, "Eve")) == taken
    expect refusal(cora, Server.people.invite("Eve", "evie@example.com", :member)) == taken
    cora.send(Server.people.withdraw(id_of(cora, "eve")))
    rename(bo, "Eve")
  })
}

test "inviting someone again under a name that's refused leaves their first link working"
    with scenarios {
  play(() => {
    Scene { cora, .. } = new_scene()
    since = checkpoint()
    cora.send(Server.people.invite("Eve", "eve@example.com", :member))
    code = mailed_code("eve", since)
    expect refusal(cora, Server.people.invite("ann", "eve@example.com", :member)) == taken
    wait(1m)
    expect since.outgoing_calls("MAIL").size == 1
    anonymous().send(Server.reset.set_password(code, "a-password"))
    expect name_of(signed_in("eve")) == "Eve"
  })
}

test "of those who ask for a name at the same moment, just one gets it" with scenarios {
  play(() => {
    Scene { cora, ann, bo, .. } = new_scene()
    askers = [ann, bo, cora]
    requests = [
      askers[0].new_call(renaming(askers[0], "Sam")),
      askers[1].new_call(renaming(askers[1], "Sam")),
      askers[2].new_call(Server.people.invite("Sam", "sam@example.com", :member)),
    ]

    count = each(2, 3)
    replies = at_once(requests[..count])
    expect replies.count(reply => reply.status() == 200) == 1
    expect replies.count(reply => reply.contains(taken)) == count - 1
    expect names_listed(cora).join(" ") == match replies.find_where(it => it.status() == 200) {
      some(0) => "Admin Bo Cora Dee Sam"
      some(1) => "Admin Ann Cora Dee Sam"
      else => "Admin Ann Bo Cora Dee Sam"
    }
  })
}

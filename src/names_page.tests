// Choosing and showing names, through the page.
import test_tabs { BrowserTab, css, role }
import server/scenarios
import ../share/drawings { cherry, diamond }
import ./account
import ./helpers/accounts { blank, joined, name_of, rename, signed_in, taken }
import ./helpers/quilting { binding_of, pin_one, pinning, sew_all, sew_one, sewing_of }
import ./helpers/scenes { new_scene, Scene, scene_under_way }
import ./helpers/tabs { space_at }
import ./main { play }
import ./people

with scenarios, test_tabs

// ## Choosing

test "each form shows why a name is refused, at its field" {
  play(() => {
    Scene { cora, .. } = new_scene()
    tab = cora.open_tab("/account")
    for (name, reason) in [
      ("ann", taken),
      ("W".repeat(101), "Enter a name of up to 100 characters."),
    ] {
      tab.type("The name on your patches", name)
      tab.click("Change name")
      expect tab.texts(css(".field-error")) == [reason]
      expect tab.count(css("[name=name][aria-invalid], [name=name] [aria-invalid]")) == 1
    }

    for name in ["Coral", "Cora B"] {
      tab.type("The name on your patches", name)
      tab.click("Change name")
      expect name_of(cora) == name and tab.count(css(".field-error, .form-error")) == 0
    }

    tab.click("People")
    tab.type("Their name", "???")
    tab.type("Their email", "eve@example.com")
    tab.click("Invite")
    expect tab.is_visible(blank) and tab.attribute("Their name", "aria-invalid") == "true"
    expect tab.count(css("main li")) == 5
  })
}

// U+202E is an override, and U+2067 an isolate.
test "a new name with one of Unicode's direction controls is refused" {
  play(() => {
    ann = joined("Ann")
    tab = ann.open_tab("/account")
    tab.type("The name on your patches", "Ann\u{202e}")
    tab.click("Change name")
    expect ann.send(Server.account.my_name()) == "Ann"
    expect tab.has_text(css("form", showing: "Change name"), "hidden character")

    inviting = Server.people.invite("Bo\u{2067}", "bo@example.com", :member)
    expect signed_in("admin").send(inviting) fails e and e.message.contains("hidden character")
  })
}

test "someone who changes their name keeps their own points" {
  play(() => {
    Scene { bo, id, .. } = scene_under_way()
    tab = bo.open_tab("/account")
    tab.type("The name on your patches", "Ann B")
    tab.click("Change name")
    tab.visit("/quilts/{id}")
    expect tab.texts(css("tbody tr")) == ["1 A Ann 3 2 19", "2 AB Ann B 3 2 9", "3 D Dee 1 0 0"]
  })
}

// ## Names that are written from right to left, or that hide such a character
// A test can't measure where a word is drawn. So these look for the two characters between which a
// browser lays out text in its own direction, with no effect on the rest of the line.

const sarah = "שרה"
const muhammad = "محمد"

fn apart(name: Str) -> Text { "\u{2068}{name}\u{2069}" }

test "a name doesn't turn round the points or the address beside it" {
  play(() => {
    Scene { cora, ann, bo, dee, id, .. } = new_scene()
    sew_one(bo, id, 1, 2, "L%I")
    sew_all([ann], id, ["aL/I", "aI%L aI/L"])
    (tab, office) = (dee.open_tab("/quilts/{id}"), cora.open_tab("/people"))
    for (anns, shown, bos) in [
      (sarah, apart(sarah), muhammad),
      ("Ann", "Ann", "Bo 1\u{200f}"),
      ("Ann", "Ann", "Bo\u{61c}"),
    ] {
      rename(ann, anns)
      rename(bo, bos)
      for page in [tab, office] { page.reload() }
      tab.click(role(:tab, "Patterns"))
      expect tab.texts(css(".patterns small")) == ["{shown} +18 and {apart(bos)} +6"]
      expect office.has_text(css("main ul"), "{shown} (ann@example.com)")
      expect office.has_text(css("main ul"), "{apart(bos)} (bo@example.com)")
    }
  })
}

// Makes these clicks, and checks all that the page shows after each.
fn check_sarah_is_apart(tab: BrowserTab, clicks: [Text]) {
  for target in clicks {
    tab.click(target)
    expect tab.has_text(css("main"), apart(sarah))
    expect tab.screen().lines().filter(it => it.replace(apart(sarah), "").contains(sarah)) == []
  }
}

test "a name is kept apart on every screen, and in every question and refusal" {
  set_time_limit(3m)
  play(() => {
    Scene { admin, cora, bo, id, .. } = new_scene()
    rename(cora, sarah)
    pin_one(cora, id, diamond)
    pin_one(cora, id, cherry, 4, 4)
    sew_all([cora, bo], id, ["aL/I aL%I", "aI%L bI/L"])
    for rows in [cherry, diamond] {
      expect bo.send(pinning(id, rows, 4, 4)) fails e and e.message.contains(apart(sarah))
    }

    expect bo.send(sewing_of(id, 1, 1)) fails e and e.message.starts_with(apart(sarah))

    lists: List<Text> = [role(:tab, "Patterns"), "Journal", "Find patch 1", "Scores"]
    tab = admin.open_tab("/quilts/{id}")
    check_sarah_is_apart(tab, lists)
    check_sarah_is_apart(tab, [css("button", text: "Sew the rest"), "Go back"])
    check_sarah_is_apart(tab, [css("button", text: "Take down"), "Cancel"])
    check_sarah_is_apart(tab, [space_at(4, 4), "Indigo", "Sew it in", "Go back"])

    cora.send(binding_of(id, 4, told: 1))
    own = cora.open_tab("/quilts/{id}")
    own.type("Patches shown", "1")
    check_sarah_is_apart(own, ["Scores", "People", "Gallery", "Spring"] + lists)
  })
}

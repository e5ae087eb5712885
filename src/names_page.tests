// Names that are written from right to left, or that hide such a character, through the page.
//
// A test can't measure where a word is drawn. So these look for the two characters between which a
// browser lays out text in its own direction, with no effect on the rest of the line.
import test_tabs { BrowserTab, css, role }
import server/scenarios
import ../share/drawings { cherry, diamond }
import ./helpers/accounts { rename }
import ./helpers/quilting { binding_of, pin_one, pinning, sew_all, sew_one, sewing_of }
import ./helpers/scenes { new_scene, Scene }
import ./helpers/tabs { space_at }
import ./main { play }

with scenarios, test_tabs

const sarah = "שרה"
const muhammad = "محمد"

fn apart(name: Str) -> Text { "\u{2068}{name}\u{2069}" }

test "a name doesn't turn round the points or the address beside it" {
  play(() => {
    Scene { cora, ann, bo, dee, id, .. } = new_scene()
    sew_one(bo, id, 1, 2, "L%I")
    sew_all([ann], id, ["aL/I", "aI%L aI/L"])
    (tab, office) = (dee.open_tab("/quilts/{id}"), cora.open_tab("/people"))
    for (anns, shown, bos) in [
      (sarah, apart(sarah), muhammad),
      ("Ann", "Ann", "Bo 1\u{200f}"),
      ("Ann", "Ann", "Bo\u{61c}"),
    ] {
      rename(ann, anns)
      rename(bo, bos)
      for page in [tab, office] { page.reload() }
      tab.click(role(:tab, "Patterns"))
      expect tab.texts(css(".patterns small")) == ["{shown} +18 and {apart(bos)} +6"]
      expect office.has_text(css("main ul"), "{shown} (ann@example.com)")
      expect office.has_text(css("main ul"), "{apart(bos)} (bo@example.com)")
    }
  })
}

// Makes these clicks, and checks all that the page shows after each.
fn check_sarah_is_apart(tab: BrowserTab, clicks: [Text]) {
  for target in clicks {
    tab.click(target)
    expect tab.has_text(css("main"), apart(sarah))
    expect tab.screen().lines().filter(it => it.replace(apart(sarah), "").contains(sarah)) == []
  }
}

test "a name is kept apart on every screen, and in every question and refusal" {
  set_time_limit(3m)
  play(() => {
    Scene { admin, cora, bo, id, .. } = new_scene()
    rename(cora, sarah)
    pin_one(cora, id, diamond)
    pin_one(cora, id, cherry, 4, 4)
    sew_all([cora, bo], id, ["aL/I aL%I", "aI%L bI/L"])
    for rows in [cherry, diamond] {
      expect bo.send(pinning(id, rows, 4, 4)) fails e and e.message.contains(apart(sarah))
    }

    expect bo.send(sewing_of(id, 1, 1)) fails e and e.message.starts_with(apart(sarah))

    lists: List<Text> = [role(:tab, "Patterns"), "Journal", "Find patch 1", "Scores"]
    tab = admin.open_tab("/quilts/{id}")
    check_sarah_is_apart(tab, lists)
    check_sarah_is_apart(tab, [css("button", text: "Sew the rest"), "Go back"])
    check_sarah_is_apart(tab, [css("button", text: "Take down"), "Cancel"])
    check_sarah_is_apart(tab, [space_at(4, 4), "Indigo", "Sew it in", "Go back"])

    cora.send(binding_of(id, 4, told: 1))
    own = cora.open_tab("/quilts/{id}")
    own.type("Patches shown", "1")
    check_sarah_is_apart(own, ["Scores", "People", "Gallery", "Spring"] + lists)
  })
}

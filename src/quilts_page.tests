// The list of open quilts, and what a quilt's screen shows, through the page.
import test_tabs { BrowserTab, css, in_row, open_tab, role }
import server/scenarios { anonymous }
import ./helpers/accounts { joined, signed_in }
import ./helpers/quilting { sew_all, sew_one, small_plan, start_quilt }
import ./helpers/scenes { new_scene, Scene, scene_under_way }
import ./helpers/tabs { sign_in_by_form }
import ./main { play }
import ./quilts

with scenarios, test_tabs

test "a newcomer is told that there's no quilt yet, and a visitor sees nothing" {
  play(() => {
    expect anonymous().send(Server.quilts.in_progress()) fails e and e.kind is :signed_out
    (_, tab) = (joined("Ann"), open_tab("/"))
    sign_in_by_form(tab, "Ann", "a-password")
    expect tab.is_visible("Nothing is on the frame")
    open_tab("/").click("Sign out")
    expect tab.is_visible("Sign in")
    id = start_quilt(signed_in("admin"), "Spring")
    expect anonymous().send(Server.quilts.one(id)) fails e and e.kind is :signed_out
  })
}

// The x, y and width of a rectangle in a drawing, where a patch is 40 wide.
fn drawn_at(tab: BrowserTab, selector: Str) -> Text {
  ["x", "y", "width"].map(name => tab.attribute(css(selector), name) else "").join(" ")
}

test "the first screen shows each quilt's progress, and what's left of the reader's allowance" {
  play(() => {
    Scene { ann, dee, .. } = scene_under_way()
    tab = dee.open_tab("/")
    expect tab.texts(css(".quilt-card p"))
      == ["7 of 20 patches · 2 patterns · 3 quilters", "3 patches left today"]
    expect tab.count(css(".quilt-card .patch")) == 7
    expect ann.open_tab("/").is_visible("1 patch left today")
  })
}

test "a quilt's screen draws its patches, outlines its patterns and adds them up" {
  play(() => {
    Scene { dee, .. } = scene_under_way()
    tab = dee.open_tab("/")
    tab.click("Spring")
    expect tab.texts(css(".totals dd")) == ["7 of 20", "2", "28"]
    for (place, corners) in [("40 0", "0,0 40,0 0,40"), ("80 0", "0,0 40,0 40,40")] {
      patch: Text = ".board .patch[transform='translate({place})']"
      expect tab.attribute(css("{patch} polygon"), "points") == corners
      expect tab.attribute(css("{patch} polygon"), "fill") == "url(#fabric-linen)"
      expect tab.attribute(css("{patch} rect"), "fill") == "url(#fabric-indigo)"
    }

    expect tab.count(css(".outline")) == 2

    // They overlap, so the second has another thread, and runs further in.
    expect drawn_at(tab, ".outline .thread-0") == "43 3 74"
    expect drawn_at(tab, ".outline .thread-1") == "87 7 66"
  })
}

test "the arrow keys move over the quilt, and a patch says who sewed it" {
  play(() => {
    Scene { dee, id, .. } = scene_under_way()
    tab = dee.open_tab("/quilts/{id}")
    tab.focus("Row 1, column 1: empty")
    for key in ["up", "left", "right", "right", "right", "down", "enter"] { tab.press(key) }
    expect tab.is_focused("Row 2, column 4: plain cherry, by Bo")
    expect tab.has_text(css(".patch-label"), "Row 2, column 4 was sewn by Bo")
  })
}

test "the scores credit each contributor, and a name lights up that person's patches" {
  play(() => {
    Scene { dee, id, .. } = scene_under_way()
    tab = dee.open_tab("/quilts/{id}")

    // After the place come the initial, the name, the patches, the patterns and the points.
    expect tab.texts(css("tbody tr")) == ["1 A Ann 3 2 19", "2 B Bo 3 2 9", "3 D Dee 1 0 0"]
    tab.click("Show Dee's patches")
    expect tab.attribute(css(".shade"), "d") == "M0 0H200V160H0zM0 120h40v40h-40z"
    tab.click("Show Dee's patches")
    expect tab.count(css(".shade")) == 0
  })
}

test "each pattern lists its credits, and shows its symmetries on the quilt" {
  play(() => {
    Scene { dee, id, .. } = scene_under_way()
    tab = dee.open_tab("/quilts/{id}")
    tab.click(role(:tab, "Patterns"))
    expect tab.texts(css(".patterns li")) == [
      "2×2 at row 1, column 3 Bo +3 and Ann +1 4 points",
      "2×2 at row 1, column 2 Ann +18 and Bo +6 24 points",
    ]
    expect tab.count(css(".symmetries button")) == 1 + 6
    tab.click(in_row("4 points", "Mirrors top to bottom"))
    expect drawn_at(tab, ".gap") == "80 0 80" and tab.attribute(css(".sign"), "d") == "M0 8H16"
    tab.click("Journal")
    expect tab.count(css(".shade")) == 0
  })
}

test "the journal has the newest patch first, wherever it lies" {
  play(() => {
    Scene { dee, id, .. } = scene_under_way()
    sew_one(dee, id, 1, 1)
    tab = dee.open_tab("/quilts/{id}")
    tab.click("Journal")
    expect tab.texts(css(".journal p"))[..3]
      == ["Dee sewed row 1, column 1", "Dee sewed row 4, column 1", "Bo sewed row 2, column 4"]
    expect tab.texts(css(".journal .badge")) == ["1 pattern", "1 pattern"]
    tab.click("Find patch 1")
    expect tab.has_text(css(".patch-label"), "Row 1, column 2 was sewn by Ann")
  })
}

test "the five newest patterns are outlined, unless the reader asks for others" {
  play(() => {
    Scene { ann, bo, id, .. } = new_scene(small_plan(allowance: 12))

    // The diamond comes first. Then there's a mirror at its side, and five blocks of cherry.
    sew_all([ann, bo], id, ["aL/I aL%I aC bC aC", "aI%L bI/L aC bC aC", ". . bC bC aC"])
    tab = ann.open_tab("/quilts/{id}")
    diamond = css(".outline .thread[x='3'][y='3']")
    expect tab.count(css(".outline")) == 5 and tab.count(diamond) == 0
    for (choice, outlines, diamonds) in [("Best", 5, 1), ("All", 7, 1), ("Off", 0, 0)] {
      tab.click(choice)
      expect tab.count(css(".outline")) == outlines and tab.count(diamond) == diamonds
    }
  })
}

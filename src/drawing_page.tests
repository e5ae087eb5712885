// Drawing and pinning a sketch, through the page.
import test_tabs { becomes_true, BrowserTab, css, role, wait }
import server/scenarios
import ../share/drawings { bordered_diamond, cherry, diamond, drawn }
import ./helpers/quilting { pin_one, sew_all, sew_one, six_color_plan, square_plan }
import ./helpers/scenes { new_scene, Scene }
import ./helpers/tabs { listed, out_of_view, phone_of, space_at, tab_to }
import ./main { play }
import ./quilts

with scenarios, test_tabs

const quarter_turn = "Looks the same after a quarter turn"

// The picker starts with linen top left and indigo bottom right.
fn draw_diamond(tab: BrowserTab, row: Int, column: Int) {
  tab.click("Sketch a block")
  tab.type("Row", "{row}")
  tab.type("Column", "{column}")
  tab.click(quarter_turn)
  tab.click(space_at(row, column))
}

test "one patch and a quarter turn draw a diamond, which is pinned for everyone to see" {
  play(() => {
    Scene { ann, dee, id, .. } = new_scene(square_plan(allowance: 8))
    (anns, tab) = (ann.open_tab("/quilts/{id}"), dee.open_tab("/quilts/{id}"))
    draw_diamond(tab, 1, 1)
    expect tab.is_visible("Worth 24 points") and tab.count(css(".square polygon")) == 4
    expect tab.is_visible("Row 2, column 2: empty, drawn as indigo top left, linen bottom right")
    expect ann.send(Server.quilts.one(id)).sketches.is_empty()

    tab.click("Pin it")
    expect tab.is_visible("8 of 8 left today") and tab.is_focused("Sketch a block")
    expect ann.send(Server.quilts.one(id)).sketched == drawn(diamond).designs
    expect becomes_true(
      3s,
      () => listed(anns) == ["Dee's 2×2 at row 1, column 1 Worth 24 points · 0 of 4 sewn"],
    )
  })
}

test "a drawing starts from what's sewn and sketched, and can be pinned with no patches left" {
  play(() => {
    Scene { ann, dee, id, .. } = new_scene(square_plan(allowance: 8))
    pin_one(ann, id, diamond, 2, 2)
    sew_all([dee], id, ["aC aC aC aC", "", "", "", "", "aL aL aL aL"])
    tab = dee.open_tab("/quilts/{id}")
    expect tab.is_visible("0 of 8 left today")
    tab.click("Sketch a block")
    tab.type("Size", "4")
    expect tab.has_text(css(".advice"), "8 are still blank") and tab.is_visible("Worth 0 points")
    expect tab.is_visible("Row 2, column 1: empty, blank in your drawing")
    for target in [
      "Plain square",
      "Cherry",
      quarter_turn,
      space_at(1, 1),
      space_at(1, 2),
      space_at(1, 3),
    ] {
      tab.click(target)
    }

    expect tab.is_visible("It has 6 symmetries, and scores 96 points if two people sew it.")
    tab.click("Pin it")
    expect ann.send(Server.quilts.one(id)).sketched == drawn(bordered_diamond).designs
    expect listed(tab)[0] == "Dee's 4×4 at row 1, column 1 Worth 96 points · 4 of 16 sewn"
  })
}

test "a refusal gives its reason and keeps the drawing, which can be moved and pinned" {
  play(() => {
    Scene { ann, bo, id, .. } = new_scene()
    tab = ann.open_tab("/quilts/{id}")
    tab.click("Sketch a block")
    tab.click("Pin it")
    expect tab.is_visible("Draw a patch in every space of the block.")
    tab.click("Close")

    draw_diamond(tab, 1, 1)
    sew_one(bo, id, 1, 1, "C")
    tab.click("Pin it")
    expect tab.is_visible("It differs from the patch that's sewn at row 1, column 1.")
    expect becomes_true(3s, () => tab.count(css(".clash")) == 1)
      and tab.is_visible("Worth 24 points")
    expect tab.name_of(space_at(1, 1)).ends_with("but has to be plain cherry")
    expect tab.is_visible("Row 1, column 1 is already sewn or sketched as plain cherry.")

    tab.click("Close")
    tab.click("Sketch a block")
    tab.click(space_at(6, 6))
    expect tab.value("Row") == "1"
    tab.type("Column", "5")
    expect tab.count(css(".clash")) == 0
    tab.click("Pin it")
    expect ann.send(Server.quilts.one(id)).sketched == drawn(diamond, 1, 5).designs
  })
}

test "a new block starts at the chosen space, and moves to another until it's drawn in" {
  play(() => {
    Scene { ann, id, .. } = new_scene()
    tab = ann.open_tab("/quilts/{id}")
    for target in [space_at(2, 3), "Sketch a block"] { tab.click(target) }
    expect (tab.value("Row"), tab.value("Column")) == ("2", "3")
    tab.click(space_at(6, 6))
    expect (tab.value("Row"), tab.value("Column")) == ("5", "5")
    tab.type("Size", "6")
    expect (tab.value("Row"), tab.value("Column")) == ("1", "1")
    tab.click(space_at(6, 6))
    expect tab.has_text(css(".advice"), "35 are")
    tab.click("Start over")
    expect tab.has_text(css(".advice"), "36 are")
  })
}

fn place_of_block(tab: BrowserTab) -> List<Text> {
  ["Size", "Row", "Column"].map(field => tab.value(field))
}

test "finding a patch from the journal points out its space, and neither moves a block nor draws" {
  play(() => {
    Scene { ann, bo, id, .. } = new_scene()
    for i in [1, 5] { sew_one(bo, id, i, i, "C") }
    tab = ann.open_tab("/quilts/{id}")
    pointed_out = css(".board [aria-selected=true] button")
    for target in ["Sketch a block", "Journal", "Find patch 2"] { tab.click(target) }
    expect place_of_block(tab) == ["2", "1", "1"]
    expect tab.name_of(pointed_out) == "Row 5, column 5: plain cherry, by Bo"

    for target in ["Plain square", "Cherry", quarter_turn, space_at(1, 2)] { tab.click(target) }
    expect tab.count(pointed_out) == 0
    for target in ["Indigo", "Find patch 1"] { tab.click(target) }
    expect tab.name_of(pointed_out) == "Row 1, column 1: plain cherry, by Bo, drawn as plain cherry"
    tab.click("Pin it")
    expect listed(tab) == ["Ann's 2×2 at row 1, column 1 Worth 4 points · 1 of 4 sewn"]
    expect ann.send(Server.quilts.one(id)).sketched == drawn(cherry).designs
  })
}

// Where the block is, and what's drawn in the four spaces where it starts.
fn work_in_hand(tab: BrowserTab) -> List<Text> {
  spaces = List.filled_by(4, i => tab.name_of(space_at(1 + i / 2, 1 + i % 2)))
  place_of_block(tab) + spaces
}

// This presses whatever buttons it finds, so it also covers one that's added later.
test "nothing that's looked up in a list changes a drawing, or the place of an empty block" {
  set_time_limit(3m)
  play(() => {
    Scene { ann, bo, dee, id, .. } = new_scene()
    sew_all([ann, bo], id, ["aC", "", "", ". . . . aC bC", ". . . . aC bL"])
    sew_all([ann, bo], id, ["", "", "", "aL aC", "bL bC"])
    pin_one(dee, id, ["C C", "C C"], 1, 4)
    tab = ann.open_tab("/quilts/{id}")
    for target in ["Sketch a block", "Plain square", "Cherry"] { tab.click(target) }
    if each(true, false) { tab.click(space_at(1, 2)) }
    tab.click("Indigo")
    before = work_in_hand(tab)
    for list in tab.texts(role(:tab)) {
      tab.click(role(:tab, list))
      tab.focus(css(".sketches"))
      tab.press("tab")
      var pressed = 0
      while tab.count(css(".lists :focus")) == 1 {
        if tab.count(css(".actions :focus")) == 0 {
          tab.press("enter")
          pressed += 1
          expect work_in_hand(tab) == before
        }

        tab.press("tab")
      }

      expect pressed >= 4
    }
  })
}

test "sewing the rest leaves a drawing open and sketches hidden, and pinning shows them again" {
  play(() => {
    Scene { ann, id, .. } = new_scene().with_diamond_begun()
    tab = ann.open_tab("/quilts/{id}")
    for target in ["Show sketches", space_at(4, 4), "Sketch a block"] { tab.click(target) }
    for target in ["Plain square", "Cherry", quarter_turn, space_at(4, 4)] { tab.click(target) }
    for target in ["Sew the rest of Dee's 2×2 at row 1, column 1", "Sew 3 patches"] {
      tab.click(target)
    }

    expect tab.has_text(
      css(".toast"),
      "You sewed 3 patches, which scored 24 points, 18 of them yours.",
    )
    expect place_of_block(tab) == ["2", "4", "4"] and not tab.is_checked("Show sketches")

    tab.click("Pin it")
    expect tab.is_checked("Show sketches") and tab.is_visible("9 of 12 left today")
    expect listed(tab) == ["Ann's 2×2 at row 4, column 4 Worth 4 points · 0 of 4 sewn"]
    expect ann.send(Server.quilts.one(id)).sketched == drawn(cherry, 4, 4).designs
  })
}

test "a sketch is pinned once, whatever the network does" {
  set_time_limit(3m)
  play(() => {
    Scene { ann, id, .. } = new_scene()
    tab = ann.open_tab("/quilts/{id}")
    draw_diamond(tab, 1, 1)
    tab.set_network(each(:lost_request(1), :lost_reply(1), :repeat(5s)))
    tab.click("Pin it")
    wait(45s)
    expect listed(tab).size == 1 and not tab.has_text(css("body"), "already sketched")
  })
}

test "a sketch is drawn and pinned on a phone, and then followed with everything in view" {
  set_time_limit(3m)
  play(() => {
    Scene { id, .. } = new_scene(six_color_plan(16, 16))
    tab = phone_of("Ann", "/quilts/{id}")
    tab.click("Sketch a block")
    expect out_of_view(tab, [css(".board"), css(".place"), css(".repeats"), css(".choices")]) == []
    tab.click("Pin it")
    expect out_of_view(tab, [css(".form-error")]) == []
    for target in [space_at(16, 16), quarter_turn, space_at(15, 15)] { tab.tap(target) }
    expect not tab.overflows_horizontally(css("html"))
    tab.click("Pin it")
    expect listed(tab) == ["Ann's 2×2 at row 15, column 15 Worth 24 points · 0 of 4 sewn"]

    for target in [space_at(16, 16), "Teal"] { tab.tap(target) }
    expect out_of_view(tab, [css(".board"), css(".choices"), "Sew it in"]) == []
  })
}

test "a sketch is drawn and pinned with the keyboard alone" {
  set_time_limit(3m)
  play(() => {
    Scene { ann, id, .. } = new_scene(six_color_plan(16, 16))
    tab = ann.open_tab("/quilts/{id}")
    tab_to(tab, "tab", "Sketch a block")
    tab.press("enter")
    tab_to(tab, "tab", "Column")
    tab.press("down")
    tab_to(tab, "tab", role(:button, quarter_turn))
    tab.press("space")
    tab_to(tab, "shift+tab", space_at(1, 1))
    for key in ["right", "enter"] { tab.press(key) }
    tab_to(tab, "tab", "Pin it")
    tab.press("enter")
    expect ann.send(Server.quilts.one(id)).sketched == drawn(diamond, 1, 2).designs
  })
}

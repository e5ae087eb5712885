// Following sketches, through the page.
import calls { Seen }
import test_tabs { becomes_true, BrowserTab, css, role, wait }
import server/scenarios { kill, start }
import ../share/drawings { bordered_diamond, cherry, diamond, hourglass }
import ./helpers/accounts { id_of }
import ./helpers/quilting { binding_of, left_for, pin_one, sew_all, square_plan }
import ./helpers/scenes { new_scene, Scene }
import ./helpers/tabs { listed, space_at }
import ./main { play }
import ./people

with scenarios, test_tabs

test "sketches show in the empty spaces and in a list as they change, and a reader can hide them" {
  play(() => {
    Scene { ann, bo, dee, id, .. } = new_scene()
    tab = bo.open_tab("/quilts/{id}")
    expect tab.has_text(css(".sketches"), "None is open")
    pin_one(dee, id, bordered_diamond)
    pin_one(ann, id, diamond, 2, 2)
    sew_all([ann], id, ["aC", ". aL/I", "", "", ". . . . aC"])
    expect becomes_true(
      3s,
      () => listed(tab) == [
        "Ann's 2×2 at row 2, column 2 Worth 24 points · 1 of 4 sewn",
        "Dee's 4×4 at row 1, column 1 Worth 96 points · 2 of 16 sewn",
      ],
    )

    expect tab.count(css(".scrap")) == 14 and tab.count(css(".board .patch")) == 3
    expect tab.attribute(css(".scrap[transform='translate(80 40)'] polygon"), "points")
      == "0,0 40,0 40,40"
    expect tab.is_visible("Row 2, column 3: empty, sketched as linen top right, indigo bottom left")
    expect tab.is_visible("Row 1, column 1: plain cherry, by Ann")

    tab.click("Show sketches")
    expect tab.count(css(".scrap")) == 0 and tab.is_visible("Row 2, column 3: empty")
    tab.click("Show Ann's 2×2 at row 2, column 2")
    expect tab.count(css(".scrap")) == 14 and tab.count(css(".shade")) == 1

    sew_all([ann], id, ["", ". . aL%I", ". aI%L aI/L"])
    expect becomes_true(3s, () => {
      listed(tab) == ["Dee's 4×4 at row 1, column 1 Worth 96 points · 5 of 16 sewn"]
    })
  })
}

test "a sketch is taken down from the list, by those who may" {
  play(() => {
    Scene { cora, ann, bo, id, .. } = new_scene()
    pin_one(ann, id, diamond)
    button = "Take down Ann's 2×2 at row 1, column 1"
    (onlooker, tab) = (bo.open_tab("/quilts/{id}"), each(ann, cora).open_tab("/quilts/{id}"))
    expect listed(onlooker).size == 1 and not onlooker.is_visible(button)
    tab.click(button)
    tab.click("Take it down")
    expect becomes_true(
      3s,
      () => listed(onlooker).is_empty() and onlooker.count(css(".scrap")) == 0,
    )
  })
}

test "a bound quilt says who sketched a pattern, by their name now, and shows no open sketch" {
  play(() => {
    Scene { admin, cora, ann, bo, dee, id } = new_scene()
    pin_one(dee, id, diamond)
    pin_one(ann, id, cherry, 5, 5)
    pin_one(bo, id, diamond, 5, 1)
    sew_all([ann, bo], id, ["aL/I aL%I aC", "aI%L bI/L aC", "", "", "bL/I . . . bL"])
    cora.send(binding_of(id, 8, told: 1))
    admin.send(Server.people.set_disabled(id_of(admin, "dee"), true))
    admin.send(Server.people.clear_name(id_of(admin, "dee"), Seen.of("Dee")))
    kill()
    start([])

    tab = ann.open_tab("/quilts/{id}")
    expect tab.count(css(".scrap, .sketches")) == 0 and tab.count(css(".board .patch")) == 8
    tab.click("Journal")
    expect tab.texts(css(".journal .ending"))
      == ["It spoiled Ann's 2×2 sketch.", "It finished Former quilter's 2×2 sketch."]
    tab.click(role(:tab, "Patterns"))
    expect tab.texts(css(".patterns li")) == [
      "2×2 at row 1, column 2 Ann +3 and Bo +1 4 points",
      "2×2 at row 1, column 1 Ann +18 and Bo +6 Sketched by Former quilter 24 points",
    ]

    tab.type("Patches shown", "2")
    expect tab.count(css(".scrap")) == 0 and not tab.has_text(css("main"), "Sketched by")
    tab.visit("/gallery")
    expect tab.count(css(".quilt-card .patch")) == 8 and tab.count(css(".scrap")) == 0
  })
}

test "choosing a sketched space sets the patch, so two people finish a sketch without the picker" {
  play(() => {
    Scene { ann, bo, dee, id, .. } = new_scene()
    (anns, bos) = (ann.open_tab("/quilts/{id}"), bo.open_tab("/quilts/{id}"))
    pin_one(dee, id, diamond)
    pin_one(dee, id, cherry, 5, 5)
    expect becomes_true(3s, () => listed(anns).size == 2)
    anns.click(space_at(5, 5))
    expect anns.is_checked("Plain square") and anns.is_checked("Cherry")

    for (tab, row, column) in [(anns, 1, 1), (anns, 1, 2), (anns, 2, 1), (bos, 2, 2)] {
      tab.click(space_at(row, column))
      tab.click("Sew it in")
      wait(2s)
    }

    expect listed(anns) == ["Dee's 2×2 at row 5, column 5 Worth 4 points · 0 of 4 sewn"]
    expect anns.texts(css("tbody tr")) == ["1 A Ann 3 1 18", "2 B Bo 1 1 6"]
    anns.click(role(:tab, "Patterns"))
    expect anns.texts(css(".patterns li"))
      == ["2×2 at row 1, column 1 Ann +18 and Bo +6 Sketched by Dee 24 points"]
  })
}

fn try_cherry(tab: BrowserTab, row: Int, column: Int) {
  for target in [space_at(row, column), "Plain square", "Cherry", "Sew it in"] { tab.click(target) }
}

test "a different patch is only sewn after a warning of whose sketches it spoils" {
  play(() => {
    Scene { ann, bo, dee, id, .. } = new_scene(square_plan(allowance: 8))
    pin_one(ann, id, diamond)
    pin_one(bo, id, hourglass, 1, 2)
    (tab, hides) = (dee.open_tab("/quilts/{id}"), each(false, true))
    if hides { tab.click("Show sketches") }
    tab.type("Note", "Sorry")
    try_cherry(tab, 1, 2)
    expect tab.is_visible("It would spoil Ann's 2×2 sketch and Bo's 2×2 sketch, for good.")
    tab.click("Go back")
    expect left_for(dee, id) == 8 and tab.value("Note") == "Sorry"
    expect tab.has_text(css(".forecast"), "would spoil 2 sketches")

    try_cherry(tab, 1, 1)
    expect tab.is_visible("It would spoil Ann's 2×2 sketch, for good.")
    tab.click("Sew it anyway")
    if hides { tab.click("Show sketches") }
    expect tab.is_visible("Row 2, column 1: empty") and tab.count(css(".scrap")) == 4
    expect listed(tab) == ["Bo's 2×2 at row 1, column 2 Worth 12 points · 0 of 4 sewn"]
    tab.click("Journal")
    expect tab.texts(css(".journal p, .journal q"))
      == ["Dee sewed row 1, column 1", "It spoiled Ann's 2×2 sketch.", "Sorry"]
  })
}

test "a sketch that comes while someone is being warned is warned of too" {
  play(() => {
    Scene { ann, bo, id, .. } = new_scene(square_plan(allowance: 8))
    pin_one(ann, id, diamond)
    tab = ann.open_tab("/quilts/{id}")
    try_cherry(tab, 1, 2)
    pin_one(bo, id, hourglass, 1, 2)
    expect becomes_true(3s, () => tab.count(css(".scrap")) == 6)
    tab.click("Sew it anyway")
    expect tab.is_visible("It would spoil your own 2×2 sketch and Bo's 2×2 sketch, for good.")
    expect left_for(ann, id) == 8
  })
}

test "a patch is sewn without a question if its page didn't have the sketch" {
  play(() => {
    Scene { ann, dee, id, .. } = new_scene()
    tab = dee.open_tab("/quilts/{id}")
    tab.set_network(:late_request(2s))
    try_cherry(tab, 5, 5)
    pin_one(ann, id, diamond, 5, 5)
    tab.set_network(:ok)
    wait(10s)
    tab.click("Journal")
    expect tab.texts(css(".journal p"))
      == ["Dee sewed row 5, column 5", "It spoiled Ann's 2×2 sketch."]
  })
}

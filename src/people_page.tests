// Disabling someone and clearing their name, through the page.
import test_tabs { BrowserTab, css, role, wait }
import server/scenarios { kill, start }
import ../share/grids { at, design }
import ../share/plans { Plan }
import ./helpers/accounts { rename, signed_in }
import ./helpers/quilting { binding_of, sew_all, small_plan }
import ./helpers/scenes { new_scene, Scene }
import ./main { play }
import ./quilts
import ./sewing

with scenarios, test_tabs

// Cora has bound a quilt whose one pattern earned Ann 3 points and Bo 1. Ann has left a note.
fn bound_with_a_note() -> Scene {
  scene = new_scene(Plan { ..small_plan(), columns: 4 })
  Scene { cora, ann, bo, id, .. } = scene
  _ = ann.send(Server.sewing.sew(id, at(1, 1), design("L"), "Hello"))
  sew_all([ann, bo], id, [". aL", "aL bL"])
  cora.send(binding_of(id, 4))
  scene
}

fn disable_and_clear(office: BrowserTab, email: Str) {
  office.click("Disable {email}")
  office.click("Clear name of {email}")
  office.click("Clear it")
}

fn marked_disabled(tab: BrowserTab) -> List<Text> {
  tab.texts(css("main li > div")).filter(row => row.contains("Disabled"))
}

test "the list says who is disabled until they're enabled, even to a curator who can't do that" {
  play(() => {
    Scene { admin, cora, .. } = new_scene()
    office = admin.open_tab("/people")
    expect marked_disabled(office) == []
    office.click("Disable bo@example.com")
    expect marked_disabled(office) == ["Bo (bo@example.com) Disabled member"]

    office.click("Make bo@example.com curator")
    onlooker = cora.open_tab("/people")
    expect marked_disabled(onlooker) == ["Bo (bo@example.com) Disabled curator"]
    expect not onlooker.is_visible("Enable bo@example.com")
    office.click("Enable bo@example.com")
    expect marked_disabled(office) == []
  })
}

test "only an admin is offered to clear a name, once its owner is disabled, and is asked first" {
  play(() => {
    Scene { admin, cora, .. } = new_scene()
    (office, offers) = (admin.open_tab("/people"), css("button", text: "Clear name"))
    expect office.count(offers) == 0
    office.click("Disable ann@example.com")
    expect (office.count(offers), cora.open_tab("/people").count(offers)) == (1, 0)

    office.click("Clear name of ann@example.com")
    office.click("Cancel")
    expect office.has_text(css("main ul"), "Ann (ann@example.com)")
    office.click("Clear name of ann@example.com")
    office.click("Clear it")
    expect office.has_text(css("main ul"), "Former quilter (ann@example.com)")
    expect office.count(offers) == 0
  })
}

test "a cleared name is gone from a bound quilt, and nothing else is, even after a restart" {
  play(() => {
    Scene { admin, bo, id, .. } = bound_with_a_note()
    var expected = bo.send(Server.quilts.one(id))
    for edit entry in expected.history[..3] { entry.quilter = "Former quilter" }
    disable_and_clear(admin.open_tab("/people"), "ann@example.com")
    if each(false, true) {
      kill()
      start([])
    }

    expect bo.send(Server.quilts.one(id)) == expected
    tab = bo.open_tab("/gallery")
    expect tab.is_visible("Top score: Former quilter, with 3 points")
    tab.click("Spring")
    expect tab.texts(css("tbody tr")) == ["1 Fq Former quilter 3 1 3", "2 B Bo 1 1 1"]
    tab.click(role(:tab, "Patterns"))
    expect tab.is_visible("Former quilter +3 and Bo +1")
    tab.click("Journal")
    expect tab.texts(css(".journal strong"))
      == ["Bo", "Former quilter", "Former quilter", "Former quilter"]
    expect tab.texts(css(".journal q")) == ["Hello"]
    tab.click("Replay")
    tab.type("Patches shown", "2")
    wait(1s)
    expect tab.is_visible("Patch 2 of 4, by Former quilter on Mar 1, 2027")
  })
}

test "two former quilters keep their own points, and one who comes back can be named again" {
  play(() => {
    Scene { admin, cora, id, .. } = bound_with_a_note()
    office = admin.open_tab("/people")
    for email in ["ann@example.com", "bo@example.com"] { disable_and_clear(office, email) }
    tab = cora.open_tab("/quilts/{id}")
    expect tab.texts(css("tbody tr")) == ["1 Fq Former quilter 3 1 3", "2 Fq Former quilter 1 1 1"]

    office.click("Enable ann@example.com")
    rename(signed_in("ann"), "Ann")
    tab.reload()
    expect tab.texts(css("tbody tr")) == ["1 A Ann 3 1 3", "2 Fq Former quilter 1 1 1"]

    disable_and_clear(office, "cora@example.com")
    office.visit("/quilts/{id}")
    expect office.is_visible("Sewn by 2 quilters, and bound by Former quilter on Mar 1, 2027.")
  })
}

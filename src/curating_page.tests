// Starting, renaming, binding and discarding a quilt, through the page.
import test_tabs { becomes_true, BrowserTab, css, wait }
import server/scenarios { TestClient }
import ../share/drawings { diamond }
import ../share/plans { Plan }
import ./curating
import ./helpers/accounts { id_of, joined }
import ./helpers/quilting {
  binding_of, pin_one, pinning, sew_all, sew_one, small_plan, start_quilt,
}
import ./helpers/scenes { new_scene, Scene, scene_under_way }
import ./main { play }
import ./quilts
import ./sketching
import ./people

with scenarios, test_tabs

// ## Starting

test "a curator starts a quilt with a size, colors, an allowance and a time zone" {
  play(() => {
    cora = joined("Cora", :curator)
    tab = cora.open_tab("/")
    tab.click("Start a quilt")
    tab.type("Title", "Spring")
    tab.type("Rows", "6")
    tab.type("Columns", "9")
    tab.type("Patches a day", "2")
    tab.click("Cherry")
    tab.click("Sage")
    tab.type("Time zone", "new y")
    tab.click("America/New York")
    expect tab.has_text(css("figcaption"), "its 54 spaces in 6 days")
    expect tab.count(css(".sampler .patch")) == 54
    tab.click("Put it on the frame")

    [quilt] = cora.send(Server.quilts.in_progress()) else never
    expect quilt.title == "Spring" and tab.address() == "/quilts/{quilt.id}"
    expect quilt.plan == Plan {
      rows: 6,
      columns: 9,
      palette: [:linen, :indigo, :sage],
      allowance: 2,
      time_zone: "America/New_York",
    }
  })
}

test "a curator's mistakes are explained" {
  play(() => {
    cora = joined("Cora", :curator)
    tab = cora.open_tab("/start")
    tab.type("Title", "Spring")
    tab.type("Rows", "17")
    tab.click("Cherry")
    tab.click("Linen")
    tab.click("Put it on the frame")
    expect tab.is_visible("Choose a number from 4 to 16.")
    expect tab.is_visible("Choose from 2 to 6 different colors.")
    expect cora.send(Server.curating.start("Mars", small_plan(time_zone: "Mars/Olympus"))) fails e
      and e.message == "Choose a time zone from the list."
    expect cora.send(Server.quilts.in_progress()).is_empty()
  })
}

test "a member can't start a quilt" {
  play(() => {
    ann = joined("Ann")
    expect not ann.open_tab("/").is_visible("Start a quilt")
    expect start_quilt(ann, "Mine") fails e and e.kind is :forbidden
  })
}

// ## Renaming, discarding and binding

test "a curator renames a quilt, and discards it while it's empty" {
  play(() => {
    Scene { cora, id, .. } = new_scene(small_plan())
    tab = cora.open_tab("/quilts/{id}")
    tab.click("Rename")
    tab.type("Title", "Summer")
    tab.click("Save")
    expect tab.texts(css("h1")) == ["Summer"]
    tab.click("Discard")
    tab.click("Discard it")
    expect tab.address() == "/" and tab.is_visible("Nothing is on the frame")
    tab.click("Gallery")
    expect tab.is_visible("The walls are bare")
  })
}

test "a curator is stopped once if a patch comes while they're deciding to bind" {
  play(() => {
    Scene { cora, dee, id, .. } = scene_under_way()
    tab = cora.open_tab("/quilts/{id}")
    tab.click("Bind the quilt")
    sew_one(dee, id, 4, 5)
    wait(3s)
    tab.click("Bind it")
    expect tab.has_text(css("dialog"), "has changed since")
      and tab.is_visible("12 spaces will stay empty.")
    wait(1s)
    tab.click("Bind it")
    expect tab.count(css(".quilt-label")) == 1
  })
}

test "a patch that comes during the question stops discarding, and binding is offered in its place" {
  play(() => {
    Scene { cora, ann, id, .. } = new_scene()
    tab = ask(cora, id, "Discard")
    expect tab.is_visible("Nobody has sewn into it yet.")
    sew_one(ann, id, 1, 1, "C")
    expect becomes_true(10s, () => not tab.is_visible("Nobody has sewn into it yet."))
    wait(1s)
    tab.click("Discard it")
    expect tab.is_visible("Someone has sewn into this quilt, so it can't be discarded.")
    tab.click("Cancel")
    expect tab.texts(css(".totals dd")) == ["1 of 36", "0", "0"]
    expect tab.is_visible("Bind the quilt") and not tab.is_visible("Discard")
  })
}

test "a dedication may have 200 characters, and no more" {
  play(() => {
    Scene { cora, ann, id, .. } = new_scene()
    sew_one(ann, id, 1, 1, "C")
    tab = ask(cora, id, "Bind the quilt")
    tab.type("Dedication (optional)", "a".repeat(201))
    tab.click("Bind it")
    expect tab.is_visible("Keep it to 200 characters.")
    expect ann.send(Server.quilts.one(id)).label is none
    tab.type("Dedication (optional)", "a".repeat(200))
    tab.click("Bind it")
    expect tab.texts(css(".quilt-label .dedication")) == ["a".repeat(200)]
  })
}

test "a curator who is made a member can only sew, until they get the role back" {
  play(() => {
    Scene { admin, cora, ann, dee, id, .. } = new_scene()
    pin_one(dee, id, diamond)
    sew_one(ann, id, 4, 1, "C")
    tab = cora.open_tab("/quilts/{id}")
    offers = ["Rename", "Bind the quilt", "People", "Take down Dee's 2×2 at row 1, column 1"]
    admin.send(Server.people.set_role(id_of(admin, "cora"), :member))
    expect becomes_true(10s, () => not offers.any(it => tab.is_visible(it)))
    expect tab.is_visible("Plain square") and tab.is_visible("Sew it in")
    expect cora.send(binding_of(id, 1, told: 1)) fails e and e.kind is :forbidden

    admin.send(Server.people.set_role(id_of(admin, "cora"), :curator))
    expect becomes_true(10s, () => offers.all(it => tab.is_visible(it)))
    for target in ["Bind the quilt", "Bind it"] { tab.click(target) }
    expect tab.texts(css(".quilt-label p"))
      == ["Sewn by 1 quilter, and bound by Cora on Mar 1, 2027.", "Nobody scored"]
  })
}

// ## What the questions say of sketches

const one_will_go = "1 open sketch will be taken down"

fn ask(curator: TestClient, id: Str, button: Str) -> BrowserTab {
  tab = curator.open_tab("/quilts/{id}")
  tab.click(button)
  tab
}

fn confirm_while_offline(tab: BrowserTab, button: Str, meanwhile: fn()) {
  tab.set_network(:offline)
  meanwhile()
  tab.click(button)
  wait(2s)
  tab.set_network(:ok)
  wait(10s)
}

// How many open sketches each open quilt has.
fn open_sketches(member: TestClient) -> List<Int> {
  member.send(Server.quilts.in_progress())
    .map(quilt => member.send(Server.quilts.one(quilt.id)).sketches.size)
}

test "a curator is told of the sketches that would go with discarding or binding" {
  play(() => {
    Scene { cora, ann, id, .. } = new_scene()
    pin_one(ann, id, diamond)
    tab = cora.open_tab("/quilts/{id}")
    tab.click("Discard")
    expect tab.has_text(css("dialog"), "1 open sketch will be taken down.")
    tab.press("escape")
    sew_all([ann], id, ["aL/I"])
    wait(3s)
    tab.click("Bind the quilt")
    expect tab.has_text(css("dialog"), "1 open sketch will be taken down.")
  })
}

test "the question about discarding hears of a new sketch, and one confirmation is then enough" {
  play(() => {
    Scene { cora, dee, id, .. } = new_scene()
    tab = ask(cora, id, "Discard")
    pin_one(dee, id, diamond)
    expect becomes_true(10s, () => tab.has_text(css("dialog"), one_will_go))
    wait(1s)
    tab.click("Discard it")
    expect open_sketches(dee) == [] and tab.address() == "/"
  })
}

test "a sketch that the curator's page hadn't heard of stops discarding once" {
  play(() => {
    Scene { cora, dee, id, .. } = new_scene()
    tab = ask(cora, id, "Discard")
    confirm_while_offline(tab, "Discard it", () => pin_one(dee, id, diamond))
    expect open_sketches(dee) == [1] and tab.has_text(css("dialog"), one_will_go)
    tab.click("Discard it")
    expect open_sketches(dee) == [] and tab.address() == "/"
  })
}

test "a sketch that the curator's page hadn't heard of stops binding once, and the dedication stays" {
  play(() => {
    Scene { cora, ann, dee, id, .. } = new_scene()
    sew_one(ann, id, 1, 1, "C")
    tab = ask(cora, id, "Bind the quilt")
    tab.type("Dedication (optional)", "For Dee")
    confirm_while_offline(tab, "Bind it", () => pin_one(dee, id, diamond, 3, 3))
    expect open_sketches(dee) == [1] and tab.has_text(css("dialog"), one_will_go)
    expect tab.value("Dedication (optional)") == "For Dee"
    tab.click("Bind it")
    expect dee.send(Server.quilts.one(id)).label?.dedication == "For Dee"
  })
}

test "fewer sketches than the curator was told of don't stop binding" {
  play(() => {
    Scene { cora, ann, dee, id, .. } = new_scene()
    sew_one(ann, id, 1, 1, "C")
    taking_down = Server.sketching.take_down(id, dee.send(pinning(id, diamond, 3, 3)))
    tab = ask(cora, id, "Bind the quilt")
    expect tab.has_text(css("dialog"), one_will_go)
    confirm_while_offline(tab, "Bind it", () => dee.send(taking_down))
    expect dee.send(Server.quilts.one(id)).label is not none
  })
}

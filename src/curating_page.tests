// What a curator is told of the sketches that go with discarding or binding, through the page.
import test_tabs { becomes_true, BrowserTab, css, wait }
import server/scenarios { TestClient }
import ../share/drawings { diamond }
import ./helpers/quilting { pin_one, pinning, sew_one }
import ./helpers/scenes { new_scene, Scene }
import ./main { play }
import ./quilts
import ./sketching

with scenarios, test_tabs

const one_will_go = "1 open sketch will be taken down"

fn ask(curator: TestClient, id: Str, button: Str) -> BrowserTab {
  tab = curator.open_tab("/quilts/{id}")
  tab.click(button)
  tab
}

fn confirm_while_offline(tab: BrowserTab, button: Str, meanwhile: fn()) {
  tab.set_network(:offline)
  meanwhile()
  tab.click(button)
  wait(2s)
  tab.set_network(:ok)
  wait(10s)
}

// How many open sketches each open quilt has.
fn open_sketches(member: TestClient) -> List<Int> {
  member.send(Server.quilts.in_progress())
    .map(quilt => member.send(Server.quilts.one(quilt.id)).sketches.size)
}

test "the question about discarding hears of a new sketch, and one confirmation is then enough" {
  play(() => {
    Scene { cora, dee, id, .. } = new_scene()
    tab = ask(cora, id, "Discard")
    pin_one(dee, id, diamond)
    expect becomes_true(10s, () => tab.has_text(css("dialog"), one_will_go))
    wait(1s)
    tab.click("Discard it")
    expect open_sketches(dee) == [] and tab.address() == "/"
  })
}

test "a sketch that the curator's page hadn't heard of stops discarding once" {
  play(() => {
    Scene { cora, dee, id, .. } = new_scene()
    tab = ask(cora, id, "Discard")
    confirm_while_offline(tab, "Discard it", () => pin_one(dee, id, diamond))
    expect open_sketches(dee) == [1] and tab.has_text(css("dialog"), one_will_go)
    tab.click("Discard it")
    expect open_sketches(dee) == [] and tab.address() == "/"
  })
}

test "a sketch that the curator's page hadn't heard of stops binding once, and the dedication stays" {
  play(() => {
    Scene { cora, ann, dee, id, .. } = new_scene()
    sew_one(ann, id, 1, 1, "C")
    tab = ask(cora, id, "Bind the quilt")
    tab.type("Dedication (optional)", "For Dee")
    confirm_while_offline(tab, "Bind it", () => pin_one(dee, id, diamond, 3, 3))
    expect open_sketches(dee) == [1] and tab.has_text(css("dialog"), one_will_go)
    expect tab.value("Dedication (optional)") == "For Dee"
    tab.click("Bind it")
    expect dee.send(Server.quilts.one(id)).label?.dedication == "For Dee"
  })
}

test "fewer sketches than the curator was told of don't stop binding" {
  play(() => {
    Scene { cora, ann, dee, id, .. } = new_scene()
    sew_one(ann, id, 1, 1, "C")
    taking_down = Server.sketching.take_down(id, dee.send(pinning(id, diamond, 3, 3)))
    tab = ask(cora, id, "Bind the quilt")
    expect tab.has_text(css("dialog"), one_will_go)
    confirm_while_offline(tab, "Bind it", () => dee.send(taking_down))
    expect dee.send(Server.quilts.one(id)).label is not none
  })
}

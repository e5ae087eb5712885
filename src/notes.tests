import test_tabs { css }
import server/scenarios { wait }
import ../share/grids { at, design }
import ./helpers/accounts { joined }
import ./helpers/quilting { binding_of, left_for, small_plan }
import ./helpers/scenes { new_scene, Scene }
import ./main { play }
import ./quilts
import ./sewing

with scenarios, test_tabs

const corner = at(1, 1)

test "a note goes with its patch for others to read, until its writer takes it back" {
  play(() => {
    Scene { ann, bo, id, .. } = new_scene(small_plan())
    writer = ann.open_tab("/quilts/{id}")
    writer.click("Row 1, column 1: empty")
    writer.type("Note", "Rain in Lisbon")
    writer.click("Sew it in")
    expect writer.value("Note") == ""

    reader = bo.open_tab("/quilts/{id}")
    reader.click("Journal")
    reader.click("Find patch 1")
    expect reader.texts(css("q")) == ["Rain in Lisbon", "Rain in Lisbon"]
    expect not reader.is_visible("Remove note")

    writer.click("Remove note")
    writer.click("Remove it")
    expect bo.send(Server.quilts.one(id)).history[0].note is none and left_for(ann, id) == 2
  })
}

test "the quilt's own curator can remove a note, even after binding, and other people can't" {
  play(() => {
    Scene { cora, ann, bo, id, .. } = new_scene(small_plan())
    _ = ann.send(Server.sewing.sew(id, corner, design("L"), "Oops"))
    cora.send(binding_of(id, 1))
    for other in [bo, joined("Di", :curator)] {
      expect other.send(Server.notes.remove(id, corner)) fails e and e.kind is :forbidden
    }

    cora.send(Server.notes.remove(id, corner))
    expect ann.send(Server.quilts.one(id)).history[0].note is none
  })
}

test "a note with the day's last patch is saved, and one that's too long is explained" {
  play(() => {
    Scene { ann, id, .. } = new_scene(small_plan(allowance: 1))
    tab = ann.open_tab("/quilts/{id}")
    tab.click("Row 1, column 1: empty")
    tab.type("Note", "a".repeat(141))
    tab.click("Sew it in")
    expect tab.is_visible("Keep your note to 140 characters.")
    tab.type("Note", "Good night")
    tab.set_network(each(:ok, :lost_reply(1)))
    tab.click("Sew it in")
    wait(45s)

    // The form has gone, and no notice quotes the note as lost.
    expect tab.is_visible("0 of 1 left today")
    expect tab.screen().lines().count(line => line.contains("Good night")) == 1
  })
}

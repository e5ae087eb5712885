import calls { ExportCall }
import test_tabs { css }
import server/scenarios { TestClient }
import ./helpers/accounts { joined }
import ./helpers/quilting {
  binding_of, left_for, sew_one, sewing_of, small_plan, start_quilt, start_with_a_patch,
}
import ./helpers/races { at_once }
import ./helpers/scenes { new_scene, Scene }
import ./main { play }
import ./quilts

test "a curator starts a quilt with a size, colors, an allowance and a time zone"
    with scenarios, test_tabs {
  play(() => {
    cora = joined("Cora", :curator)
    tab = cora.open_tab("/")
    tab.click("Start a quilt")
    tab.type("Title", "Spring")
    tab.type("Rows", "6")
    tab.type("Columns", "9")
    tab.type("Patches a day", "2")
    tab.click("Cherry")
    tab.click("Sage")
    tab.type("Time zone", "new y")
    tab.click("America/New York")
    expect tab.has_text(css("figcaption"), "its 54 spaces in 6 days")
    expect tab.count(css(".sampler .patch")) == 54
    tab.click("Put it on the frame")

    [quilt] = cora.send(Server.quilts.in_progress()) else never
    expect quilt.title == "Spring" and tab.address() == "/quilts/{quilt.id}"
    expect quilt.plan == Plan {
      rows: 6,
      columns: 9,
      palette: [:linen, :indigo, :sage],
      allowance: 2,
      time_zone: "America/New_York",
    }
  })
}

test "a curator's mistakes are explained" with scenarios, test_tabs {
  play(() => {
    cora = joined("Cora", :curator)
    tab = cora.open_tab("/start")
    tab.type("Title", "Spring")
    tab.type("Rows", "17")
    tab.click("Cherry")
    tab.click("Linen")
    tab.click("Put it on the frame")
    expect tab.is_visible("Choose a number from 4 to 16.")
    expect tab.is_visible("Choose from 2 to 6 different colors.")
    expect cora.send(Server.curating.start("Mars", small_plan(time_zone: "Mars/Olympus"))) fails e
      and e.message == "Choose a time zone from the list."
    expect cora.send(Server.quilts.in_progress()).is_empty()
  })
}

test "a member can't start a quilt" with scenarios, test_tabs {
  play(() => {
    ann = joined("Ann")
    expect not ann.open_tab("/").is_visible("Start a quilt")
    expect start_quilt(ann, "Mine") fails e and e.kind is :forbidden
  })
}

// ## Binding, renaming and discarding

test "only its own curator or an admin manages a quilt" with scenarios {
  play(() => {
    Scene { admin, cora, ann, id, .. } = new_scene(small_plan())
    sew_one(cora, id, 1, 1)
    for other in [joined("Di", :curator), ann] {
      expect not other.send(Server.quilts.may_manage(id))
      expect other.send(binding_of(id, 1)) fails e and e.kind is :forbidden
      expect other.send(Server.curating.discard(id)) fails e and e.kind is :forbidden
      expect other.send(Server.curating.rename(id, Edit.of("Spring", "Mine"))) fails e
        and e.kind is :forbidden
    }

    manager = if each(true, false) { cora } else { admin }
    expect manager.send(Server.quilts.may_manage(id))
    manager.send(binding_of(id, 1))
  })
}

test "a bound quilt moves to the gallery, and refuses every change" with scenarios {
  play(() => {
    Scene { cora, id, .. } = new_scene(small_plan())
    sew_one(cora, id, 1, 1)
    cora.send(binding_of(id, 1))
    expect cora.send(Server.quilts.in_progress()).is_empty()
    expect cora.send(Server.quilts.gallery(none)).quilts.map(it => it.id) == [id]

    refusal = "This quilt has been bound, so it can't change any more."
    expect cora.send(sewing_of(id, 2, 2)) fails e and e.message == refusal
    expect cora.send(binding_of(id, 1)) fails e and e.message == refusal
    expect cora.send(Server.curating.discard(id)) fails e and e.message == refusal
    expect cora.send(Server.curating.rename(id, Edit.of("Spring", "Fall"))) fails e
      and e.message == refusal
  })
}

test "an empty quilt can be discarded but not bound, and a begun one can't be discarded"
    with scenarios {
  play(() => {
    cora = joined("Cora", :curator)
    (begun, empty) = (start_with_a_patch(cora, "Spring"), start_quilt(cora, "Oops"))
    expect cora.send(binding_of(empty, 0)) fails e and e.message.contains("nothing to bind")
    expect cora.send(Server.curating.discard(begun)) fails e and e.message.contains("has sewn")
    cora.send(Server.curating.discard(empty))
    expect cora.send(Server.quilts.in_progress()).map(it => it.id) == [begun]
  })
}

test "if a patch and the binding come at once, just one of them is saved" with scenarios {
  play(() => {
    (cora, ann) = (joined("Cora", :curator), joined("Ann"))
    id = start_with_a_patch(cora, "Spring")
    replies = at_once([ann.new_call(sewing_of(id, 2, 2)), cora.new_call(binding_of(id, 1))])
    is_bound = ann.send(Server.quilts.one(id)).label is not none
    expect replies.map(reply => reply.status() == 200) == [not is_bound, is_bound]
    expect left_for(ann, id) == if is_bound { 3 } else { 2 }
  })
}

import calls { ExportCall }
import server/scenarios
import ../share/drawings { diamond, drawn }
import ./helpers/accounts { joined }
import ./helpers/quilting {
  binding_of, endings_in, left_for, open_in, pin_one, pinning, sew_all, sew_one, sewing_of,
  small_plan, start_quilt, start_with_a_patch, why_not_pinned,
}
import ./helpers/races { at_once }
import ./helpers/scenes { new_scene, Scene }
import ./main { play }
import ./quilts

with scenarios

test "only its own curator or an admin manages a quilt" {
  play(() => {
    Scene { admin, cora, ann, id, .. } = new_scene(small_plan())
    sew_one(cora, id, 1, 1)
    for other in [joined("Di", :curator), ann] {
      expect not other.send(Server.quilts.may_manage(id))
      expect other.send(binding_of(id, 1)) fails e and e.kind is :forbidden
      expect other.send(Server.curating.discard(id)) fails e and e.kind is :forbidden
      expect other.send(Server.curating.rename(id, Edit.of("Spring", "Mine"))) fails e
        and e.kind is :forbidden
    }

    manager = if each(true, false) { cora } else { admin }
    expect manager.send(Server.quilts.may_manage(id))
    manager.send(binding_of(id, 1))
  })
}

test "a bound quilt moves to the gallery, and refuses every change" {
  play(() => {
    Scene { cora, id, .. } = new_scene(small_plan())
    sew_one(cora, id, 1, 1)
    cora.send(binding_of(id, 1))
    expect cora.send(Server.quilts.in_progress()).is_empty()
    expect cora.send(Server.quilts.gallery(none)).quilts.map(it => it.id) == [id]

    refusal = "This quilt has been bound, so it can't change any more."
    expect cora.send(sewing_of(id, 2, 2)) fails e and e.message == refusal
    expect cora.send(binding_of(id, 1)) fails e and e.message == refusal
    expect cora.send(Server.curating.discard(id)) fails e and e.message == refusal
    expect cora.send(Server.curating.rename(id, Edit.of("Spring", "Fall"))) fails e
      and e.message == refusal
  })
}

test "an empty quilt can be discarded but not bound, and a begun one can't be discarded" {
  play(() => {
    cora = joined("Cora", :curator)
    (begun, empty) = (start_with_a_patch(cora, "Spring"), start_quilt(cora, "Oops"))
    expect cora.send(binding_of(empty, 0)) fails e and e.message.contains("nothing to bind")
    expect cora.send(Server.curating.discard(begun)) fails e and e.message.contains("has sewn")
    cora.send(Server.curating.discard(empty))
    expect cora.send(Server.quilts.in_progress()).map(it => it.id) == [begun]
  })
}

test "if a patch and the binding come at once, just one of them is saved" {
  play(() => {
    (cora, ann) = (joined("Cora", :curator), joined("Ann"))
    id = start_with_a_patch(cora, "Spring")
    replies = at_once([ann.new_call(sewing_of(id, 2, 2)), cora.new_call(binding_of(id, 1))])
    is_bound = ann.send(Server.quilts.one(id)).label is not none
    expect replies.map(reply => reply.status() == 200) == [not is_bound, is_bound]
    expect left_for(ann, id) == if is_bound { 3 } else { 2 }
  })
}

// ## The open sketches that go with a quilt

test "binding drops that quilt's open sketches, keeps the record of the rest, and refuses more" {
  play(() => {
    Scene { cora, ann, bo, id, .. } = new_scene()
    other_id = start_quilt(cora, "Fall")
    for quilt_id in [id, other_id] { pin_one(ann, quilt_id, diamond) }
    pin_one(bo, id, diamond, 3, 3)
    sew_all([ann, bo], id, ["bL/I", "", ". . aC"])
    cora.send(binding_of(id, 2, told: 1))
    expect open_in(ann, id) == [] and ann.send(Server.quilts.one(id)).sketched.size == 0
    expect endings_in(ann, id) == ["2: Ann spoiled Bo's"] and open_in(ann, other_id).size == 1
    expect why_not_pinned(ann, id, drawn(diamond)).starts_with("This quilt has been bound")
  })
}

fn closing(id: Str, is_binding: Bool, told: Size?) -> ExportCall<()> {
  if is_binding { binding_of(id, 1, told: told) } else { Server.curating.discard(id, told: told) }
}

test "discarding and binding are refused just when more sketches would go than were told of" {
  play(() => {
    Scene { cora, ann, bo, id, .. } = new_scene()
    (is_binding, enough) = (each(false, true), each(2, 3))
    if is_binding { sew_one(ann, id, 6, 6) }
    pin_one(ann, id, diamond)
    pin_one(bo, id, diamond, 3, 3)
    before = ann.send(Server.quilts.one(id))
    too_many =
      "Nothing has changed, since the quilt now has 2 open sketches. Confirm again to go ahead."
    out_of_date = "This page is out of date. Reload it, and try again."
    refusals: [(Size?, Str)] = [(0, too_many), (1, too_many), (none, out_of_date)]
    for (told, reason) in refusals {
      expect cora.send(closing(id, is_binding, told)) fails e and e.message == reason
      expect ann.send(Server.quilts.one(id)) == before
    }

    cora.send(closing(id, is_binding, Size(enough)))
    expect ann.send(Server.quilts.in_progress()).is_empty()
  })
}

test "if a sketch comes at once with binding or discarding, just one of them is saved" {
  play(() => {
    Scene { cora, ann, id, .. } = new_scene()
    is_binding = each(false, true)
    if is_binding { sew_one(ann, id, 6, 6) }
    replies =
      at_once([ann.new_call(pinning(id, diamond)), cora.new_call(closing(id, is_binding, 0))])
    is_open = not ann.send(Server.quilts.in_progress()).is_empty()
    expect replies.map(reply => reply.status() == 200) == [is_open, not is_open]
    if is_open { expect open_in(ann, id) == ["Ann (1, 1) 24"] }
  })
}

test "if a sketch comes at once with a binding that allows for one, the quilt is bound with none" {
  play(() => {
    Scene { cora, ann, id, .. } = new_scene()
    sew_one(ann, id, 6, 6)
    binding = binding_of(id, 1, told: 1)
    replies = at_once([ann.new_call(pinning(id, diamond)), cora.new_call(binding)])
    expect replies[0].status() == 200 or replies[0].contains("has been bound")
    expect ann.send(Server.quilts.one(id)).label is not none and open_in(ann, id) == []
  })
}

// Sewing the rest of a sketch.
import server/scenarios { anonymous, kill, start, wait }
import ../share/drawings { bordered_diamond, cherry, diamond, hourglass }
import ../share/history { patterns_of }
import ./helpers/quilting {
  binding_of, endings_in, journal_of, left_for, newest_sketch, open_in, pin_one, pinning, points_in,
  rest_of, sew_all, sew_one, sewing_of, square_plan, start_quilt,
}
import ./helpers/races { at_once }
import ./helpers/scenes { new_scene, Scene }
import ./main { play }
import ./quilts
import ./sketching

with scenarios

test "the rest of a sketch is sewn row by row, and each pattern and sketch ends at its own patch" {
  play(() => {
    Scene { cora, ann, bo, dee, id, .. } = new_scene()
    sketch_id = dee.send(pinning(id, bordered_diamond))
    pin_one(ann, id, diamond, 2, 2)
    sew_all([ann, bo], id, ["bC bC bC bC", "bC bL/I"])
    sewn = ann.send(rest_of(id, sketch_id))
    expect (sewn.patches, sewn.patterns.sum(it => it.points()), left_for(ann, id)) == (10, 168, 2)

    cora.send(binding_of(id, 16))
    kill()
    start([])
    expect journal_of(bo, id)[6..] == [
      "7: Ann (2, 3) +4",
      "8: Ann (2, 4) +4",
      "9: Ann (3, 1)",
      "10: Ann (3, 2) +4",
      "11: Ann (3, 3) +24 +9",
      "12: Ann (3, 4) +9",
      "13: Ann (4, 1)",
      "14: Ann (4, 2)",
      "15: Ann (4, 3) +9",
      "16: Ann (4, 4) +9 +96",
    ]

    history = bo.send(Server.quilts.one(id)).history
    expect patterns_of(history).size == 9 and history.all(it => it.note is none)
    expect endings_in(bo, id) == ["11: Ann finished Ann's", "16: Ann finished Dee's"]
    expect points_in(bo, id) == ["Ann 107", "Bo 61"]
  })
}

test "sewing the rest of a sketch leaves one that overlaps it open, and sews nothing else of it" {
  play(() => {
    Scene { ann, bo, dee, id, .. } = new_scene()
    (anns, bos) = (ann.send(pinning(id, diamond)), bo.send(pinning(id, hourglass, 1, 2)))
    sew_one(bo, id, 1, 1, "L/I")
    expect dee.send(rest_of(id, anns)).patches == 3 and open_in(ann, id) == ["Bo (1, 2) 12"]
    expect journal_of(ann, id)
      == ["1: Bo (1, 1)", "2: Dee (1, 2)", "3: Dee (2, 1)", "4: Dee (2, 2) +24"]
    expect ann.send(rest_of(id, bos)).patches == 2
    expect points_in(ann, id) == ["Dee 24", "Bo 6", "Ann 6"]
  })
}

test "sewing the rest stops at the day's allowance, or at as many patches as were agreed to" {
  play(() => {
    Scene { ann, dee, id, .. } = new_scene(square_plan(allowance: 3))
    sketch_id = dee.send(pinning(id, diamond))
    sew_one(ann, id, 6, 6)
    expect ann.send(rest_of(id, sketch_id)).patches == 2 and left_for(ann, id) == 0
    expect ann.send(rest_of(id, sketch_id)) fails e and e.message.contains("all of today's patches")

    wait(24h)
    expect ann.send(rest_of(id, sketch_id, at_most: 1)).patches == 1 and left_for(ann, id) == 2
    expect journal_of(ann, id)[1..] == ["2: Ann (1, 1)", "3: Ann (1, 2)", "4: Ann (2, 1)"]
    expect open_in(ann, id) == ["Dee (1, 1) 24"]
  })
}

test "nothing is sewn for a visitor, in another quilt, or of a sketch that took an old one's place" {
  play(() => {
    Scene { cora, ann, bo, dee, id, .. } = new_scene(square_plan(allowance: 8))
    other_id = start_quilt(cora, "Fall")
    gone = dee.send(pinning(id, diamond))
    expect anonymous().send(rest_of(id, gone)) fails e and e.kind is :signed_out
    expect ann.send(rest_of(other_id, gone)) fails e and e.kind is :not_found

    dee.send(Server.sketching.take_down(id, gone))
    spoiled = dee.send(pinning(id, diamond))
    sew_one(bo, id, 2, 2, "C")
    pin_one(dee, id, cherry)
    expect ann.send(rest_of(id, gone)) fails e and e.message == "That sketch is no longer up."
    expect ann.send(rest_of(id, spoiled)) fails e and e.message == "That sketch has been spoiled."
    expect journal_of(ann, id) == ["1: Bo (2, 2)"] and left_for(ann, id) == 8
  })
}

test "of two people who sew the rest at once, the second gets only what the first has left" {
  play(() => {
    Scene { ann, bo, dee, id, .. } = new_scene(square_plan(allowance: each(3, 4)))
    (members, sketch_id) = ([ann, bo], dee.send(pinning(id, diamond)))
    allowance = left_for(ann, id)
    replies = at_once(members.map(it => it.new_call(rest_of(id, sketch_id))))
    quilters = ann.send(Server.quilts.one(id)).history.map(it => it.quilter)
    expect quilters.size == 4 and quilters[..allowance].all(it => it == quilters[0])
    expect replies.count(reply => reply.contains("has been finished")) == allowance - 3
    expect points_in(ann, id).map(it => it.cut(' ').1 else "")
      == if allowance == 3 { ["18", "6"] } else { ["0"] }
  })
}

test "if a different patch comes at the same time, all of the rest is sewn or none of it" {
  play(() => {
    Scene { ann, bo, dee, id, .. } = new_scene(square_plan(allowance: 8))
    sketch_id = dee.send(pinning(id, diamond))
    replies = at_once([ann.new_call(rest_of(id, sketch_id)), bo.new_call(sewing_of(id, 2, 2, "C"))])
    expect replies.count(reply => reply.status() == 200) == 1
    expect (endings_in(ann, id), left_for(ann, id))
      == if replies[0].status() == 200 {
        (["4: Ann finished Dee's"], 4)
      } else {
        (["1: Bo spoiled Dee's"], 8)
      }
  })
}

test "sewing the rest of two sketches at once doesn't get past the allowance" {
  play(() => {
    Scene { ann, dee, id, .. } = new_scene(square_plan(allowance: 5))
    ids = [1, 4].map(left => dee.send(pinning(id, diamond, 1, left)))
    _ = at_once(ids.map(it => ann.new_call(rest_of(id, it))))
    expect journal_of(ann, id).size == 5 and open_in(ann, id).size == 1
  })
}

test "the rest of a sketch is saved whole and once, even if the server crashes" {
  play(() => {
    Scene { ann, bo, id, .. } = new_scene().with_diamond_begun()
    sketch_id = newest_sketch(ann, id)
    same_call = ann.with_header("idempotency-key", "the-rest")
    _ = simulate(() => same_call.post_call(rest_of(id, sketch_id)))
    expect journal_of(bo, id).size is 1 | 4
    expect same_call.send(rest_of(id, sketch_id)).patches == 3
    expect points_in(bo, id) == ["Ann 18", "Bo 6"] and left_for(ann, id) == 9
  })
}

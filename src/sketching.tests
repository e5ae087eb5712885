import server/scenarios { anonymous, kill, start }
import ../share/designs { plain }
import ../share/drawings { bordered_diamond, cherry, diamond, drawn, hourglass }
import ../share/history { patterns_of, sketchers_in }
import ../share/standings { standings }
import ./curating
import ./helpers/accounts { joined }
import ./helpers/quilting {
  endings_in, left_for, open_in, pin_one, pinning, sew_all, sew_one, sewing_of, square_plan,
  start_quilt, why_not_pinned,
}
import ./helpers/races { at_once }
import ./helpers/scenes { new_scene, Scene }
import ./main { play }
import ./quilts

with scenarios

test "a member pins a sketch for everyone to see, even with no patches left, and it lasts" {
  play(() => {
    Scene { ann, bo, id, .. } = new_scene(square_plan(allowance: 8))
    for i in 0..8 { sew_one(ann, id, 5 + i / 4, 1 + i % 4) }
    pin_one(ann, id, diamond)
    pin_one(bo, id, hourglass, 1, 2)
    expect (left_for(ann, id), left_for(bo, id)) == (0, 8)
    expect anonymous().send(pinning(id, diamond, 3, 3)) fails e and e.kind is :signed_out
    expect ann.send(pinning("nothing", diamond)) fails e and e.kind is :not_found

    kill()
    start([])
    expect open_in(bo, id) == ["Ann (1, 1) 24", "Bo (1, 2) 12"]
    expect bo.send(Server.quilts.one(id)).sketched == drawn(["L/I L%I L/I", "I%L I/L I%L"]).designs
  })
}

test "what isn't a symmetric block in the quilt and its colors is refused, with the reason" {
  play(() => {
    Scene { ann, id, .. } = new_scene()
    rose = Drawing {
      ..drawn(cherry),
      designs: Map.of(drawn(cherry).block.spaces(), it => (it, plain(:rose))),
    }

    for (top, left) in [(6, 6), (5, 6), (6, 5)] {
      expect why_not_pinned(ann, id, drawn(diamond, top, left))
        == "That block isn't inside this quilt."
    }

    expect why_not_pinned(ann, id, drawn(["L/I L%I", "I%L ."]))
      .starts_with("Draw a patch in every space")
    expect why_not_pinned(ann, id, drawn(["C C C", "C C"]))
      .starts_with("Draw a patch in every space")
    expect why_not_pinned(ann, id, rose) == "Use only this quilt's colors."
    expect why_not_pinned(ann, id, drawn(["L I", "C C"])).starts_with("It has no symmetry.")

    // A Block can't be this small, so the call is written by hand.
    patch = `[{"row":0,"column":0},{"cut":"plain","upper":"linen","lower":"linen"}]`
    tiny = `{"block":{"top":0,"left":0,"size":1},"designs":[` + patch + "]}"
    reply = ann.post("/_calls/sketching/pin", `{"id":"` + id + `","drawing":` + tiny + "}")
    expect reply.status() == 400 and reply.contains("A block is from 2 by 2")
    expect open_in(ann, id) == []
  })
}

test "a sketch has to agree with the patches, and each person has two in each quilt" {
  play(() => {
    Scene { cora, ann, bo, dee, id, .. } = new_scene()
    sew_one(bo, id, 1, 1, "C")
    expect why_not_pinned(ann, id, drawn(diamond))
      == "It differs from the patch that's sewn at row 1, column 1."
    pin_one(ann, id, cherry)
    pin_one(ann, id, diamond, 3, 3)
    expect why_not_pinned(ann, id, drawn(diamond, 5, 5))
      .starts_with("You already have two sketches")
    pin_one(ann, start_quilt(cora, "Fall"), diamond)
    pin_one(dee, id, diamond, 5, 1)
    expect open_in(ann, id) == ["Ann (1, 1) 4", "Ann (3, 3) 24", "Dee (5, 1) 24"]

    sew_all([ann, bo], id, [". bC", "bC bC"])
    pin_one(ann, id, diamond, 5, 5)
    expect why_not_pinned(dee, id, drawn(cherry)).starts_with("That block has no empty space")
  })
}

test "a sketch has to agree with the open ones, and have a block of its own" {
  play(() => {
    Scene { ann, bo, id, .. } = new_scene()
    pin_one(ann, id, diamond)
    expect why_not_pinned(bo, id, drawn(diamond)) == "Ann has already sketched that block."
    expect why_not_pinned(bo, id, drawn(diamond, 1, 2))
      == "It differs from Ann's sketch at row 1, column 2."
    pin_one(bo, id, ["L/I L%I C", "I%L I/L C", "C C C"])
  })
}

test "of two sketches that differ and come at once, just one is pinned" {
  play(() => {
    Scene { ann, bo, id, .. } = new_scene()
    replies = at_once([ann.new_call(pinning(id, diamond)), bo.new_call(pinning(id, cherry, 2, 2))])
    expect replies.count(reply => reply.status() == 200) == 1
    expect open_in(ann, id)
      == [if replies[0].status() == 200 { "Ann (1, 1) 24" } else { "Bo (2, 2) 4" }]
  })
}

test "sending three sketches at once doesn't get past the limit of two" {
  play(() => {
    Scene { ann, id, .. } = new_scene()
    _ = at_once(List.filled_by(3, i => ann.new_call(pinning(id, diamond, 1, 1 + 2 * i))))
    expect open_in(ann, id).size == 2
  })
}

// ## Finishing and spoiling

test "a patch spoils just the sketches that it differs from, and only in its own quilt" {
  play(() => {
    Scene { cora, ann, bo, dee, id, .. } = new_scene()
    other_id = start_quilt(cora, "Fall")
    for quilt_id in [id, other_id] {
      pin_one(ann, quilt_id, diamond)
      pin_one(bo, quilt_id, hourglass, 1, 2)
    }

    sew_one(dee, id, 1, 1, "C")
    expect open_in(ann, id) == ["Bo (1, 2) 12"] and open_in(ann, other_id).size == 2
    expect ann.send(Server.quilts.one(id)).sketched == drawn(hourglass, 1, 2).designs

    // Ann's is over, so only Bo's is spoiled here.
    for quilt_id in [id, other_id] { sew_one(dee, quilt_id, 1, 2, "C") }
    expect endings_in(ann, id) == ["1: Dee spoiled Ann's", "2: Dee spoiled Bo's"]
    expect endings_in(ann, other_id) == ["1: Dee spoiled Ann's", "1: Dee spoiled Bo's"]
  })
}

test "a different last patch spoils a sketch, though the block scores" {
  play(() => {
    Scene { ann, bo, dee, id, .. } = new_scene()
    pin_one(dee, id, cherry)
    sew_all([ann, bo], id, ["aC aC", "aC bL"])
    history = ann.send(Server.quilts.one(id)).history
    expect endings_in(ann, id) == ["4: Bo spoiled Dee's"]
    expect patterns_of(history).size == 1 and sketchers_in(history).size == 0
  })
}

test "sketches, one inside another, are each finished, and the scores are as without them" {
  play(() => {
    Scene { cora, ann, bo, dee, id, .. } = new_scene()
    is_sketched = each(true, false)
    if is_sketched {
      pin_one(dee, id, bordered_diamond)
      pin_one(ann, id, diamond, 2, 2)
      expect open_in(ann, id) == ["Dee (1, 1) 96", "Ann (2, 2) 24"]
    }

    members = [ann, bo, cora]
    sew_all(members, id, ["", ". aL/I aL%I", ". aI%L aI/L"])
    expect patterns_of(ann.send(Server.quilts.one(id)).history).is_empty()
    if is_sketched { expect open_in(ann, id) == ["Dee (1, 1) 96"] }
    sew_all(members, id, ["bC bC bC bC", "bC . . bC", "cC . . cC", "cC cC cC cC"])

    history = ann.send(Server.quilts.one(id)).history
    (patterns, sketchers) = (patterns_of(history), sketchers_in(history))
    expect patterns.size == 13
    expect standings(history).map(it => "{it.name} {it.points}") == ["Bo 56", "Cora 56", "Ann 52"]
    if is_sketched {
      expect endings_in(ann, id) == ["4: Ann finished Ann's", "16: Cora finished Dee's"]
      expect patterns.filter_map(it => sketchers.get(it.block).map(name => "{name} {it.points()}"))
        == ["Dee 96"]
    }
  })
}

test "if a sketch and a different patch come at once, the patch is sewn and no sketch stays open" {
  play(() => {
    Scene { ann, dee, id, .. } = new_scene()
    replies =
      at_once([ann.new_call(pinning(id, diamond, 5, 5)), dee.new_call(sewing_of(id, 5, 5, "C"))])
    expect replies[1].status() == 200 and open_in(ann, id) == []
    if replies[0].status() == 200 {
      expect endings_in(ann, id) == ["1: Dee spoiled Ann's"]
    } else {
      expect replies[0].contains("differs from the patch") and endings_in(ann, id) == []
    }
  })
}

test "a patch and the sketch's ending are saved together, even if the server crashes" {
  play(() => {
    Scene { ann, dee, id, .. } = new_scene()
    pin_one(ann, id, diamond)
    same_call = dee.with_header("idempotency-key", "spoiler")
    _ = simulate(() => same_call.post_call(sewing_of(id, 1, 1, "C")))
    sew_one(same_call, id, 1, 1, "C")
    expect endings_in(ann, id) == ["1: Dee spoiled Ann's"] and open_in(ann, id) == []
  })
}

// ## Taking down

test "only its author, the quilt's curator or an admin takes down a sketch, which leaves no trace" {
  play(() => {
    Scene { admin, cora, ann, bo, id, .. } = new_scene()
    cy = joined("Cy", :curator)
    unsketched = ann.send(Server.quilts.one(id))
    for remover in [ann, cora, admin] {
      taking_down = Server.sketching.take_down(id, ann.send(pinning(id, diamond)))
      expect anonymous().send(taking_down) fails e and e.kind is :signed_out
      for other in [bo, cy] {
        expect not other.send(Server.quilts.one(id)).sketches[0].may_take_down
        expect other.send(taking_down) fails e and e.kind is :forbidden
      }

      expect remover.send(Server.quilts.one(id)).sketches[0].may_take_down
      remover.send(taking_down)
      expect ann.send(Server.quilts.one(id)) == unsketched
    }

    pin_one(ann, id, diamond)
    cora.send(Server.curating.discard(id, told: 1))
    expect ann.send(Server.quilts.in_progress()).is_empty()
  })
}

test "taking down a sketch that has ended doesn't touch its record, or the next one in its place" {
  play(() => {
    Scene { ann, bo, id, .. } = new_scene()
    gone = Server.sketching.take_down(id, ann.send(pinning(id, diamond)))
    ann.send(gone)
    spoiled = Server.sketching.take_down(id, ann.send(pinning(id, diamond)))
    sew_one(bo, id, 1, 1, "C")
    pin_one(ann, id, cherry)
    expect ann.send(gone) fails e and e.kind is :not_found
    expect ann.send(spoiled) fails e and e.message.contains("has been spoiled")
    expect endings_in(ann, id) == ["1: Bo spoiled Ann's"] and open_in(ann, id) == ["Ann (1, 1) 4"]
  })
}

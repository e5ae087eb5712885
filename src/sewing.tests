import server/scenarios { anonymous, kill, start, TestClient, wait }
import ../share/designs { plain }
import ../share/grids { at }
import ../share/history { patterns_of }
import ./helpers/accounts { joined, signed_in }
import ./helpers/quilting { left_for, sew_all, sew_one, sewing_of, small_plan, start_quilt }
import ./helpers/races { at_once }
import ./helpers/scenes { new_scene, Scene }
import ./main { play }
import ./quilts

with scenarios

test "each person has their own allowance in each quilt, and it doesn't build up" {
  play(() => {
    Scene { cora, ann, bo, id, .. } = new_scene(small_plan(allowance: 2))
    other_id = start_quilt(cora, "Fall")
    for column in 1..=2 { sew_one(ann, id, 1, column) }
    expect ann.send(sewing_of(id, 1, 3)) fails e and e.message.contains("all of today's patches")
    expect (left_for(ann, id), left_for(bo, id), left_for(ann, other_id)) == (0, 2, 3)
    wait(72h)
    expect (left_for(ann, id), left_for(bo, id)) == (2, 2)
  })
}

test "new patches come at midnight in the quilt's time zone, and not in UTC" {
  play(() => {
    // A scene starts at 09:00 UTC, which is 18:00 in Tokyo.
    Scene { ann, id, .. } = new_scene(small_plan(allowance: 1, time_zone: "Asia/Tokyo"))
    sew_one(ann, id, 1, 1)
    expect ann.send(Server.sewing.basket(id)).refills_at == time.parse("2027-03-01T15:00:00Z")
    wait(5h + 58m)
    expect ann.send(sewing_of(id, 1, 2)) fails e and e.message.contains("all of today's patches")
    wait(2m)
    sew_one(ann, id, 1, 2)
    wait(10h)
    expect left_for(ann, id) == 0
  })
}

test "a patch that's refused says why, and costs nothing" {
  play(() => {
    Scene { ann, bo, id, .. } = new_scene(small_plan())
    sew_one(bo, id, 4, 5)
    in_teal = Server.sewing.sew(id, at(1, 1), plain(:teal))
    expect ann.send(in_teal) fails e and e.message == "Use only this quilt's colors."
    expect ann.send(sewing_of(id, 5, 1)) fails e and e.message == "That space isn't in this quilt."
    expect ann.send(sewing_of(id, 1, 6)) fails e and e.message == "That space isn't in this quilt."
    expect ann.send(sewing_of(id, 4, 5)) fails e and e.message.starts_with("Bo already sewed")
    expect bo.send(sewing_of(id, 4, 5)) fails e and e.message.starts_with("You already sewed")
    expect ann.send(sewing_of("nothing", 1, 1)) fails e and e.kind is :not_found
    expect anonymous().send(sewing_of(id, 1, 1)) fails e and e.kind is :signed_out
    expect (left_for(ann, id), left_for(bo, id)) == (3, 2)
  })
}

test "of four people who race for a space, one gets it and the rest keep their patches" {
  play(() => {
    Scene { cora, ann, bo, dee, id, .. } = new_scene(small_plan())
    racers = [ann, bo, cora, dee]
    replies = at_once(racers.map(it => it.new_call(sewing_of(id, 2, 2))))
    expect replies.count(reply => reply.status() == 200) == 1
    for i, member in racers {
      expect left_for(member, id) == if replies[i].status() == 200 { 2 } else { 3 }
    }
  })
}

test "sending five patches at once doesn't get past an allowance of three" {
  play(() => {
    (ann, id) = (joined("Ann"), start_quilt(signed_in("admin"), "Spring"))
    replies = at_once(List.filled_by(5, i => ann.new_call(sewing_of(id, 1, i + 1))))
    expect replies.count(reply => reply.status() == 200) == 3
  })
}

test "a restart forgets neither a patch nor what it cost" {
  play(() => {
    Scene { ann, bo, id, .. } = new_scene(small_plan())
    sew_one(ann, id, 1, 1)
    kill()
    start([])
    expect bo.send(sewing_of(id, 1, 1)) fails e and e.message.starts_with("Ann already sewed")
    expect left_for(ann, id) == 2
  })
}

// ## Scoring

// The size and the points of each pattern, oldest first.
fn scored(member: TestClient, id: Str) -> List<(Int, Int)> {
  history = member.send(Server.quilts.one(id)).history
  patterns_of(history).map(pattern => (Int(pattern.block.size), pattern.points()))
}

test "a pattern scores with its last patch, and not again as the quilt grows round it" {
  play(() => {
    Scene { ann, bo, id, .. } = new_scene(small_plan(allowance: 12))
    sew_all([ann, bo], id, ["aL/I aL%I", "aI%L"])
    expect scored(ann, id).is_empty()
    expect bo.send(sewing_of(id, 2, 2, "I/L")).map(it => it.points()) == [24]

    // Two halves of the diamond now mirror too, each with the cherry patches beside it.
    sew_all([ann, bo], id, [". . aC", ". . aC", "aC aC"])
    expect scored(ann, id) == [(2, 24), (2, 4), (2, 4)]
    sew_one(ann, id, 3, 3, "C")
    expect scored(ann, id) == [(2, 24), (2, 4), (2, 4), (2, 4), (3, 9)]
  })
}

test "a block by one person doesn't score, whatever others sew in that place in another quilt" {
  play(() => {
    Scene { cora, ann, bo, id, .. } = new_scene(small_plan(allowance: 12))
    other_id = start_quilt(cora, "Fall")
    sew_all([ann, bo], other_id, ["bL/I"])
    sew_all([ann, bo], id, ["aL/I aL%I bC", "aI%L aI/L"])
    expect scored(ann, id).is_empty() and scored(ann, other_id).is_empty()
  })
}

test "two people who sew a block's last two patches at once score it once" {
  play(() => {
    (ann, bo, id) = (joined("Ann"), joined("Bo"), start_quilt(signed_in("admin"), "Spring"))
    sew_all([ann, bo], id, ["aI aI"])
    _ = at_once([ann.new_call(sewing_of(id, 2, 1)), bo.new_call(sewing_of(id, 2, 2))])
    expect scored(ann, id) == [(2, 4)]
  })
}

test "a patch and its score are saved once, even if the server crashes or its disk fails" {
  play(() => {
    Scene { ann, bo, id, .. } = new_scene(small_plan())
    sew_all([ann, bo], id, ["aI aI", "aL"])
    same_call = bo.with_header("idempotency-key", "last-patch")
    _ = simulate(() => same_call.post_call(sewing_of(id, 2, 2)))
    sew_one(same_call, id, 2, 2)
    expect scored(ann, id) == [(2, 4)] and left_for(bo, id) == 2
  })
}

import calls { ExportCall }
import tasks
import server/scenarios { anonymous, kill, start, TestClient }
import ../share/designs { plain }
import ../share/drawings { cherry, diamond, drawn, hourglass }
import ./account { joined, signed_in }
import ./curating { curator, small_plan }
import ./main { play }
import ./quilts
import ./sewing { left_for, sew_one }

with scenarios

// Returns Ann, Bo and Dee, and the id of an empty 6 by 6 quilt that Cora has started.
pub fn circle() -> (TestClient, TestClient, TestClient, Text) {
  plan = Plan { ..small_plan(allowance: 8), rows: 6, columns: 6 }
  id = curator("Cora").send(Server.curating.start("Spring", plan))
  (joined("Ann"), joined("Bo"), joined("Dee"), id)
}

// The place counts from 1.
pub fn pinning(id: Str, rows: [Str], top: Int = 1, left: Int = 1) -> ExportCall<Text> {
  Server.sketching.pin(id, drawn(rows, top, left))
}

pub fn pin_one(member: TestClient, id: Str, rows: [Str], top: Int = 1, left: Int = 1) {
  _ = member.send(pinning(id, rows, top, left))
}

// Each open sketch's author, place and worth, oldest first.
fn open_in(member: TestClient, id: Str) -> List<Text> {
  member.send(Server.quilts.one(id)).sketches.reversed().map(it => {
    "{it.author} ({it.block.top + 1}, {it.block.left + 1}) {it.worth}"
  })
}

// Why the drawing is refused, which has to leave the quilt as it was.
fn reason(member: TestClient, id: Str, drawing: Drawing) -> Text {
  before = member.send(Server.quilts.one(id))
  _ = member.send(Server.sketching.pin(id, drawing)) catch e {
    expect e.kind is :invalid and member.send(Server.quilts.one(id)) == before
    return e.message
  }

  "It was pinned."
}

test "a member pins a sketch for everyone to see, even with no patches left, and it lasts" {
  play(() => {
    (ann, bo, _, id) = circle()
    for i in 0..8 { sew_one(ann, id, 4 + i / 4, i % 4) }
    pin_one(ann, id, diamond)
    pin_one(bo, id, hourglass, 1, 2)
    expect (left_for(ann, id), left_for(bo, id)) == (0, 8)
    expect anonymous().send(pinning(id, diamond, 3, 3)) fails e and e.kind is :signed_out
    expect ann.send(pinning("nothing", diamond)) fails e and e.kind is :not_found

    kill()
    start([])
    expect open_in(bo, id) == ["Ann (1, 1) 24", "Bo (1, 2) 12"]
    expect bo.send(Server.quilts.one(id)).sketched == drawn(["L/I L%I L/I", "I%L I/L I%L"]).designs
  })
}

test "what isn't a symmetric block in the quilt and its colors is refused, with the reason" {
  play(() => {
    (ann, _, _, id) = circle()
    rose = Drawing {
      ..drawn(cherry),
      designs: Map.of(drawn(cherry).block.spaces(), it => (it, plain(:rose))),
    }

    for (top, left) in [(6, 6), (5, 6), (6, 5)] {
      expect reason(ann, id, drawn(diamond, top, left)) == "That block isn't inside this quilt."
    }

    expect reason(ann, id, drawn(["L/I L%I", "I%L ."])).starts_with("Draw a patch in every space")
    expect reason(ann, id, drawn(["C C C", "C C"])).starts_with("Draw a patch in every space")
    expect reason(ann, id, rose) == "Use only this quilt's colors."
    expect reason(ann, id, drawn(["L I", "C C"])).starts_with("It has no symmetry.")

    // A Block can't be this small, so the call is written by hand.
    patch = `[{"row":0,"column":0},{"cut":"plain","upper":"linen","lower":"linen"}]`
    tiny = `{"block":{"top":0,"left":0,"size":1},"designs":[` + patch + "]}"
    reply = ann.post("/_calls/sketching/pin", `{"id":"` + id + `","drawing":` + tiny + "}")
    expect reply.status() == 400 and reply.contains("A block is from 2 by 2")
    expect open_in(ann, id) == []
  })
}

test "a sketch has to agree with the patches, and each person has two in each quilt" {
  play(() => {
    (ann, bo, dee, id) = circle()
    sew_one(bo, id, 0, 0, "C")
    expect reason(ann, id, drawn(diamond))
      == "It differs from the patch that's sewn at row 1, column 1."
    pin_one(ann, id, cherry)
    pin_one(ann, id, diamond, 3, 3)
    expect reason(ann, id, drawn(diamond, 5, 5)).starts_with("You already have two sketches")
    pin_one(ann, signed_in("cora").send(Server.curating.start("Fall", small_plan())), diamond)
    pin_one(dee, id, diamond, 5, 1)
    expect open_in(ann, id) == ["Ann (1, 1) 4", "Ann (3, 3) 24", "Dee (5, 1) 24"]
  })
}

test "a sketch has to agree with the open ones, and have a block of its own" {
  play(() => {
    (ann, bo, _, id) = circle()
    pin_one(ann, id, diamond)
    expect reason(bo, id, drawn(diamond)) == "Ann has already sketched that block."
    expect reason(bo, id, drawn(diamond, 1, 2))
      == "It differs from Ann's sketch at row 1, column 2."
    pin_one(bo, id, ["L/I L%I C", "I%L I/L C", "C C C"])
  })
}

test "of two sketches that differ and come at once, just one is pinned" {
  play(() => {
    (ann, bo, _, id) = circle()
    replies = simulate(only: [], () => tasks.map_index(2, i => {
      if i == 0 {
        ann.post_call(pinning(id, diamond))
      } else {
        bo.post_call(pinning(id, cherry, 2, 2))
      }
    }))

    expect replies.count(reply => reply.status() == 200) == 1
    expect open_in(ann, id)
      == [if replies[0].status() == 200 { "Ann (1, 1) 24" } else { "Bo (2, 2) 4" }]
  })
}

test "sending three sketches at once doesn't get past the limit of two" {
  play(() => {
    (ann, _, _, id) = circle()
    _ = simulate(
      only: [],
      () => tasks.map_index(3, i => ann.post_call(pinning(id, diamond, 1, 1 + 2 * i))),
    )
    expect open_in(ann, id).size == 2
  })
}

// What people do to a quilt, and what they read back.
import calls { ExportCall, Seen }
import server/scenarios { TestClient }
import ../../share/drawings { Drawing, drawn }
import ../../share/fabrics { Fabric }
import ../../share/grids { at, design, grid_from }
import ../../share/patterns { Pattern }
import ../../share/plans { Allowance, Plan, Title }
import ../../share/standings { standings }
import ../curating
import ../quilts
import ../sewing
import ../sketching

// ## Plans

pub fn square_plan(allowance: Int = 12) -> Plan {
  Plan { ..small_plan(allowance), rows: 6, columns: 6 }
}

// Its sides differ, so it shows if rows and columns are mixed up.
pub fn small_plan(allowance: Int = 3, time_zone: Str = "UTC") -> Plan {
  Plan { rows: 4, columns: 5, palette: [:linen, :indigo, :cherry], allowance, time_zone }
}

pub fn six_color_plan(rows: Int, columns: Int) -> Plan {
  palette: List<Fabric> = [:linen, :indigo, :cherry, :sage, :teal, :marigold]
  Plan { rows, columns, palette, allowance: 12, time_zone: "UTC" }
}

// ## Doing
// A name that ends in `ing` or `_of` makes a call without sending it, for a test to refuse or race.

// Returns the new quilt's id.
pub fn start_quilt(curator: TestClient, title: Title, plan: Plan = small_plan()) -> Text {
  curator.send(Server.curating.start(title, plan))
}

// Returns the id of a new quilt that's ready to be bound.
pub fn start_with_a_patch(curator: TestClient, title: Title) -> Text {
  id = start_quilt(curator, title)
  sew_one(curator, id, 1, 1)
  id
}

pub fn sewing_of(id: Str, row: Int, column: Int, notation: Str = "L") -> ExportCall<List<Pattern>> {
  Server.sewing.sew(id, at(row, column), design(notation))
}

pub fn sew_one(member: TestClient, id: Str, row: Int, column: Int, notation: Str = "L") {
  _ = member.send(sewing_of(id, row, column, notation))
}

// Sews rows such as "aL bL/I .", in reading order. Their a, b and c are the first three `members`.
pub fn sew_all(members: [TestClient], id: Str, rows: [Str]) {
  for space, piece in grid_from(rows) {
    _ = members[piece.quilter_id[0] - 'a'].send(Server.sewing.sew(id, space, piece.design))
  }
}

pub fn pinning(id: Str, rows: [Str], top: Int = 1, left: Int = 1) -> ExportCall<Text> {
  Server.sketching.pin(id, drawn(rows, top, left))
}

pub fn pin_one(member: TestClient, id: Str, rows: [Str], top: Int = 1, left: Int = 1) {
  _ = member.send(pinning(id, rows, top, left))
}

pub fn rest_of(id: Str, sketch_id: Str, at_most: Allowance = 12) -> ExportCall<sewing.Sewn> {
  Server.sewing.sew_the_rest(id, sketch_id, at_most)
}

pub fn binding_of(id: Str, seen_patches: Int, told: Size? = 0) -> ExportCall<()> {
  Server.curating.bind(id, Seen.of(seen_patches), "", told: told)
}

// ## Reading back

pub fn left_for(member: TestClient, id: Str) -> Int { member.send(Server.sewing.basket(id)).left }

pub fn newest_sketch(member: TestClient, id: Str) -> Text {
  copy member.send(Server.quilts.one(id)).sketches[0].id
}

// Each patch's number, quilter and place, and the points of each pattern that it finished.
pub fn journal_of(member: TestClient, id: Str) -> List<Text> {
  member.send(Server.quilts.one(id)).history.map(entry => {
    points = entry.patterns.map(it => " +{it.points()}").join("")
    "{entry.number}: {entry.quilter} ({entry.space.row + 1}, {entry.space.column + 1}){points}"
  })
}

pub fn points_in(member: TestClient, id: Str) -> List<Text> {
  standings(member.send(Server.quilts.one(id)).history).map(it => "{it.name} {it.points}")
}

// Each open sketch's author, place and worth, oldest first.
pub fn open_in(member: TestClient, id: Str) -> List<Text> {
  member.send(Server.quilts.one(id)).sketches.reversed().map(it => {
    "{it.author} ({it.block.top + 1}, {it.block.left + 1}) {it.worth}"
  })
}

// What each patch did to a sketch, oldest first.
pub fn endings_in(member: TestClient, id: Str) -> List<Text> {
  member.send(Server.quilts.one(id)).history.flat_map(entry => {
    entry.sketches.map(it => "{entry.number}: {entry.quilter} {it.outcome.name} {it.author}'s")
  })
}

// Why the drawing is refused, which has to leave the quilt as it was.
pub fn why_not_pinned(member: TestClient, id: Str, drawing: Drawing) -> Text {
  before = member.send(Server.quilts.one(id))
  _ = member.send(Server.sketching.pin(id, drawing)) catch e {
    expect e.kind is :invalid and member.send(Server.quilts.one(id)) == before
    return e.message
  }

  "It was pinned."
}

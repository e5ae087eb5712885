import ./grids { grid_from }
import ./patterns { Alteration, altered, Near, would_finish }

fn plan_of(rows: Int) -> Plan {
  Plan { rows, columns: 5, palette: [:linen, :indigo, :cherry], allowance: 3, time_zone: "UTC" }
}

fn places(rows: [Str], quilter_id: Str) -> List<Text> {
  openings(plan_of(4), grid_from(rows), quilter_id).map(space => "{space.row} {space.column}")
}

test "a block that one person began is an opening only for others" {
  expect places(["aI%L aL/I", "aI/L"], "b") == ["1 1"]
  expect places(["aI%L aL/I", "aI/L"], "a").is_empty()
}

test "a block with two gaps, or one that no patch can balance, isn't an opening" {
  expect places(["aL aL"], "b").is_empty()
  expect places(["aL aL/I", "aC"], "b").is_empty()
  expect places([], "b").is_empty()
}

test "three colors make three squares and twelve pairs of triangles" {
  expect Set.of(designs_in([:linen, :indigo, :cherry])).size == 15
}

test "the hints are just the spaces where some patch would score" (
  alterations: List<(Near, Near, Alteration)>,
  gap: (Near, Near),
  is_newcomer: Bool,
) {
  (plan, grid) = (plan_of(5), altered(alterations + [(gap.0, gap.1, :hole)]))
  quilter_id = if is_newcomer { "d" } else { "a" }
  pieces = List.filled_by(3 * 3 * 3, i => {
    Piece {
      design: pieced(Cut.all[i / 9], plan.palette[i / 3 % 3], plan.palette[i % 3]),
      quilter_id,
    }
  })

  spaces = List.filled_by(5 * 5, i => Space { row: i / 5, column: i % 5 })
  expect openings(plan, grid, quilter_id)
    == spaces.filter(space => pieces.any(piece => not would_finish(grid, space, piece).is_empty()))
}

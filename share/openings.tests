import ./grids { sketched }

fn places(rows: [Str], quilter_id: Str) -> List<Text> {
  plan = Plan {
    rows: 4,
    columns: 5,
    palette: [:linen, :indigo, :cherry],
    allowance: 3,
    time_zone: "UTC",
  }

  openings(plan, sketched(rows), quilter_id).map(space => "{space.row} {space.column}")
}

test "a block that one person began is an opening only for others" {
  expect places(["aI%L aL/I", "aI/L"], "b") == ["1 1"]
  expect places(["aI%L aL/I", "aI/L"], "a").is_empty()
}

test "a block with two gaps, or one that no patch can balance, isn't an opening" {
  expect places(["aL aL"], "b").is_empty()
  expect places(["aL aL/I", "aC"], "b").is_empty()
  expect places([], "b").is_empty()
}

test "three colors make three squares and twelve pairs of triangles" {
  expect Set.of(designs_in([:linen, :indigo, :cherry])).size == 15
}

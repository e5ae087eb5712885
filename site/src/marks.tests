type Small = Int where 0 <= it < 4

// Each unit of length that an outline's thread runs along, as its direction and where it starts.
fn traced(stitching: Stitching) -> List<(Bool, Int, Int)> {
  (block, inset) = (stitching.block, stitching.inset())
  (x, y, side) =
    (block.left * unit + inset, block.top * unit + inset, block.size * unit - 2 * inset)
  List.filled_by(side, i => i).flat_map(i => {
    [(true, x + i, y), (true, x + i, y + side), (false, x, y + i), (false, x + side, y + i)]
  })
}

test "of five outlines, none runs over another, and those that overlap have different threads" (
  places: [(Small, Small, Small); 5],
) {
  blocks = Set.of(places.map(((top, left, more)) => Block { top, left, size: 2 + more }))
  var all = List<Block>()
  for block in blocks { all.push(block) }
  stitchings = laid_out(all)
  expect stitchings.map(it => it.block).sorted() == all.sorted()

  lengths = stitchings.flat_map(traced)
  expect Set.of(lengths).size == lengths.size
  for i, one in stitchings {
    for other in stitchings[..i] {
      expect one.thread != other.thread or not one.block.spaces().any(it => other.block.covers(it))
    }
  }
}

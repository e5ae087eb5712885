import ./designs { pieced }
import ./grids { grid_from }
import ./symmetry { seen_by_eye }

fn whole(rows: [Str]) -> Pattern? {
  pattern_in(grid_from(rows), Block { top: 0, left: 0, size: rows.size })
}

test "each patch earns its quilter a point for each symmetry" {
  diamond = whole(["aL/I aL%I", "aI%L bI/L"]) else never
  expect ["a", "b", "c"].map(id => diamond.points_for(id)) == [18, 6, 0]
  expect diamond.points() == 24
  expect whole(["aI%L bL/I", "cI/L dL%I"])?.points() == 8
  expect whole(["aL aL", "bI bI"])?.points() == 4
}

test "a block of one color earns a point a patch, unlike one that repeats a pair of triangles" {
  expect whole(["aL aL", "bL bL"])?.points() == 4
  expect whole(["aL aL aL", "bL bI bL", "aL aL aL"])?.points() == 54
  expect not is_one_color(grid_from(["aL/I aL/I", "bL/I bL/I"]), Block { top: 0, left: 0, size: 2 })
}

test "a block doesn't score if it's one person's, unfinished or lopsided" {
  expect whole(["aL/I aL%I bL", "aI%L aI/L bL"]) is none
  expect whole(["aL bL", "aL ."]) is none
  expect whole(["aL bL", "aI bC"]) is none
}

test "one patch can finish patterns of several sizes, but none that it's outside" {
  grid = grid_from(["aL bI aL aL", "bI aC bI bI", "aL bI aL"])
  found = patterns_around(grid, Space { row: 1, column: 1 })
  expect found.map(it => (it.block.top, it.block.left, it.block.size, it.points()))
    == [(0, 0, 2, 4), (0, 1, 2, 4), (1, 0, 2, 4), (1, 1, 2, 4), (0, 0, 3, 54)]
}

test "the whole of the largest quilt can be a pattern" {
  grid = grid_from(List.filled(16, "aL bL ".repeat(8)).map(row => row[..]))
  expect patterns_around(grid, Space { row: 15, column: 15 }).last()?.points() == 256
}

pub type Near = Int where 0 <= it < 5
pub type Alteration = hole | other_hand | indigo | triangles(Cut, Bool)

// This begins with one person's linen quilt, since a random one has hardly any large patterns.
pub fn altered(alterations: [(Near, Near, Alteration)]) -> Grid {
  var grid = grid_from(List.filled(5, "aL aL aL aL aL"))
  for (row, column, alteration) in alterations {
    space = Space { row, column }
    var piece = grid.swap_remove(space) else continue
    match alteration {
      :hole => continue
      :other_hand => piece.quilter_id = "b"
      :indigo => piece = Piece { design: designs.plain(:indigo), quilter_id: "c" }
      :triangles(cut, true) => piece.design = pieced(cut, :linen, :indigo)
      :triangles(cut, false) => piece.design = pieced(cut, :indigo, :linen)
    }

    grid[space] = piece
  }

  grid
}

test "the patterns are those that a search of every block's picture finds" (
  alterations: List<(Near, Near, Alteration)>,
  row: Near,
  column: Near,
) {
  grid = altered(alterations)
  var expected = List<(Block, List<Symmetry>, List<Int>)>()
  for size in 2..=5 {
    for corner in 0..25 {
      block = Block { top: corner / 5, left: corner % 5, size }
      inside = grid.keys()
        .filter(it => 0 <= it.row - block.top < size and 0 <= it.column - block.left < size)
      if inside.size < size * size or not inside.has(Space { row, column }) { continue }
      shares: List<Int> =
        ["a", "b", "c"].map(id => inside.count(it => grid.get(it)?.quilter_id == id))
      symmetries = seen_by_eye(grid, block)
      if not shares.has(size * size) and not symmetries.is_empty() {
        expected.push((block, symmetries, shares))
      }
    }
  }

  found = patterns_around(grid, Space { row, column })
  expect found.map(
    it => (it.block, it.symmetries, ["a", "b", "c"].map(id => it.shares.get(id) else 0))
  ) == expected
}

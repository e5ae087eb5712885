// The ways in which a square block can look the same when it's mirrored or turned.
import ./designs { Edge }
import ./grids { Block, Grid, Space }

// A block that survives a quarter turn one way survives it the other way too, so that counts once.
pub table Symmetry | label: Str {
  left_right       | "Mirrors left to right"
  top_bottom       | "Mirrors top to bottom"
  falling_diagonal | "Mirrors across the falling diagonal"
  rising_diagonal  | "Mirrors across the rising diagonal"
  half_turn        | "Looks the same after a half turn"
  quarter_turn     | "Looks the same after a quarter turn"
}

pub fn symmetries_of(grid: Grid, block: Block) -> List<Symmetry> {
  claim every symmetry: Symmetry { result.has(symmetry) == looks_same(grid, block, symmetry) }

  Symmetry.all.filter(symmetry => looks_same(grid, block, symmetry))
}

// Whether every edge of every patch would land on an edge of the same fabric.
pub fn looks_same(grid: Grid, block: Block, symmetry: Symmetry) -> Bool {
  every row in block.top..block.top + block.size {
    every column in block.left..block.left + block.size {
      matches_image(grid, block, symmetry, Space { row, column })
    }
  }
}

fn matches_image(grid: Grid, block: Block, symmetry: Symmetry, space: Space) -> Bool {
  require block.covers(space)

  piece = grid.get(space) else return false
  image = grid.get(moved_space(symmetry, block, space)) else return false
  Edge.all.all(edge => piece.design.along(edge) == image.design.along(moved_edge(symmetry, edge)))
}

fn moved_space(symmetry: Symmetry, block: Block, space: Space) -> Space {
  require block.covers(space)

  (down, across, last) = (space.row - block.top, space.column - block.left, block.size - 1)
  (new_down, new_across) = match symmetry {
    :left_right => (down, last - across)
    :top_bottom => (last - down, across)
    :falling_diagonal => (across, down)
    :rising_diagonal => (last - across, last - down)
    :half_turn => (last - down, last - across)
    :quarter_turn => (across, last - down)
  }

  Space { row: block.top + new_down, column: block.left + new_across }
}

fn moved_edge(symmetry: Symmetry, edge: Edge) -> Edge {
  // Where the top, right, bottom and left edges go.
  destinations: [Edge; 4] = match symmetry {
    :left_right => [:top, :left, :bottom, :right]
    :top_bottom => [:bottom, :right, :top, :left]
    :falling_diagonal => [:left, :bottom, :right, :top]
    :rising_diagonal => [:right, :top, :left, :bottom]
    :half_turn => [:bottom, :left, :top, :right]
    :quarter_turn => [:right, :bottom, :left, :top]
  }

  destinations[Int(edge)]
}

// ## The same moves in plane geometry
// A slip in either list of moves would score the wrong blocks, so they're held to the textbook.

pub proof fn moves_match_geometry(symmetry: Symmetry, block: Block, space: Space, edge: Edge) {
  require block.covers(space)
  claim midpoint(block, moved_space(symmetry, block, space), moved_edge(symmetry, edge))
    == transformed(symmetry, midpoint(block, space, edge))
}

// The middle of a patch's edge, in half patches to the right of the block's center and above it.
spec fn midpoint(block: Block, space: Space, edge: Edge) -> (Int, Int) {
  x = 2 * (space.column - block.left) + 1 - block.size
  y = block.size - 1 - 2 * (space.row - block.top)
  match edge {
    :top => (x, y + 1)
    :right => (x + 1, y)
    :bottom => (x, y - 1)
    :left => (x - 1, y)
  }
}

spec fn transformed(symmetry: Symmetry, point: (Int, Int)) -> (Int, Int) {
  (x, y) = point
  match symmetry {
    :left_right => (-x, y)
    :top_bottom => (x, -y)
    :falling_diagonal => (-y, -x)
    :rising_diagonal => (y, x)
    :half_turn => (-x, -y)
    :quarter_turn => (y, -x)
  }
}

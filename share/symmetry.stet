// The ways in which a square block can look the same when it's mirrored or turned.
part symmetry_proof

import ./designs { Design, Edge, pieced }
import ./fabrics { Fabric }
import ./grids { Block, Grid, Space }

// A block that survives a quarter turn one way survives it the other way too, so that counts once.
pub table Symmetry | label: Str {
  left_right       | "Mirrors left to right"
  top_bottom       | "Mirrors top to bottom"
  falling_diagonal | "Mirrors across the falling diagonal"
  rising_diagonal  | "Mirrors across the rising diagonal"
  half_turn        | "Looks the same after a half turn"
  quarter_turn     | "Looks the same after a quarter turn"
}

pub fn symmetries_of(grid: Grid, block: Block) -> List<Symmetry> {
  claim result == Symmetry.all.filter(symmetry => is_symmetric(grid, block, symmetry))
  claim every symmetry: Symmetry { result.has(symmetry) == is_symmetric(grid, block, symmetry) }

  prove every symmetry: Symmetry {
    looks_same(grid, block, symmetry) == is_symmetric(grid, block, symmetry)
  } by {
    edges_decide_the_picture(grid, block, symmetry)
  }

  Symmetry.all.filter(symmetry => looks_same(grid, block, symmetry))
}

// Whether every edge of every patch would land on an edge of the same fabric.
fn looks_same(grid: Grid, block: Block, symmetry: Symmetry) -> Bool {
  every row in block.top..block.top + block.size {
    every column in block.left..block.left + block.size {
      matches_image(grid, block, symmetry, Space { row, column })
    }
  }
}

fn matches_image(grid: Grid, block: Block, symmetry: Symmetry, space: Space) -> Bool {
  require block.covers(space)

  piece = grid.get(space) else return false
  image = grid.get(moved_space(symmetry, block, space)) else return false
  Edge.all.all(edge => piece.design.along(edge) == image.design.along(moved_edge(symmetry, edge)))
}

fn moved_space(symmetry: Symmetry, block: Block, space: Space) -> Space {
  require block.covers(space)

  (down, across, last) = (space.row - block.top, space.column - block.left, block.size - 1)
  (new_down, new_across) = match symmetry {
    :left_right => (down, last - across)
    :top_bottom => (last - down, across)
    :falling_diagonal => (across, down)
    :rising_diagonal => (last - across, last - down)
    :half_turn => (last - down, last - across)
    :quarter_turn => (across, last - down)
  }

  Space { row: block.top + new_down, column: block.left + new_across }
}

fn moved_edge(symmetry: Symmetry, edge: Edge) -> Edge {
  // Where the top, right, bottom and left edges go.
  destinations: [Edge; 4] = match symmetry {
    :left_right => [:top, :left, :bottom, :right]
    :top_bottom => [:bottom, :right, :top, :left]
    :falling_diagonal => [:left, :bottom, :right, :top]
    :rising_diagonal => [:right, :top, :left, :bottom]
    :half_turn => [:bottom, :left, :top, :right]
    :quarter_turn => [:right, :bottom, :left, :top]
  }

  destinations[Int(edge)]
}

// ## Drawing with symmetries

// A patch, and its image wherever these symmetries take it, one after another. A space gets the
// first image that reaches it, so a patch that doesn't match its own image stays as it was drawn.
pub fn repeated(
  block: Block,
  symmetries: [Symmetry],
  space: Space,
  design: Design,
) -> Map<Space, Design> {
  require block.covers(space)

  var images = Map<Space, Design>(), to_move = Deque<(Space, Design)>()
  to_move.push_back((space, design))
  while to_move.pop_front() is some((place, image)) {
    if images.has(place) { continue }
    images[place] = image
    for symmetry in symmetries {
      to_move.push_back((moved_space(symmetry, block, place), moved_design(symmetry, image)))
    }
  }

  images
}

fn moved_design(symmetry: Symmetry, design: Design) -> Design {
  claim every edge: Edge {
    result.along(moved_edge(symmetry, edge)) == design.along(edge)
  }

  var fabrics = [design.upper; 4]
  for edge in Edge.all {
    fabrics[Int(moved_edge(symmetry, edge))] = design.along(edge)
  }

  [top, _, bottom, left] = fabrics
  pieced(if left == top { :rising } else { :falling }, top, bottom)
}

// ## What a symmetry means
// The code above compares edges by two lists of moves. It's held to this definition, which has only
// the colors of a picture and plane geometry.

// Whether every dot of the block has a color, and would land on a dot of that same color.
pub spec fn is_symmetric(grid: Grid, block: Block, symmetry: Symmetry) -> Bool {
  opaque

  every dot: Dot {
    every image: Dot {
      if block.covers(dot.space) and lands_on(symmetry, block, dot, image) {
        color(grid, dot) is not none and color(grid, dot) == color(grid, image)
      }
    }
  }
}

// A point in a space, to the right of its center and above it. A space is 200 wide. The points on
// its diagonals are left out, since a seam has no color.
data Dot { space: Space, x: Offset, y: Offset } where x != y and x != -y

type Offset = Int where -100 < it < 100

spec fn color(grid: Grid, dot: Dot) -> Fabric? {
  design = try grid.get(dot.space)?.design
  is_above_seam = if design.cut == :rising { dot.y > dot.x } else { dot.y > -dot.x }
  if is_above_seam { design.upper } else { design.lower }
}

spec fn lands_on(symmetry: Symmetry, block: Block, dot: Dot, image: Dot) -> Bool {
  position(block, image) == transformed(symmetry, position(block, dot))
}

// How far a dot is to the right of the block's center, and above it.
spec fn position(block: Block, dot: Dot) -> (Int, Int) {
  x = 200 * (dot.space.column - block.left) + 100 - 100 * block.size
  y = 100 * block.size - 100 - 200 * (dot.space.row - block.top)
  (x + dot.x, y + dot.y)
}

spec fn transformed(symmetry: Symmetry, point: (Int, Int)) -> (Int, Int) {
  (x, y) = point
  match symmetry {
    :left_right => (-x, y)
    :top_bottom => (x, -y)
    :falling_diagonal => (-y, -x)
    :rising_diagonal => (y, x)
    :half_turn => (-x, -y)
    :quarter_turn => (y, -x)
  }
}

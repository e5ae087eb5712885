import ./designs { Cut, Design, pieced }
import ./drawings { diamond, Drawing, drawn }
import ./fabrics { Fabric }
import ./grids { design, Piece, grid_from }

fn found_in(rows: [Str]) -> List<Symmetry> {
  symmetries_of(grid_from(rows), Block { top: 0, left: 0, size: rows.size })
}

test "a diamond has every symmetry, and a pinwheel only turns" {
  expect found_in(["aL/I aL%I", "aI%L aI/L"]) == Symmetry.all
  expect found_in(["aI%L aL/I", "aI/L aL%I"]) == [:half_turn, :quarter_turn]
}

test "a block can have any one mirror alone, or just a half turn" {
  expect found_in(["aL/I aL%I", "aC aC"]) == [:left_right]
  expect found_in(["aL/I aC", "aI%L aC"]) == [:top_bottom]
  expect found_in(["aL/I aC", "aC aI"]) == [:falling_diagonal]
  expect found_in(["aC aL%I", "aI aC"]) == [:rising_diagonal]
  expect found_in(["aL%I aC", "aC aI%L"]) == [:half_turn]
}

test "triangles that repeat aren't mirror images" {
  expect found_in(["aL/I aL/I", "aC aC"]).is_empty()
}

test "the middle patch of an odd block has to match itself" {
  expect found_in(["aL aL aL", "aL aC/I aL", "aL aL aL"]) == [:falling_diagonal]
  expect found_in(["aL aL aL", "aL . aL", "aL aL aL"]).is_empty()
}

// ## A model that paints the block, and mirrors or turns the picture

// A pixel that's on a seam has no color.
type Picture = List<List<Fabric?>>

const pixels = 4  // along one side of a patch

fn pixel(design: Design, x: Int, y: Int) -> Fabric? {
  above_seam = match design.cut {
    :plain => 1
    :rising => pixels - 1 - x - y
    :falling => x - y
  }

  if above_seam > 0 { design.upper } else if above_seam < 0 { design.lower } else { none }
}

fn painted(grid: Grid, block: Block) -> Picture {
  List.filled_by(block.size * pixels, y => List.filled_by(block.size * pixels, x => {
    space = Space { row: block.top + y / pixels, column: block.left + x / pixels }
    pixel((grid.get(space) else panic("it's finished")).design, x % pixels, y % pixels)
  }))
}

fn flipped(picture: Picture) -> Picture { picture.map(line => line.reversed()) }

fn turned(picture: Picture) -> Picture {
  List.filled_by(picture.size, x => picture.reversed().map(line => line[x]))
}

fn repainted(picture: Picture, symmetry: Symmetry) -> Picture {
  match symmetry {
    :left_right => flipped(picture)
    :top_bottom => picture.reversed()
    :falling_diagonal => flipped(turned(picture))
    :rising_diagonal => turned(flipped(picture))
    :half_turn => turned(turned(picture))
    :quarter_turn => turned(picture)
  }
}

pub fn seen_by_eye(grid: Grid, block: Block) -> List<Symmetry> {
  picture = painted(grid, block)
  Symmetry.all.filter(symmetry => repainted(picture, symmetry) == picture)
}

test "every 2 by 2 block of two colors has the symmetries that its picture has" {
  choices = ["aL", "aI", "aL/I", "aI/L", "aL%I", "aI%L"]
  block = Block { top: 1, left: 2, size: 2 }
  for number in 0..6 * 6 * 6 * 6 {
    [a, b, c, d] = [1, 6, 36, 216].map(unit => choices[number / unit % 6]) else never
    grid = grid_from(["aC", ". aC {a} {b}", ". . {c} {d}"])
    expect symmetries_of(grid, block) == seen_by_eye(grid, block)
  }
}

// ## Drawing with symmetries

test repeats_as {
  [], 0, 0, "L/I", ["L/I .", ". ."]                                        => true
  [:quarter_turn], 0, 0, "L/I", diamond                                    => true
  [:left_right, :top_bottom], 1, 1, "I/L", diamond                         => true
  [:quarter_turn], 0, 0, "I%L", ["I%L L/I", "I/L L%I"]                     => true
  [:half_turn], 0, 1, "L%I", [". L%I", "I%L ."]                            => true
  [:falling_diagonal], 0, 1, "L%I", [". L%I .", "I%L . .", ". . ."]        => true
  [:rising_diagonal], 0, 0, "L/I", ["L/I . .", ". . .", ". . I/L"]         => true
  [:quarter_turn, :left_right], 1, 1, "L/I", [". . .", ". L/I .", ". . ."] => true
}

// The block is away from the quilt's corner, where a slip in its place would show.
fn repeats_as(symmetries: [Symmetry], down: Int, across: Int, patch: Str, rows: [Str]) -> Bool {
  Drawing { block, designs } = drawn(rows, 2, 4)
  repeated(block, symmetries, Space { row: 1 + down, column: 3 + across }, design(patch)) == designs
}

type Few = Int where 0 <= it < 6

test "a block that's drawn with some symmetries looks as if it has them" (
  chosen: List<Symmetry>,
  strokes: List<(Few, Few, Design)>,
) {
  block = Block { top: 3, left: 1, size: each(5, 6) }
  var grid =
    Grid.of(block.spaces(), space => (space, Piece { design: design("L"), quilter_id: "" }))
  for (down, across, patch) in strokes {
    (row, column, last) = (down % block.size, across % block.size, block.size - 1)

    // Only a plain square is sure to match its own image.
    is_on_axis = row == column or row + column == last or row * 2 == last or column * 2 == last
    space = Space { row: block.top + row, column: block.left + column }
    stroke = if is_on_axis { pieced(:plain, patch.upper, patch.upper) } else { patch }
    images = repeated(block, chosen, space, stroke)
    expect images.get(space) == stroke
    for place, image in images { grid[place] = Piece { design: image, quilter_id: "" } }
  }

  seen = seen_by_eye(grid, block)
  expect chosen.all(symmetry => seen.has(symmetry))
}

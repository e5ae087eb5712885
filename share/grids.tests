import ./designs { pieced, plain }
import ./fabrics { Fabric }

// A space by its row and column, counted from 1 as they are on the page. Every helper that takes a
// place counts in this way.
pub fn at(row: Int, column: Int) -> Space { Space { row: row - 1, column: column - 1 } }

// Reads a design such as "L", "L/I" or "L%I". The letters are linen, indigo and cherry, with the
// upper one first. A / is a rising seam, and a % is a falling one.
pub fn design(notation: Str) -> Design {
  if notation.size == 1 { return plain(fabric(notation[0])) }
  pieced(
    if notation[1] == '/' { :rising } else { :falling },
    fabric(notation[0]),
    fabric(notation[2]),
  )
}

fn fabric(letter: u8) -> Fabric {
  match letter {
    'L' => :linen
    'I' => :indigo
    'C' => :cherry
    else => panic("no fabric has that letter")
  }
}

// Reads rows such as "aL bL/I .". Each patch is its quilter's initial and a design, and a dot is an
// empty space.
pub fn grid_from(rows: [Str]) -> Grid {
  var grid = Grid()
  for row, line in rows {
    for column, word in line.words().list() {
      if word == "." { continue }
      grid[Space { row, column }] = Piece { design: design(word[1..]), quilter_id: word[..1] }
    }
  }

  grid
}

test "a corner is in one block of each size, and the next space along is in two" {
  expect blocks_around(Space { row: each(0, 15), column: each(0, 15) }).size == 15
  expect blocks_around(Space { row: 0, column: 1 }).size == 14 * 2 + 1
}

test "a block is finished once it has no empty space" {
  grid = grid_from(["aL aL aL", "aL aL ."])
  expect Block { top: 0, left: 0, size: 2 }.is_finished(grid)
  expect not Block { top: 0, left: 1, size: 2 }.is_finished(grid)
}

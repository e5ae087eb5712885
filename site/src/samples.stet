// Traditional designs, for the screens that have no real quilt to show.
import ../../share/designs { Cut, Design, pieced, plain }
import ../../share/fabrics { Fabric }
import ../../share/grids { Grid, Piece, Space }
import ../../share/plans { Side }

pub table Sample | label: Str {
  cottage        | "Cottage"
  pinwheel       | "Pinwheel"
  bow_tie        | "Bow tie"
  diamond        | "Diamond"
}

// A 2×2 block, with each patch by a different person.
pub fn Sample.grid(self) -> Grid {
  var grid = Grid()
  for i, design in @designs() {
    grid[Space { row: i / 2, column: i % 2 }] = Piece { design, quilter_id: "{i}" }
  }

  grid
}

fn Sample.designs(self) -> [Design; 4] {
  match self {
    :cottage => [rising(:sky, :cherry), falling(:sky, :cherry), plain(:linen), plain(:linen)]
    :pinwheel => [
      falling(:teal, :linen), rising(:linen, :teal), rising(:teal, :linen), falling(:linen, :teal),
    ]
    :bow_tie => [plain(:plum), falling(:rose, :plum), falling(:plum, :rose), plain(:plum)]
    :diamond => [
      rising(:indigo, :rust), falling(:indigo, :rust), falling(:rust, :indigo),
      rising(:rust, :indigo),
    ]
  }
}

fn rising(upper: Fabric, lower: Fabric) -> Design { pieced(:rising, upper, lower) }
fn falling(upper: Fabric, lower: Fabric) -> Design { pieced(:falling, upper, lower) }

// Diamonds that spread from the middle.
pub fn barn_raising(rows: Side, columns: Side, colors: [Fabric]) -> Grid {
  var grid = Grid()
  if colors.is_empty() { return grid }
  for row in 0..rows {
    for column in 0..columns {
      ring = steps_from_middle(row, rows) + steps_from_middle(column, columns)
      cut: Cut = if (row < rows / 2) == (column < columns / 2) { :rising } else { :falling }
      (inner, outer) = (colors[ring % colors.size], colors[(ring + 1) % colors.size])
      design = if row < rows / 2 { pieced(cut, outer, inner) } else { pieced(cut, inner, outer) }
      grid[Space { row, column }] = Piece { design, quilter_id: "" }
    }
  }

  grid
}

fn steps_from_middle(position: Int, side: Side) -> Int {
  max(position - side / 2, side / 2 - 1 - position)
}

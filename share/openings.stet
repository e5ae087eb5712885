// Hints about where a patch could score. They give away the place, and leave the design to be
// found.
import ./designs { Cut, Design, pieced }
import ./fabrics { Fabric }
import ./grids { blocks_around, Grid, Piece, Space }
import ./patterns { pattern_in }
import ./plans { Plan }

// The empty spaces in which this person could finish a pattern with one patch.
pub fn openings(plan: Plan, grid: Grid, quilter_id: Str) -> List<Space> {
  pieces = designs_in(plan.palette).map(design => Piece { design, quilter_id })
  var found = List<Space>(), scratch = copy grid
  for row in 0..plan.rows {
    for column in 0..plan.columns {
      space = Space { row, column }
      if grid.has(space) { continue }
      if any_scores(edit scratch, space, pieces) { found.push(space) }
      _ = scratch.swap_remove(space)
    }
  }

  found
}

// This leaves one of the pieces in the space.
fn any_scores(edit grid: Grid, space: Space, pieces: [Piece]) -> Bool {
  // Any piece finishes the same blocks, and most spaces have none to finish.
  grid[space] = pieces[0]
  finished = blocks_around(space).filter(block => block.is_finished(grid))
  if finished.is_empty() { return false }
  for piece in pieces {
    grid[space] = piece
    if finished.any(block => pattern_in(grid, block) is not none) { return true }
  }

  false
}

fn designs_in(palette: [Fabric]) -> List<Design> {
  var all = List<Design>()
  for upper in palette {
    all.push(designs.plain(upper))
    for lower in palette.filter(other => other != upper) {
      for cut in [Cut.rising, Cut.falling] { all.push(pieced(cut, upper, lower)) }
    }
  }

  all
}

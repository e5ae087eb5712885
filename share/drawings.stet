// What a sketch shows, and how it compares with the quilt and with other sketches.
import ./designs { Design }
import ./grids { Block, Grid, Piece, Space }
import ./patterns { pattern_in }
import ./symmetry { is_symmetric, symmetries_of, Symmetry }

// Its spaces are the quilt's, and one that hasn't been drawn in has no entry.
pub data Drawing { block: Block, designs: Map<Space, Design> }

// Whether it has a patch for every space of its block, and for no other.
pub fn Drawing.is_complete(self) -> Bool {
  claim result == (every space: Space { @designs.has(space) == @block.covers(space) })

  @block.spaces().all(space => @designs.has(space))
    and @designs.all((space, _) => @block.covers(space))
}

// How it would be if one person sewed its top row, and another the rest.
pub fn Drawing.as_sewn(self) -> Grid {
  claim every space: Space { result.get(space)?.design == @designs.get(space) }

  Map.of(@designs.keys(), space => {
    design = @designs.get(space) else never
    (space, Piece { design, quilter_id: if space.row == @block.top { "one" } else { "another" } })
  })
}

pub fn Drawing.symmetries(self) -> List<Symmetry> {
  claim every symmetry: Symmetry {
    result.has(symmetry) == is_symmetric(@as_sewn(), @block, symmetry)
  }

  symmetries_of(@as_sewn(), @block)
}

// The points for its own block. Those for any smaller patterns inside it are left out.
pub fn Drawing.worth(self) -> Int { pattern_in(@as_sewn(), @block)?.points() else 0 }

// The first space in which a different patch has been sewn.
pub fn Drawing.clash_with_patches(self, grid: Grid) -> Space? {
  claim (result is none) == (every space, design in @designs {
    if grid.get(space) is some(piece) { piece.design == design }
  })

  @designs.keys().first_where(space => {
    grid.get(space) is some(piece) and piece.design != @designs.get(space)
  })
}

// The first space that they share in which they differ.
pub fn Drawing.clash_with(self, other: Drawing) -> Space? {
  claim (result is none) == (every space, design in @designs {
    if other.designs.get(space) is some(theirs) { theirs == design }
  })

  @designs.keys().first_where(space => {
    other.designs.get(space) is some(theirs) and theirs != @designs.get(space)
  })
}

pub type Outcome = finished | spoiled

// What the patch that has just been sewn into this space does to an open sketch.
pub fn Drawing.outcome(self, grid: Grid, space: Space) -> Outcome? {
  spec is_as_drawn = grid.get(space)?.design == @designs.get(space)
  spec is_full = every other, _ in @designs { grid.has(other) }
  claim (result == Outcome.spoiled) == (@designs.has(space) and not is_as_drawn)
  claim (result == Outcome.finished) == (@designs.has(space) and is_as_drawn and is_full)

  if grid.get(space)?.design != try @designs.get(space) { return :spoiled }
  if @designs.all((other, _) => grid.has(other)) { :finished } else { none }
}

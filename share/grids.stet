// The spaces of a quilt, what's in them, and the square blocks that they make up.
import json { Json }
import ./designs { Design }
import ./plans { max_side, Plan }

// Rows and columns count from 0, at the top left. People are shown them counting from 1.
pub type Position = Int where 0 <= it < max_side, "That space isn't in this quilt."
pub data Space { row: Position, column: Position }

pub Space is Json, Ordered

pub fn Space.is_inside(self, plan: Plan) -> Bool { @row < plan.rows and @column < plan.columns }

spec fn Space.is_before(self, row: Int, column: Int) -> Bool {
  @row < row or (@row == row and @column < column)
}

pub data Piece { design: Design, quilter_id: Text }

// An empty space has no entry.
pub type Grid = Map<Space, Piece>

pub type BlockSize = Int where 2 <= it <= max_side, "A block is from 2 by 2 to 16 by 16."

pub data Block { top: Position, left: Position, size: BlockSize }
  where top + size <= max_side and left + size <= max_side, "That block isn't inside this quilt."

pub Block is Json, Ordered

pub fn Block.is_inside(self, plan: Plan) -> Bool {
  claim result == (every space: Space {
    if @covers(space) { space.is_inside(plan) }
  })

  Space { row: @top + @size - 1, column: @left + @size - 1 }.is_inside(plan)
}

pub fn Block.covers(self, space: Space) -> Bool {
  @top <= space.row < @top + @size and @left <= space.column < @left + @size
}

pub fn Block.spaces(self) -> List<Space> {
  claim every space: Space { result.has(space) == @covers(space) }
  claim result.all_distinct(space => space) and result.size == @size * @size
  claim is_row_by_row(result)

  var spaces = List<Space>()
  for row in @top..@top + @size {
    invariant spaces.size == (row - @top) * @size

    for column in @left..@left + @size {
      invariant every space: Space {
        spaces.has(space) == (@covers(space) and space.is_before(row, column))
      }

      spaces.push(Space { row, column })
    }
  }

  spaces
}

spec fn is_row_by_row(spaces: [Space]) -> Bool {
  every i, later in spaces {
    every j in 0..i { spaces[j].is_before(later.row, later.column) }
  }
}

pub fn Block.empty_spaces(self, grid: Grid) -> List<Space> {
  claim every space: Space {
    result.has(space) == (@covers(space) and not grid.has(space))
  }

  claim is_row_by_row(result)

  @spaces().filter(space => not grid.has(space))
}

pub fn Block.is_finished(self, grid: Grid) -> Bool {
  claim result == (every space: Space {
    if @covers(space) { grid.has(space) }
  })

  for row in @top..@top + @size {
    for column in @left..@left + @size {
      invariant every space: Space {
        if @covers(space) and space.is_before(row, column) { grid.has(space) }
      }

      if not grid.has(Space { row, column }) { return false }
    }
  }

  true
}

// The blocks that cover a space in a quilt of the largest size, smallest first. In a smaller quilt,
// those that hang over the edge are simply never finished.
pub fn blocks_around(space: Space) -> List<Block> {
  claim every block: Block { result.has(block) == block.covers(space) }
  claim result.all_distinct(block => block)

  var blocks = List<Block>()
  for size in 2..=max_side {
    for top in max(0, space.row - size + 1)..=min(space.row, max_side - size) {
      for left in max(0, space.column - size + 1)..=min(space.column, max_side - size) {
        invariant lists_up_to(blocks, space, size, top, left)

        blocks.push(Block { top, left, size })
      }
    }
  }

  blocks
}

// Whether `blocks` has just those around `space` that come before the one with this size and place.
spec fn lists_up_to(blocks: [Block], space: Space, size: Int, top: Int, left: Int) -> Bool {
  every block: Block {
    corner = Space { row: block.top, column: block.left }
    is_earlier = block.size < size or (block.size == size and corner.is_before(top, left))
    blocks.has(block) == (block.covers(space) and is_earlier)
  }
}

// A sketch that's still being drawn, and that only its author's page has.
import ../../share/designs { Design }
import ../../share/drawings { Drawing }
import ../../share/grids { Block, Space }
import ../../share/plans { Plan }
import ../../share/symmetry { repeated, Symmetry }
import ../../src/quilts { ShownQuilt }

// What's sewn or sketched in each space of a quilt.
pub type Ground = Map<Space, Design>

pub fn ground_of(quilt: ShownQuilt) -> Ground {
  var ground = copy quilt.sketched
  for entry in quilt.history { ground[entry.space] = entry.piece.design }
  ground
}

pub type Draft {
  pub readonly block: Block = Block { top: 0, left: 0, size: 2 },
  pub readonly symmetries: List<Symmetry> = [],

  // By their place within the block, so that they move with it.
  drawn: Map<(Int, Int), Design> = Map(),

  // The ground when the block was placed, so that no patch goes missing if a sketch under it ends.
  start: Ground = Map(),
}

pub fn Draft.new() -> Draft { Draft {} }
fn Draft.is_untouched(self) -> Bool { @drawn.size == 0 }

// A block that would hang over the quilt's edge is moved back inside.
pub fn Draft.place(edit self, plan: Plan, ground: Ground, top: Int, left: Int, size: Int) {
  @block = Block { top: min(top, plan.rows - size), left: min(left, plan.columns - size), size }
  @start = ground
}

// Once there's a drawing, it stays where it is, so a stray tap beside it doesn't move it.
pub fn Draft.move_if_untouched(edit self, plan: Plan, ground: Ground, corner: Space) {
  if @is_untouched() { @place(plan, ground, corner.row, corner.column, @block.size) }
}

pub fn Draft.start_over(edit self, ground: Ground) {
  @drawn = Map()
  @start = ground
}

pub fn Draft.toggle(edit self, symmetry: Symmetry) {
  @symmetries = Symmetry.all.filter(it => @symmetries.has(it) != (it == symmetry))
}

pub fn Draft.draw(edit self, space: Space, design: Design) {
  for place, image in repeated(@block, @symmetries, space, design) {
    @drawn[within(@block, place)] = image
  }
}

pub fn Draft.drawing(self, ground: Ground) -> Drawing {
  var designs = Map<Space, Design>()
  for space in @block.spaces() {
    designs[space] =
      @drawn.get(within(@block, space)) else @start.get(space) else ground.get(space) else continue
  }

  Drawing { block: @block, designs }
}

fn within(block: Block, space: Space) -> (Int, Int) {
  (space.row - block.top, space.column - block.left)
}

// The spaces that keep a drawing from being pinned.
pub fn clashes(drawing: Drawing, ground: Ground) -> List<Space> {
  drawing.designs.keys().filter(it => ground.has(it) and ground.get(it) != drawing.designs.get(it))
}

// Picks out part of a quilt, by dimming the rest.
import ../../share/grids { Block, Grid, Space }
import ../../share/history { Entry }
import ../../share/plans { Plan }
import ../../share/symmetry { Symmetry }
import ../../src/quilts { ShownSketch }
import ./cloth { unit }
import ./demonstration { Demonstration }

pub type Spotlight = quilter(id: Text) | pattern(Block, Symmetry) | sketch(id: Text, Block)

// Whether what it shows is in the scores, the patterns or the open sketches. The button that
// would turn it off goes with its row, so it mustn't outlast that.
pub fn Spotlight.is_listed(self, history: [Entry], sketches: [ShownSketch]) -> Bool {
  match self {
    :quilter(id) => history.any(entry => entry.piece.quilter_id == id)
    :pattern(block, _) => history.any(entry => entry.patterns.any(it => it.block == block))
    :sketch(id, _) => sketches.any(it => it.id == id)
  }
}

pub view Beam(spotlight: Spotlight, plan: Plan, grid: Grid) {
  match spotlight {
    :quilter(id) => <Shade
      plan={plan}
      lit={grid.keys().filter(it => grid.get(it)?.quilter_id == id)}
    />
    :sketch(_, block) => <Shade plan={plan} lit={block.spaces()}/>
    :pattern(block, symmetry) => {
      <Shade plan={plan} lit={block.spaces()}/>
      <Demonstration key={(block, symmetry)} grid={grid} block={block} symmetry={symmetry}/>
    }
  }
}

pub view Shade(plan: Plan, lit: [Space]) {
  holes = lit.map(it => "M{it.column * unit} {it.row * unit}h{unit}v{unit}h-{unit}z").join("")

  <path class="shade" d="M0 0H{plan.columns * unit}V{plan.rows * unit}H0z{holes}"/>
}

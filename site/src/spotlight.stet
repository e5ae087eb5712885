// Picks out part of a quilt, by dimming the rest.
import ../../share/grids { Grid, Space }
import ../../share/plans { Plan }
import ./cloth { unit }

pub type Spotlight = quilter(id: Text)

// Picking what's already lit turns the light off.
pub fn toggled(current: Spotlight?, picked: Spotlight) -> Spotlight? {
  if current == picked { none } else { picked }
}

pub view Beam(spotlight: Spotlight, plan: Plan, grid: Grid) {
  match spotlight {
    :quilter(id) => <Shade
      plan={plan}
      lit={grid.keys().filter(it => grid.get(it)?.sewer_id == id)}
    />
  }
}

view Shade(plan: Plan, lit: [Space]) {
  holes = lit.map(it => "M{it.column * unit} {it.row * unit}h{unit}v{unit}h-{unit}z").join("")

  <path class="shade" d="M0 0H{plan.columns * unit}V{plan.rows * unit}H0z{holes}"/>
}

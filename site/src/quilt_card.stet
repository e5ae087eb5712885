// A quilt in a list.
import ../../src/quilts { Summary }
import ./cloth { binding_color, Cloth }

pub view QuiltCard(quilt: Summary, children: view()) {
  <li class="card quilt-card">
    <div class="wall">
      <div
        class="hanging"
        style.--binding={if quilt.label is not none { binding_color(quilt.plan.palette) }}
        style.--columns={quilt.plan.columns}
        style.--rows={quilt.plan.rows}
      >
        <Cloth
          grid={Map.of(quilt.pieces, it => it)}
          rows={quilt.plan.rows}
          columns={quilt.plan.columns}
        />
      </div>
    </div>
    <h2><a href="/quilts/{quilt.id}">{quilt.title}</a></h2>
    children()
  </li>
}

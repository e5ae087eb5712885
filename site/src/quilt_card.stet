// A quilt in a list.
import ../../share/history { grid_of }
import ../../src/quilts { ShownQuilt }
import ./cloth { Cloth }

pub view QuiltCard(quilt: ShownQuilt, children: view()) {
  <li class="card quilt-card">
    <div class="wall">
      <div class="hanging" style.--columns={quilt.plan.columns} style.--rows={quilt.plan.rows}>
        <Cloth grid={grid_of(quilt.history)} rows={quilt.plan.rows} columns={quilt.plan.columns}/>
      </div>
    </div>
    <h2><a href="/quilts/{quilt.id}">{quilt.title}</a></h2>
    children()
  </li>
}

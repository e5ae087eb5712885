// A quilt that's still on the frame, with the means to sew into it.
import ../../share/grids { Piece, Space }
import ../../share/history { grid_of }
import ../../share/patterns { would_finish }
import ../../src/quilts { ShownQuilt }
import ../../src/sewing { Basket }
import ./cloth { PatchShape }
import ./cutting { Cutting }
import ./display { Display }
import ./marks { Outline }
import ./sewing_table { SewingTable }

pub view Workroom(quilt: ShownQuilt, basket: Basket, my_id: Str) {
  live grid = grid_of(quilt.history)
  var cutting = Cutting(quilt.plan.palette)
  live piece = Piece { design: @cutting.design(), sewer_id: my_id }

  // Where they mean to sew. It was empty when they chose it, but someone may have filled it since.
  var pinned: Space? = none
  live trial = if @pinned is some(space) and may_sew(space) { @pinned } else { none }
  live preview = if @trial is some(space) { would_finish(@grid, space, @piece) } else { [] }

  fn may_sew(space: Space) -> Bool { basket.left > 0 and not @grid.has(space) }

  <Display
    plan={quilt.plan}
    history={quilt.history}
    first_outlining={:newest}
    on.choose={@pinned = if may_sew(value) { value } else { none }}
  >
    view overlay() {
      if @trial is some(space) { <PatchShape design={@piece.design} space={space}/> }
      for pattern in @preview key pattern.block {
        <Outline block={pattern.block} is_preview={true}/>
      }
    }
    if quilt.history.size == quilt.plan.space_count() {
      <p class="alert success">"Every space is filled. Now {quilt.curator} can bind the quilt."</p>
    } else {
      <SewingTable
        quilt={quilt}
        basket={basket}
        my_id={my_id}
        cutting={edit @cutting}
        pinned={@pinned}
        preview={@preview}
        on.sewn={if @pinned == value { @pinned = none }}
      />
    }
  </Display>
}

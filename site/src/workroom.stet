// A quilt that's still on the frame, with the means to sew into it.
import ../../share/grids { Piece, Space }
import ../../share/history { grid_of }
import ../../share/openings { openings }
import ../../share/patterns { would_finish }
import ../../src/quilts { ShownQuilt }
import ../../src/sewing { Basket }
import ./board
import ./cloth { PatchShape }
import ./cutting { Cutting }
import ./display { Display }
import ./marks { Outlines, Scrap, Sparkle }
import ./outlining { Outlining }
import ./sewing_table { SewingTable }
import ./sketch_list { SketchList }
import ./spotlight { Spotlight, toggled }
import ./wording

pub view Workroom(quilt: ShownQuilt, basket: Basket, my_id: Str) {
  live grid = grid_of(quilt.history)
  var cutting = Cutting(quilt.plan.palette)
  live piece = Piece { design: @cutting.design(), quilter_id: my_id }

  // Where they mean to sew. It was empty when they chose it, but someone may have filled it since.
  var target: Space? = none
  live trial = if @target is some(space) and may_sew(space) { @target } else { none }
  live preview = if @trial is some(space) { would_finish(@grid, space, @piece) } else { [] }

  var wants_hints = false
  live hints = if @wants_hints { openings(quilt.plan, @grid, my_id) } else { [] }

  var shows_sketches = true
  live scraps = quilt.sketched.filter((space, _) => @shows_sketches and not @grid.has(space))
  live remarks =
    Map.of(@scraps.map((space, it) => (space, "sketched as {it.description()}")), it => it)
  var spotlight: Spotlight? = none

  fn may_sew(space: Space) -> Bool { basket.left > 0 and not @grid.has(space) }

  fn choose(space: Space) {
    @target = if may_sew(space) { space } else { none }
    if @target is none { return }
    if quilt.sketched.get(space) is some(design) { @cutting.copy_design(design) }

    // The space comes last, since it matters more in a window that hasn't room for both.
    Window.scroll_into_view("sewing-table")
    Window.scroll_into_view(board.id_of(space))
  }

  <Display
    quilt_id={quilt.id}
    plan={quilt.plan}
    history={quilt.history}
    is_open={true}
    spotlight={edit @spotlight}
    remarks={@remarks}
    on.choose={choose(value)}
  >
    view controls() {
      <label>
        <input type="checkbox" role="switch" checked={edit @shows_sketches}/>"Show sketches"
      </label>
      <HintSwitch is_on={edit @wants_hints} hints={@hints}/>
    }
    view lists() {
      <SketchList
        quilt={quilt}
        on.pick={
          @shows_sketches = true
          @spotlight = toggled(@spotlight, :sketch(value.block))
        }
      />
    }
    view overlay() {
      for space, design in @scraps key space { <Scrap design={design} space={space}/> }
      for space in @hints key space { <Sparkle space={space}/> }
      if @trial is some(space) { <PatchShape design={@piece.design} space={space}/> }
      <Outlines blocks={Outlining.best.pick(@preview).map(it => it.block)} is_preview={true}/>
    }
    if quilt.history.size == quilt.plan.space_count() {
      <p class="alert success">"Every space is filled. Now {quilt.curator} can bind the quilt."</p>
    } else {
      <SewingTable
        quilt={quilt}
        basket={basket}
        my_id={my_id}
        cutting={edit @cutting}
        target={@target}
        preview={@preview}
        on.sewn={if @target == value { @target = none }}
      />
    }
  </Display>
}

view HintSwitch(edit is_on: Bool, hints: [Space]) {
  <label>
    <input type="checkbox" role="switch" checked={edit @is_on}/>"Show where I could score"
  </label>
  <p role="status" class="muted" class.sr-only={not @is_on or not hints.is_empty()}>
    if @is_on and hints.is_empty() {
      "Nowhere yet, so set something up for a colleague."
    } else {
      {hints.map(space => wording.place(space)).join(". ")}
    }
  </p>
}

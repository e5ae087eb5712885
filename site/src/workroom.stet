// A quilt that's still on the frame, with the means to sew into it and to sketch on it.
import icons { Icon }
import ../../share/grids { Piece, Space }
import ../../share/history { grid_of }
import ../../share/openings { openings }
import ../../src/quilts { ShownQuilt, ShownSketch }
import ../../src/sewing { Basket }
import ./attention { Attention }
import ./board
import ./cutting { Cutting }
import ./display { Display }
import ./draft { Draft, ground_of }
import ./hints { HintSwitch, Sparkles }
import ./marks { Scrap }
import ./remarks { remarks_for }
import ./sewing_table { SewingTable }
import ./sketch_list { SketchList }
import ./sketch_pad { Sheet, SketchPad }
import ./trial { Trial, TrialPatch }

// This only joins the parts together. attention.stet says what the reader can be doing.
pub view Workroom(quilt: ShownQuilt, basket: Basket, my_id: Str, on.sew_the_rest: ShownSketch) {
  var attention = Attention()
  var cutting = Cutting(quilt.plan.palette)
  var draft = Draft()
  var shows_sketches = true
  var wants_hints = false

  live grid = grid_of(quilt.history)
  live ground = ground_of(quilt)
  live is_full = quilt.history.size == quilt.plan.space_count()
  live target = @attention.target()
  live is_drawing = @attention.is_drawing()

  // What's drawn over the patches, from the bottom up.
  live scraps = quilt.sketched.filter((space, _) => @shows_sketches and not @grid.has(space))
  live hints = if @wants_hints { openings(quilt.plan, @grid, my_id) } else { [] }
  live trial = if @target is some(space) and may_sew(space) {
    some(Trial(@grid, space, Piece { design: @cutting.design(), quilter_id: my_id }))
  } else {
    none
  }

  live drawing = if @is_drawing { @draft.drawing(@ground) } else { none }

  live remarks = remarks_for(@scraps, @drawing, @ground)

  task follow_lists {
    run while @attention.spotlight is some(lit) and not lit.is_listed(quilt.history, quilt.sketches)

    @attention.follow(:lose_row)
  }

  fn may_sew(space: Space) -> Bool { basket.left > 0 and not @grid.has(space) }

  fn press(space: Space) {
    if @is_drawing {
      draw_at(space)
    } else if may_sew(space) {
      aim_at(space)
    } else {
      @attention.follow(:point_out(space))
    }
  }

  fn aim_at(space: Space) {
    @attention.follow(:aim(space))
    if quilt.sketched.get(space) is some(design) { @cutting.copy_design(design) }

    // The space comes last, since it matters more in a window that hasn't room for both.
    Window.scroll_into_view("sewing-table")
    Window.scroll_into_view(board.id_of(space))
  }

  fn draw_at(space: Space) {
    @attention.follow(:draw)
    if @draft.block.covers(space) {
      @draft.draw(space, @cutting.design())
    } else {
      @draft.move_if_untouched(quilt.plan, @ground, space)
    }
  }

  // A drawing that was closed is picked up where it was left.
  fn start_drawing() {
    corner = @attention.chosen() else Space { row: 0, column: 0 }
    @draft.move_if_untouched(quilt.plan, @ground, corner)
    @attention.follow(:draw)
    Window.focus("sketch-pad")
    Window.scroll_into_view("sketch-pad")
    Window.scroll_into_view("board")
  }

  fn stop_drawing() {
    @attention.follow(:stop_drawing)
    Window.focus("start-drawing")
    Window.scroll_into_view("board")
  }

  <Display
    quilt_id={quilt.id}
    plan={quilt.plan}
    history={quilt.history}
    is_open={true}
    attention={edit @attention}
    remarks={@remarks}
    on.press={press(value)}
  >
    view controls() {
      <label>
        <input type="checkbox" role="switch" checked={edit @shows_sketches}/>"Show sketches"
      </label>
      <HintSwitch is_on={edit @wants_hints} hints={@hints}/>
    }
    view lists() {
      <SketchList
        quilt={quilt}
        on.pick={
          @shows_sketches = true
          @attention.follow(:pick(:sketch(value.id, value.block)))
        }
        on.sew={on.sew_the_rest(value)}
      >
        if not @is_drawing and not @is_full {
          <button id="start-drawing" class="end" on.click={start_drawing()}>
            <Icon name={icons.pencil_ruler}/>"Sketch a block"
          </button>
        }
      </SketchList>
    }
    view overlay() {
      for space, design in @scraps key space { <Scrap design={design} space={space}/> }
      <Sparkles hints={@hints}/>
      if @trial is some(trial) { <TrialPatch trial={trial}/> }
      if @drawing is some(drawing) {
        <Sheet plan={quilt.plan} drawing={drawing} sewn={@grid} ground={@ground}/>
      }
    }
    if @is_drawing {
      <SketchPad
        quilt_id={quilt.id}
        plan={quilt.plan}
        ground={@ground}
        draft={edit @draft}
        cutting={edit @cutting}
        on.pinned={
          @draft = Draft()
          @shows_sketches = true
          stop_drawing()
        }
        on.close={stop_drawing()}
      />
    } else if @is_full {
      <p class="alert success">"Every space is filled. Now {quilt.curator} can bind the quilt."</p>
    } else {
      <SewingTable
        quilt={quilt}
        basket={basket}
        my_id={my_id}
        cutting={edit @cutting}
        target={@target}
        preview={@trial?.patterns else []}
        on.sewn={@attention.follow(:sewn(value))}
      />
    }
  </Display>
}

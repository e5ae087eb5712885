// A quilt that's still on the frame, with the means to sew into it and to sketch on it.
import icons { Icon }
import ../../share/designs { Design }
import ../../share/drawings { Drawing }
import ../../share/grids { Piece, Space }
import ../../share/history { grid_of }
import ../../share/openings { openings }
import ../../share/patterns { would_finish }
import ../../src/quilts { ShownQuilt, ShownSketch }
import ../../src/sewing { Basket }
import ./attention { Attention }
import ./board
import ./cloth { PatchShape }
import ./cutting { Cutting }
import ./display { Display }
import ./draft { Draft, Ground }
import ./marks { Outlines, Scrap, Sparkle }
import ./outlining { Outlining }
import ./sewing_table { SewingTable }
import ./sketch_list { SketchList }
import ./sketch_pad { remarks_on, Sheet, SketchPad }
import ./wording

pub view Workroom(quilt: ShownQuilt, basket: Basket, my_id: Str, on.sew_the_rest: ShownSketch) {
  live grid = grid_of(quilt.history)
  var cutting = Cutting(quilt.plan.palette)
  live piece = Piece { design: @cutting.design(), quilter_id: my_id }

  live is_full = quilt.history.size == quilt.plan.space_count()

  var attention = Attention()
  live target = @attention.target()
  live trial = if @target is some(space) and may_sew(space) { @target } else { none }
  live preview = if @trial is some(space) { would_finish(@grid, space, @piece) } else { [] }

  var wants_hints = false
  live hints = if @wants_hints { openings(quilt.plan, @grid, my_id) } else { [] }

  var shows_sketches = true
  live scraps = quilt.sketched.filter((space, _) => @shows_sketches and not @grid.has(space))

  live is_drawing = @attention.is_drawing()
  var draft = Draft()
  live ground = ground_of(quilt)
  live drawing = if @is_drawing { @draft.drawing(@ground) } else { none }
  live remarks = remarks_for(@scraps, @drawing, @ground)

  task follow_lists {
    run while @attention.spotlight is some(lit) and not lit.is_listed(quilt.history, quilt.sketches)

    @attention.follow(:lose_row)
  }

  fn may_sew(space: Space) -> Bool { basket.left > 0 and not @grid.has(space) }

  fn choose(space: Space) {
    if not may_sew(space) { return @attention.follow(:point_out(space)) }
    @attention.follow(:aim(space))
    if quilt.sketched.get(space) is some(design) { @cutting.copy_design(design) }

    // The space comes last, since it matters more in a window that hasn't room for both.
    Window.scroll_into_view("sewing-table")
    Window.scroll_into_view(board.id_of(space))
  }

  // A drawing that was closed is picked up where it was left.
  fn start_drawing() {
    if @draft.is_untouched() {
      place_at(@attention.chosen() else Space { row: 0, column: 0 })
    }

    @attention.follow(:draw)
    Window.focus("sketch-pad")
    Window.scroll_into_view("sketch-pad")
    Window.scroll_into_view("board")
  }

  fn place_at(corner: Space) {
    @draft.place(quilt.plan, @ground, corner.row, corner.column, @draft.block.size)
  }

  // Once there's a drawing, a stray tap beside it doesn't move it.
  fn draw(space: Space) {
    @attention.follow(:draw)
    if @draft.block.covers(space) {
      @draft.draw(space, @cutting.design())
    } else if @draft.is_untouched() {
      place_at(space)
    }
  }

  fn stop_drawing() {
    @attention.follow(:stop_drawing)
    Window.focus("start-drawing")
    Window.scroll_into_view("board")
  }

  <Display
    quilt_id={quilt.id}
    plan={quilt.plan}
    history={quilt.history}
    is_open={true}
    attention={edit @attention}
    remarks={@remarks}
    on.press={if @is_drawing { draw(value) } else { choose(value) }}
  >
    view controls() {
      <label>
        <input type="checkbox" role="switch" checked={edit @shows_sketches}/>"Show sketches"
      </label>
      <HintSwitch is_on={edit @wants_hints} hints={@hints}/>
    }
    view lists() {
      <SketchList
        quilt={quilt}
        on.pick={
          @shows_sketches = true
          @attention.follow(:pick(:sketch(value.id, value.block)))
        }
        on.sew={on.sew_the_rest(value)}
      >
        if not @is_drawing and not @is_full {
          <button id="start-drawing" class="end" on.click={start_drawing()}>
            <Icon name={icons.pencil_ruler}/>"Sketch a block"
          </button>
        }
      </SketchList>
    }
    view overlay() {
      for space, design in @scraps key space { <Scrap design={design} space={space}/> }
      for space in @hints key space { <Sparkle space={space}/> }
      if @trial is some(space) { <PatchShape design={@piece.design} space={space}/> }
      <Outlines blocks={Outlining.best.pick(@preview).map(it => it.block)} is_preview={true}/>
      if @drawing is some(drawing) {
        <Sheet plan={quilt.plan} drawing={drawing} sewn={@grid} ground={@ground}/>
      }
    }
    if @is_drawing {
      <SketchPad
        quilt_id={quilt.id}
        plan={quilt.plan}
        ground={@ground}
        draft={edit @draft}
        cutting={edit @cutting}
        on.pinned={
          @draft = Draft()
          @shows_sketches = true
          stop_drawing()
        }
        on.close={stop_drawing()}
      />
    } else if @is_full {
      <p class="alert success">"Every space is filled. Now {quilt.curator} can bind the quilt."</p>
    } else {
      <SewingTable
        quilt={quilt}
        basket={basket}
        my_id={my_id}
        cutting={edit @cutting}
        target={@target}
        preview={@preview}
        on.sewn={@attention.follow(:sewn(value))}
      />
    }
  </Display>
}

fn ground_of(quilt: ShownQuilt) -> Ground {
  var ground = copy quilt.sketched
  for entry in quilt.history { ground[entry.space] = entry.piece.design }
  ground
}

fn remarks_for(scraps: Map<Space, Design>, drawing: Drawing?, ground: Ground) -> Map<Space, Text> {
  var remarks = if drawing is some(own) { remarks_on(own, ground) } else { Map<Space, Text>() }
  for space, design in scraps {
    if not remarks.has(space) { remarks[space] = "sketched as {design.description()}" }
  }

  remarks
}

view HintSwitch(edit is_on: Bool, hints: [Space]) {
  <label>
    <input type="checkbox" role="switch" checked={edit @is_on}/>"Show where I could score"
  </label>
  <p role="status" class="muted" class.sr-only={not @is_on or not hints.is_empty()}>
    if @is_on and hints.is_empty() {
      "Nowhere yet, so set something up for a colleague."
    } else {
      {hints.map(space => wording.place(space)).join(". ")}
    }
  </p>
}

// The arrangement that open and bound quilts share: the board, and a column beside it.
import ../../share/grids { Space }
import ../../share/history { Entry, grid_of, patterns_of }
import ../../share/plans { Plan }
import ../../src/quilts { ShownSketch }
import ./board { Board }
import ./ledger { Ledger }
import ./marks { Outlines }
import ./outlining { Outlining, OutliningChoice }
import ./patch_label { PatchLabel }
import ./spotlight { Beam, Spotlight }

// `overlay` is drawn on the quilt, `controls` under it, the children at the top of the column, and
// `lists` after them. `on.choose` is a press on the quilt itself, and `on.find` only asks where a
// patch is.
pub view Display(
  quilt_id: Str,
  plan: Plan,
  history: [Entry],
  sketches: [ShownSketch] = [],
  is_open: Bool,
  chosen: Space?,
  edit spotlight: Spotlight?,
  remarks: Map<Space, Text> = Map(),
  on.choose: Space,
  on.find: Space,
  overlay: view(),
  controls: view(),
  lists: view(),
  children: view(),
  ...div,
) {
  var outlined: Outlining = if is_open { :newest } else { :best }

  fn choose(space: Space) {
    @spotlight = none
    on.choose(space)
  }

  // The button that would turn the light off goes with its row.
  task end_spotlight {
    run while @spotlight is some(lit) and not lit.is_listed(history, sketches)

    @spotlight = none
  }

  // On a phone, the quilt may have been scrolled away to reach the lists.
  task reveal_spotlight {
    restart on @spotlight

    if @spotlight is not none { Window.scroll_into_view("board") }
  }

  <div class="display" class.open={is_open} ...>
    <div class="frame">
      <Board
        plan={plan}
        history={history}
        remarks={remarks}
        chosen={if @spotlight is none { chosen } else { none }}
        on.choose={choose(value)}
      >
        if @spotlight is none {
          <Outlines blocks={@outlined.pick(patterns_of(history)).map(it => it.block)}/>
        }
        overlay()
        if @spotlight is some(spotlight) {
          <Beam spotlight={spotlight} plan={plan} grid={grid_of(history)}/>
        }
      </Board>
      <div class="row controls">
        <OutliningChoice chosen={edit @outlined}/>
        controls()
      </div>
      if history.first_where(it => it.space == chosen) is some(entry) {
        <PatchLabel quilt_id={quilt_id} entry={entry}/>
      }
    </div>
    <div class="beside">
      children()
      <div class="lists">
        lists()
        <Ledger
          history={history}
          spotlight={edit @spotlight}
          on.find={
            @spotlight = none
            on.find(value)
            Window.scroll_into_view("board")
          }
        />
      </div>
    </div>
  </div>
}

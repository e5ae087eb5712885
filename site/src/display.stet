// The arrangement that open and bound quilts share: the board, and a column beside it.
import ../../share/grids { Space }
import ../../share/history { Entry, grid_of, patterns_of }
import ../../share/plans { Plan }
import ./attention { Attention }
import ./board { Board }
import ./ledger { Ledger }
import ./marks { Outlines }
import ./outlining { Outlining, OutliningChoice }
import ./patch_label { PatchLabel }
import ./spotlight { Beam }

// `overlay` is drawn on the quilt, `controls` under it, the children at the top of the column, and
// `lists` after them. What a press on the quilt means is up to the caller, who gets `on.press`.
pub view Display(
  quilt_id: Str,
  plan: Plan,
  history: [Entry],
  is_open: Bool,
  edit attention: Attention,
  remarks: Map<Space, Text> = Map(),
  on.press: Space,
  overlay: view(),
  controls: view(),
  lists: view(),
  children: view(),
  ...div,
) {
  var outlined: Outlining = if is_open { :newest } else { :best }
  live chosen = @attention.chosen()
  live spotlight = @attention.spotlight

  // On a phone, the quilt may have been scrolled away to reach the lists.
  task reveal_spotlight {
    restart on @spotlight

    if @spotlight is not none { Window.scroll_into_view("board") }
  }

  <div class="display" class.open={is_open} ...>
    <div class="frame">
      <Board
        plan={plan}
        history={history}
        remarks={remarks}
        chosen={if @spotlight is none { @chosen } else { none }}
        on.choose={on.press(value)}
      >
        if @spotlight is none {
          <Outlines blocks={@outlined.pick(patterns_of(history)).map(it => it.block)}/>
        }
        overlay()
        if @spotlight is some(spotlight) {
          <Beam spotlight={spotlight} plan={plan} grid={grid_of(history)}/>
        }
      </Board>
      <div class="row controls">
        <OutliningChoice chosen={edit @outlined}/>
        controls()
      </div>
      if history.first_where(it => it.space == @chosen) is some(entry) {
        <PatchLabel quilt_id={quilt_id} entry={entry}/>
      }
    </div>
    <div class="beside">
      children()
      <div class="lists">
        lists()
        <Ledger
          history={history}
          spotlight={@spotlight}
          on.pick={@attention.follow(:pick(value))}
          on.change_tab={@attention.follow(:lose_row)}
          on.find={
            @attention.follow(:point_out(value))
            Window.scroll_into_view("board")
          }
        />
      </div>
    </div>
  </div>
}

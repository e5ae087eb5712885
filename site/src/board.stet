// A quilt at full size, with a button over each space.
import widgets/list_keys
import ../../share/grids { Space }
import ../../share/history { Entry, grid_of }
import ../../share/plans { Plan }
import ./cloth { Cloth }
import ./wording

// The children are drawn over the patches. Tab stops at one space, and the arrows reach the rest.
// `remarks` has whatever else a screen reader should say of a space.
pub view Board(
  plan: Plan,
  history: [Entry],
  remarks: Map<Space, Text>,
  chosen: Space?,
  on.choose: Space,
  children: view(),
) {
  live entries = Map.of(history, entry => (entry.space, entry))
  live grid = grid_of(history)
  var cursor = Space { row: 0, column: 0 }

  fn press(key: KeyEvent) {
    next = neighbor(plan, @cursor, key.key) else return
    key.prevent_default()
    Window.focus(id_of(next))
  }

  <div id="board" class="board" style.--columns={plan.columns} style.--rows={plan.rows}>
    <Cloth grid={@grid} rows={plan.rows} columns={plan.columns}>children()</Cloth>
    <div role="grid" aria-label="The quilt" on.keydown={press(event)}>
      for row in 0..plan.rows {
        <div role="row">
          for column in 0..plan.columns {
            space = Space { row, column }
            remark = remarks.get(space).map(it => ", {it}") else ""
            <div role="gridcell" aria-selected={chosen == space}>
              <button
                id={id_of(space)}
                class="plain"
                tabindex={if space == @cursor { 0 } else { -1 }}
                aria-label="{wording.place(space)}: {contents(@entries.get(space))}{remark}"
                on.focus={@cursor = space}
                on.click={on.choose(space)}
              ></button>
            </div>
          }
        </div>
      }
    </div>
  </div>
}

pub fn id_of(space: Space) -> HtmlName { "space-{space.row}-{space.column}" }

fn contents(found: Entry?) -> Text {
  entry = found else return "empty"
  "{entry.piece.design.description()}, by {entry.quilter}"
}

// Where a key leads, or none if it isn't one that moves.
fn neighbor(plan: Plan, space: Space, key: Str) -> Space? {
  if list_keys.move_for(key, :row) is some(move) {
    column = try list_keys.item_after(move, space.column, plan.columns, :stop, _ => true)
    return Space { row: space.row, column }
  }

  move = try list_keys.move_for(key, :column)
  row = try list_keys.item_after(move, space.row, plan.rows, :stop, _ => true)
  Space { row, column: space.column }
}

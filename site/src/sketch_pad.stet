// Where a member places a sketch, chooses what to draw with, and pins it. They draw on the board.
import widgets/toasts
import ../../share/drawings { Drawing }
import ../../share/grids { Grid, Space }
import ../../share/plans { Plan }
import ../../share/symmetry { Symmetry }
import ../../src/sketching
import ./cloth { PatchShape, unit }
import ./cutting { Cutting }
import ./demonstration { SymmetryButtons }
import ./draft { clashes, Draft, Ground }
import ./patch_picker { PatchPicker }
import ./spotlight { Shade }
import ./wording

pub view SketchPad(
  quilt_id: Str,
  plan: Plan,
  ground: Ground,
  edit draft: Draft,
  edit cutting: Cutting,
  on.pinned,
  on.close,
) {
  live block = @draft.block
  live drawing = @draft.drawing(ground)

  fn place(top: Int, left: Int, size: Int) { @draft.place(plan, ground, top, left, size) }

  // The server says why it refuses one, and the draft stays as it is.
  fn pin() {
    _ = await Server.sketching.pin(quilt_id, @drawing)
    toasts.show("Your sketch is pinned.", kind: :success)
    await on.pinned()
  }

  <form
    id="sketch-pad"
    class="card sketch-pad"
    aria-label="Your sketch"
    tabindex="-1"
    data-never-store=""
    on.submit={await pin()}
  >
    <div class="row">
      <h2>"Your sketch"</h2>
      <span class="badge end">"Worth {wording.points(@drawing.worth())}"</span>
    </div>
    <div class="place">
      <NumberChoice
        label="Size"
        from={2}
        to={min(plan.rows, plan.columns)}
        chosen={@block.size}
        on.pick={place(@block.top, @block.left, value)}
      />
      <NumberChoice
        label="Row"
        to={plan.rows - @block.size + 1}
        chosen={@block.top + 1}
        on.pick={place(value - 1, @block.left, @block.size)}
      />
      <NumberChoice
        label="Column"
        to={plan.columns - @block.size + 1}
        chosen={@block.left + 1}
        on.pick={place(@block.top, value - 1, @block.size)}
      />
    </div>
    <div class="repeats" role="group" aria-label="Symmetries to draw with">
      <span class="muted">"Repeat"</span>
      <SymmetryButtons
        symmetries={Symmetry.all}
        pressed={@draft.symmetries}
        on.pick={@draft.toggle(value)}
      />
    </div>
    <PatchPicker palette={plan.palette} cutting={edit @cutting}/>
    <p class="advice" role="status">{advice(@drawing, ground)}</p>
    <div class="row">
      <button class="primary">"Pin it"</button>
      <button type="button" class="ghost" on.click={@draft.start_over(ground)}>"Start over"</button>
      <button type="button" class="ghost end" on.click={on.close()}>"Close"</button>
    </div>
  </form>
}

view NumberChoice(label: Str, from: Int = 1, to: Int, chosen: Int, on.pick: Int) {
  <label>
    <span class="muted">{label}</span>
    <select value={chosen} on.change={on.pick(value)}>
      for number in from..=to { <option value="{number}">{number}</option> }
    </select>
  </label>
}

fn advice(drawing: Drawing, ground: Ground) -> Text {
  if clashes(drawing, ground).first() is some(space) and ground.get(space) is some(there) {
    return "{wording.place(space)} is already sewn or sketched as {there.description()}."
  }

  blanks = drawing.block.size * drawing.block.size - drawing.designs.size
  if blanks > 0 {
    return "Pick a space in the block to draw this patch there. {blanks.with_noun("is", "are")} still blank."
  }

  count = drawing.symmetries().size
  if count == 0 { return "It has no symmetry yet, so it wouldn't score." }
  "It has {count.with_noun("symmetry", "symmetries")}, and scores {wording.points(drawing.worth())} if two people sew it."
}

// ## On the board

// The drawing lies on a sheet of paper, where only the patches that are sewn fill their spaces.
pub view Sheet(plan: Plan, drawing: Drawing, sewn: Grid, ground: Ground) {
  <g opacity=".65"><Shade plan={plan} lit={drawing.block.spaces()}/></g>
  for space in drawing.block.spaces() key space {
    <g class="square" transform="translate({space.column * unit} {space.row * unit})">
      <rect class="sheet" width={unit} height={unit}/>
      design = drawing.designs.get(space)
      if design is some(drawn) {
        <g transform={if sewn.get(space)?.design != design { "translate(3 3) scale(.85)" }}>
          <PatchShape design={drawn} space={Space { row: 0, column: 0 }}/>
        </g>
      }
    </g>
  }
  for space in clashes(drawing, ground) key space {
    <g class="clash" transform="translate({space.column * unit} {space.row * unit})">
      <circle cx="20" cy="20" r="11"/>
      <path d="M15 15l10 10m0-10l-10 10"/>
    </g>
  }
}

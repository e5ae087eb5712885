// A quilt's open sketches, and how far each has come.
import widgets/dialog
import ../../share/designs { Design }
import ../../share/grids { Grid, Space }
import ../../share/history { grid_of }
import ../../src/quilts { ShownQuilt, ShownSketch }
import ../../src/sketching
import ./cloth { BlockPicture }
import ./wording

// The children go beside the heading.
pub view SketchList(
  quilt: ShownQuilt,
  on.pick: ShownSketch,
  on.sew: ShownSketch,
  children: view(),
) {
  live sewn = grid_of(quilt.history)

  <div class="sketches" tabindex="-1">
    <div class="row"><h2>"Sketches"</h2>children()</div>
    if quilt.sketches.is_empty() {
      <p class="muted">"None is open. Pin one to show what you're aiming at."</p>
    } else {
      <ul class="list" aria-label="Open sketches">
        for sketch in quilt.sketches row_height 72 {
          <SketchRow
            quilt_id={quilt.id}
            sketch={sketch}
            sketched={quilt.sketched}
            sewn={@sewn}
            on.pick={on.pick(sketch)}
            on.sew={on.sew(sketch)}
          />
        }
      </ul>
    }
  </div>
}

view SketchRow(
  quilt_id: Str,
  sketch: ShownSketch,
  sketched: Map<Space, Design>,
  sewn: Grid,
  on.pick,
  on.sew,
) {
  live title = wording.sketch_title(sketch)
  live spaces = sketch.block.spaces()

  fn take_down() {
    if await dialog.confirm(
      "Take down {@title}?",
      detail: "Any patches that are sewn stay.",
      accept: "Take it down",
      is_destructive: true,
    ) {
      await Server.sketching.take_down(quilt_id, sketch.id)
    }
  }

  <li>
    <button class="plain picture" aria-label="Show {@title}" on.click={on.pick()}>
      <BlockPicture designs={sketched} block={sketch.block}/>
    </button>
    <div>
      <strong>{@title}</strong>
      <small>
        "Worth {wording.points(sketch.worth)} · {@spaces.count(it => sewn.has(it))} of {@spaces.size} sewn"
      </small>
    </div>
    <span class="actions">
      <button class="small" aria-label="Sew the rest of {@title}" on.click={on.sew()}>
        "Sew the rest"
      </button>
      if sketch.may_take_down {
        <button class="ghost small" aria-label="Take down {@title}" on.click={await take_down()}>
          "Take down"
        </button>
      }
    </span>
  </li>
}

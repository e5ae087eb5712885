// Sewing all of a sketch's empty spaces in one go, and what's said before and after.
import widgets/dialog
import widgets/toasts
import ../../share/grids { Piece }
import ../../share/history { grid_of }
import ../../share/patterns { Pattern, would_finish_in_order }
import ../../share/plans { Allowance }
import ../../src/quilts { ShownQuilt, ShownSketch }
import ../../src/sewing
import ./wording

// What the reader is asked to agree to. It stays as it is while they think.
pub data Offer { sketch: ShownSketch, patches: Allowance, forecast: Text, warning: Text? }

// `left` is what they have left of today's allowance. There's no offer if that's nothing.
pub fn offer_for(quilt: ShownQuilt, sketch: ShownSketch, left: Int, my_id: Str) -> Offer? {
  grid = grid_of(quilt.history)
  empty = sketch.block.empty_spaces(grid)
  patches = try Allowance.of(min(empty.size, left))
  pieces = empty[..patches].map(space => {
    design = quilt.sketched.get(space) else panic("a sketch has a patch for every space")
    (space, Piece { design, quilter_id: my_id })
  })

  points = score(would_finish_in_order(grid, pieces), my_id)
  is_shared = grid.any((space, piece) => sketch.block.covers(space) and piece.quilter_id != my_id)
  warning: Text? = if patches < empty.size {
    unsewn = (empty.size - patches).with_noun("space", "spaces")
    "That's all you have left today, so {unsewn} of the sketch would stay empty."
  } else if not is_shared {
    "The block won't score, since every patch in it would be yours."
  } else {
    none
  }

  forecast: Text = "You'd sew {wording.patches(patches)}, which would score {points}."
  Offer { sketch, patches, forecast, warning }
}

// This isn't a `dialog.confirm`, which would go with the sketch's row if the sketch ended, and
// wouldn't say why.
pub view SewTheRestDialog(quilt_id: Str, offer: Offer, my_id: Str, on.close) {
  live title = "Sew the rest of {wording.sketch_title(offer.sketch)}?"

  fn sew() {
    sewn = await Server.sewing.sew_the_rest(quilt_id, offer.sketch.id, offer.patches) catch e {
      // After any other failure, such as an outage, the patches may have been saved.
      if e.kind is not (:invalid | :not_found) { fail e }
      return toasts.show("Nothing was sewn. {e.message}", kind: :error, duration: 0s)
    }

    toasts.show(
      "You sewed {wording.patches(sewn.patches)}, which scored {score(sewn.patterns, my_id)}.",
      kind: :success,
    )
  }

  <dialog.Dialog aria-label={@title} aria-describedby="rest-forecast" on.close={on.close()}>
    <form
      on.submit={
        await sew()
        on.close()
      }
    >
      <h2>{@title}</h2>
      <div id="rest-forecast" class="stack">
        <p>{offer.forecast}</p>
        if offer.warning is some(warning) { <p class="alert warning">{warning}</p> }
      </div>
      <footer>
        <button type="button" on.click={on.close()}>"Go back"</button>
        <button class="primary">"Sew {wording.patches(offer.patches)}"</button>
      </footer>
    </form>
  </dialog.Dialog>
}

fn score(patterns: [Pattern], my_id: Str) -> Text {
  if patterns.is_empty() { "no points" } else { wording.share_of(patterns, my_id) }
}

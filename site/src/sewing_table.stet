// Where a member cuts a patch, sees what it would score, and sews it.
import locale
import widgets/dialog
import widgets/relative_time { RelativeTime }
import widgets/toasts
import ../../share/grids { Space }
import ../../share/patterns { Pattern }
import ../../src/quilts { ShownQuilt, ShownSketch }
import ../../src/sewing { Basket, Note }
import ./cutting { Cutting }
import ./patch_picker { PatchPicker }
import ./wording

// `target` is where they mean to sew, and `preview` is what that would finish.
pub view SewingTable(
  quilt: ShownQuilt,
  basket: Basket,
  my_id: Str,
  edit cutting: Cutting,
  target: Space?,
  preview: [Pattern],
  on.sewn: Space,
) {
  live occupant = quilt.history.first_where(entry => entry.space == target)
  live is_ready = target is not none and @occupant is none

  // The sketches over a space agree, so a patch follows all of them or spoils all of them.
  live sketches = quilt.sketches.filter(it => target is some(space) and it.block.covers(space))
  live spoils = target is some(space)
    and quilt.sketched.get(space) is some(drawn)
    and drawn != @cutting.design()

  fn sew(note: Note) {
    space = target else return
    finished = await Server.sewing.sew(quilt.id, space, @cutting.design(), note)
    toasts.show(confirmation(finished, my_id), kind: :success)
    await on.sewn(space)
  }

  <div id="sewing-table" class="card sewing-table">
    <div class="row">
      <h2>"Your patch"</h2>
      <span class="badge end" class.primary={basket.left > 0}>
        "{basket.left} of {quilt.plan.allowance} left today"
      </span>
    </div>
    if basket.left == 0 {
      <p class="refill">
        "That's all for today. You get more at {locale.moment_time(basket.refills_at)} your time, "
        <RelativeTime at={basket.refills_at}/> "."
      </p>
    } else {
      <PatchPicker palette={quilt.plan.palette} cutting={edit @cutting}/>
      <p class="forecast" class.scoring={not preview.is_empty()} role="status">
        if @occupant is some(first) and first.piece.quilter_id != my_id {
          "{first.quilter} got there first. You keep your patch, so pick another space."
        } else if not @is_ready {
          "Pick an empty space on the quilt to try this patch there."
        } else if not preview.is_empty() {
          "Here it finishes {haul(preview, my_id)}."
          if @spoils { " It differs from the sketch." }
        } else if @spoils {
          "It differs from what's sketched here, so it would spoil {@sketches.size.with_noun("sketch", "sketches")}."
        } else if not @sketches.is_empty() {
          "It's just as it's sketched here, though it won't score yet."
        } else {
          "It won't score here yet, but someone could build on it."
        }
      </p>
      <SewingForm
        is_ready={@is_ready}
        warning={if @spoils { whose(@sketches, my_id) } else { none }}
        on.sew={await sew(value.note)}
      />
    }
  </div>
}

data Message { note: Note }

// `warning` says whose sketches the patch would spoil.
view SewingForm(is_ready: Bool, warning: Text?, on.sew: Message) {
  // A handler that has waited still sees the parameters that it began with, so this needs a var.
  var at_risk = warning

  task follow_warning {
    restart on warning

    @at_risk = warning
  }

  // This asks again if those have changed by the time of the answer.
  fn is_confirmed() -> Bool {
    var accepted: Text? = none
    while @at_risk is some(spoiled) and accepted != spoiled {
      accepted = spoiled
      if not await dialog.confirm(
        "Sew a different patch?",
        detail: "It would spoil {spoiled}, for good.",
        accept: "Sew it anyway",
        decline: "Go back",
        is_destructive: true,
      ) {
        return false
      }
    }

    true
  }

  <form
    class="row"
    on.submit={
      if not await is_confirmed() { return }
      await on.sew(form)
      form.reset()
    }
  >
    <div>
      <input
        name="note"
        aria-label="Note"
        placeholder="Leave a note, if you like"
        autocomplete="off"
      />
    </div>
    <button class="primary" disabled={not is_ready}>"Sew it in"</button>
  </form>
}

fn whose(sketches: [ShownSketch], my_id: Str) -> Text {
  locale.list(sketches.reversed().map(sketch => {
    owner: Text = if sketch.author_id == my_id { "your own" } else { "{sketch.author}'s" }
    "{owner} {wording.size(sketch.block)} sketch"
  }))
}

fn confirmation(finished: [Pattern], my_id: Str) -> Text {
  if finished.is_empty() { "Your patch is sewn." } else { "You finished {haul(finished, my_id)}!" }
}

fn haul(patterns: [Pattern], my_id: Str) -> Text {
  "{wording.patterns(patterns.size)} worth {wording.share_of(patterns, my_id)}"
}

// Where a member cuts a patch, sees what it would score, and sews it.
import locale
import widgets/relative_time { RelativeTime }
import widgets/toasts
import ../../share/designs { Design, plain }
import ../../share/fabrics { Fabric }
import ../../share/grids { Space }
import ../../share/patterns { Pattern }
import ../../src/quilts { ShownQuilt }
import ../../src/sewing { Basket }
import ./cloth { Swatch }
import ./cutting { Cutting, Shape }
import ./wording

// `pinned` is where they mean to sew, and `preview` is what that would finish.
pub view SewingTable(
  quilt: ShownQuilt,
  basket: Basket,
  my_id: Str,
  edit cutting: Cutting,
  pinned: Space?,
  preview: [Pattern],
  on.sewn: Space,
) {
  live occupant = quilt.history.first_where(entry => entry.space == pinned)

  fn sew() {
    space = pinned else return
    finished = await Server.sewing.sew(quilt.id, space, @cutting.design())
    toasts.show(
      if finished.is_empty() {
        "Your patch is sewn."
      } else {
        "You finished {haul(finished, my_id)}!"
      },
      kind: :success,
    )
    await on.sewn(space)
  }

  <form
    class="card sewing-table"
    aria-label="Your patch"
    data-never-store=""
    on.submit={await sew()}
  >
    <div class="row">
      <h2>"Your patch"</h2>
      <span class="badge end" class.primary={basket.left > 0}>
        "{basket.left} of {quilt.plan.allowance} left today"
      </span>
    </div>
    if basket.left == 0 {
      <p class="refill">
        "That's all for today. You get more at {locale.moment_time(basket.refills_at)} your time, "
        <RelativeTime at={basket.refills_at}/> "."
      </p>
    } else {
      <Choices palette={quilt.plan.palette} cutting={edit @cutting}/>
      <p class="forecast" class.scoring={not preview.is_empty()} role="status">
        if @occupant is some(first) and first.piece.sewer_id != my_id {
          "{first.sewer} got there first. You keep your patch, so pick another space."
        } else if pinned is none or @occupant is not none {
          "Pick an empty space on the quilt to try this patch there."
        } else if preview.is_empty() {
          "It won't score here yet, but someone could build on it."
        } else {
          "Here it finishes {haul(preview, my_id)}."
        }
      </p>
      <button class="primary" disabled={pinned is none or @occupant is not none}>
        "Sew it in"
      </button>
    }
  </form>
}

fn haul(patterns: [Pattern], my_id: Str) -> Text {
  (total, mine) = (patterns.sum(it => it.points()), patterns.sum(it => it.points_for(my_id)))
  "{wording.patterns(patterns.size)} worth {wording.points(total)}, {mine} of them yours"
}

view Choices(palette: [Fabric], edit cutting: Cutting) {
  <ChoiceRow label="Shape">
    for shape in Shape.all {
      <Choice
        name="shape"
        aria-label={shape.label}
        design={Cutting { ..@cutting, shape }.design()}
        checked={shape == @cutting.shape}
        on.change={@cutting.shape = shape}
      />
    }
  </ChoiceRow>
  <ChoiceRow label="Color">
    for fabric in palette {
      <Choice
        name="main"
        aria-label={fabric.label}
        design={plain(fabric)}
        checked={fabric == @cutting.main}
        on.change={@cutting.choose_main(fabric)}
      />
    }
  </ChoiceRow>
  <ChoiceRow label="With">
    for fabric in palette {
      <Choice
        name="second"
        aria-label="With {fabric.name}"
        design={plain(fabric)}
        checked={fabric == @cutting.second}
        disabled={@cutting.shape == :square}
        on.change={@cutting.choose_second(fabric)}
      />
    }
  </ChoiceRow>
}

view ChoiceRow(label: Str, children: view()) {
  <div class="choices" role="radiogroup" aria-label={label}>
    <span class="muted">{label}</span>
    children()
  </div>
}

view Choice(design: Design, ...input) {
  <div class="choice"><Swatch design={design}/><input type="radio" .../></div>
}

// A bound quilt, with its label.
import locale
import ../../share/standings { standings }
import ../../src/quilts { Label, ShownQuilt }
import ./cloth { binding_color }
import ./display { Display }
import ./wording

pub view Exhibit(quilt: ShownQuilt, label: Label) {
  live scores = standings(quilt.history)

  <Display
    plan={quilt.plan}
    history={quilt.history}
    first_outlining={:best}
    style.--binding={binding_color(quilt.plan.palette)}
  >
    <div class="quilt-label">
      if not label.dedication.is_blank() { <p class="dedication">{label.dedication}</p> }
      <p>
        "Sewn by {wording.quilters(@scores.size)}, and bound by {label.binder} on {locale.moment_date(label.bound_at)}."
      </p>
      <p><strong>{wording.top_score(@scores)}</strong></p>
    </div>
  </Display>
}

// A bound quilt, with its label and a replay of how it grew.
import icons { Icon }
import locale
import ../../share/history { Entry }
import ../../share/standings { standings }
import ../../src/quilts { Label, ShownQuilt }
import ./attention { Attention }
import ./cloth { binding_color }
import ./display { Display }
import ./wording

pub view Exhibit(quilt: ShownQuilt, label: Label) {
  live scores = standings(quilt.history)
  var shown: Int = quilt.history.size
  var attention = Attention()

  task follow_lists {
    run while @attention.spotlight is some(lit) and not lit.is_listed(quilt.history[..@shown], [])

    @attention.follow(:lose_row)
  }

  <Display
    quilt_id={quilt.id}
    plan={quilt.plan}
    history={quilt.history[..@shown]}
    is_open={false}
    attention={edit @attention}
    on.press={@attention.follow(:point_out(value))}
    style.--binding={binding_color(quilt.plan.palette)}
  >
    view controls() { <Replay history={quilt.history} shown={edit @shown}/> }
    <div class="quilt-label">
      if not label.dedication.is_blank() { <p class="dedication">{label.dedication}</p> }
      <p>
        "Sewn by {wording.quilters(@scores.size)}, and bound by {label.binder} on {locale.moment_date(label.bound_at)}."
      </p>
      <p><strong>{wording.top_score(@scores)}</strong></p>
    </div>
  </Display>
}

// `shown` is how many of the patches are on the board.
view Replay(history: [Entry], edit shown: Int) {
  action play() {
    restart if running

    if @shown == history.size { @shown = 0 }
    while @shown < history.size {
      await sleep(250ms)
      @shown += 1
    }
  }

  <div class="replay">
    <button on.click={if play.running { play.stop() } else { play() }}>
      if play.running {
        <Icon name={icons.pause}/> "Pause"
      } else {
        <Icon name={icons.play}/> "Replay"
      }
    </button>
    <input
      type="range"
      aria-label="Patches shown"
      min="0"
      max={history.size}
      value={edit @shown}
      on.input={play.stop()}
    />
    <small class="muted">
      if history[..@shown].last() is some(entry) {
        "Patch {entry.number} of {history.size}, by {entry.quilter} on {locale.moment_date(entry.sewn_at)}"
      } else {
        "The empty frame"
      }
    </small>
  </div>
}

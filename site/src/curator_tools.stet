// The buttons and dialogs with which a curator manages a quilt that's still on the frame.
import calls
import editing { Draft }
import icons { Icon }
import router
import widgets/dialog
import ../../share/plans { Dedication }
import ../../src/curating
import ../../src/quilts { ShownQuilt }
import ./layout { Field }
import ./wording

pub view CuratorTools(quilt: ShownQuilt) {
  var is_renaming = false
  var is_binding = false
  var is_discarding = false

  <div class="row">
    <button class="ghost" on.click={@is_renaming = true}>
      <Icon name={icons.pencil}/>"Rename"
    </button>
    if quilt.history.is_empty() {
      <button on.click={@is_discarding = true}><Icon name={icons.trash_2}/>"Discard"</button>
    } else {
      <button on.click={@is_binding = true}><Icon name={icons.frame}/>"Bind the quilt"</button>
    }
    if @is_renaming {
      <RenameDialog key={quilt.id} quilt={quilt} on.close={@is_renaming = false}/>
    }
    if @is_binding {
      <BindDialog quilt={quilt} on.close={@is_binding = false}/>
    }
    if @is_discarding {
      <DiscardDialog quilt={quilt} on.close={@is_discarding = false}/>
    }
  </div>
}

view RenameDialog(quilt: ShownQuilt, on.close) {
  var draft = Draft.of(quilt.title)

  <dialog.Dialog aria-label="Rename the quilt" on.close={on.close()}>
    <form
      edits={edit @draft}
      key={quilt.id}
      on.submit={
        await Server.curating.rename(quilt.id, form)
        on.close()
      }
    >
      <h2>"Rename the quilt"</h2>
      <Field label="Title" value={edit @draft} required/>
      <footer>
        <button type="button" on.click={on.close()}>"Cancel"</button>
        <button class="primary">"Save"</button>
      </footer>
    </form>
  </dialog.Dialog>
}

view BindDialog(quilt: ShownQuilt, on.close) {
  live sewn: Int = quilt.history.size
  live decision = calls.deciding_on(@sewn)
  live empty = quilt.plan.space_count() - @sewn

  fn bind(dedication: Dedication) {
    await Server.curating.bind(quilt.id, @decision.seen, dedication, told: quilt.sketches.size)
  }

  <dialog.Dialog aria-label="Bind {quilt.title}?" on.close={on.close()}>
    <form on.submit={await bind(form)}>
      <h2>"Bind {quilt.title}?"</h2>
      <p>
        "It goes to the gallery with its {wording.patches(@sewn)} and its scores, and nobody can sew into it again. This can't be undone."
      </p>
      if @empty > 0 {
        <p class="alert warning">"{@empty.with_noun("space", "spaces")} will stay empty."</p>
      }
      if warning_of_sketches(quilt) is some(warning) { <p class="alert warning">{warning}</p> }
      <div>
        <label>
          "Dedication (optional)"
          <textarea name="dedication" rows="2" placeholder="A few words for its label"></textarea>
        </label>
      </div>
      <footer>
        <button type="button" on.click={on.close()}>"Not yet"</button>
        <button class="primary">"Bind it"</button>
      </footer>
    </form>
  </dialog.Dialog>
}

// This isn't a `dialog.confirm`, whose words wouldn't follow the quilt.
view DiscardDialog(quilt: ShownQuilt, on.close) {
  live title = "Discard {quilt.title}?"

  <dialog.AlertDialog aria-label={@title} aria-describedby="discard-detail" on.close={on.close()}>
    <form
      on.submit={
        await Server.curating.discard(quilt.id, told: quilt.sketches.size)
        router.replace("/")
      }
    >
      <h2>{@title}</h2>
      <div id="discard-detail" class="stack" aria-live="polite">
        if quilt.history.is_empty() { <p>"Nobody has sewn into it yet."</p> }
        if warning_of_sketches(quilt) is some(warning) { <p class="alert warning">{warning}</p> }
      </div>
      <footer>
        <button type="button" on.click={on.close()}>"Cancel"</button>
        <button class="danger">"Discard it"</button>
      </footer>
    </form>
  </dialog.AlertDialog>
}

fn warning_of_sketches(quilt: ShownQuilt) -> Text? {
  if quilt.sketches.is_empty() { return none }
  "{quilt.sketches.size.with_noun("open sketch", "open sketches")} will be taken down."
}

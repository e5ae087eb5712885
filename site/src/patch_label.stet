// Who sewed a patch, when, and what they said.
import widgets/dialog
import widgets/relative_time { RelativeTime }
import ../../share/history { Entry }
import ../../src/account
import ../../src/notes
import ../../src/quilts
import ./cloth { Swatch }
import ./wording

pub view PatchLabel(quilt_id: Str, entry: Entry) {
  live my_id = Server.account.my_id()
  live may_manage = Server.quilts.may_manage(quilt_id)

  fn remove_note() {
    if await dialog.confirm(
      "Remove this note?",
      detail: "The patch stays.",
      accept: "Remove it",
      is_destructive: true,
    ) {
      await Server.notes.remove(quilt_id, entry.space)
    }
  }

  <div class="patch-label" role="status">
    <Swatch design={entry.piece.design}/>
    <div>
      <div>
        "{wording.place(entry.space)} was sewn by " <strong>{entry.quilter}</strong>
        <span class="muted">" · " <RelativeTime at={entry.sewn_at} is_past={true}/></span>
      </div>
      if entry.note is some(note) {
        <q>{note}</q>
        if @my_id == entry.piece.quilter_id or @may_manage == true {
          <button class="link small" on.click={await remove_note()}>"Remove note"</button>
        }
      }
    </div>
  </div>
}

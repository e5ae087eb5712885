// One quilt.
import locale
import widgets/relative_time { RelativeTime }
import ../../share/grids { Space }
import ../../share/history { Entry, patterns_of }
import ../../src/quilts { ShownQuilt }
import ./board { Board }
import ./cloth { Swatch }
import ./layout { Shell }
import ./marks { Outline }
import ./wording

view QuiltScreen(id: Text) at "/quilts/{id}" in Shell {
  live quilt = await Server.quilts.one(id)
  var chosen: Space? = none

  <title>{@quilt.title}</title>
  <Heading quilt={@quilt}/>
  <div class="workroom">
    <div class="frame">
      <Board
        plan={@quilt.plan}
        history={@quilt.history}
        chosen={@chosen}
        on.choose={@chosen = value}
      >
        for pattern in patterns_of(@quilt.history) key pattern.block {
          <Outline block={pattern.block}/>
        }
      </Board>
      if @quilt.history.first_where(it => it.space == @chosen) is some(entry) {
        <PatchLabel entry={entry}/>
      }
    </div>
  </div>
}

view Heading(quilt: ShownQuilt) {
  live patterns = patterns_of(quilt.history)

  <header>
    <hgroup>
      <h1>{quilt.title}</h1>
      <p>"Started by {quilt.curator} on {locale.moment_date(quilt.started_at)}"</p>
    </hgroup>
    <dl class="totals">
      <div><dt>"Patches"</dt><dd>"{quilt.history.size} of {quilt.plan.space_count()}"</dd></div>
      <div><dt>"Patterns"</dt><dd>{@patterns.size.with_commas()}</dd></div>
      <div><dt>"Points"</dt><dd>{@patterns.sum(it => it.points()).with_commas()}</dd></div>
    </dl>
  </header>
}

view PatchLabel(entry: Entry) {
  <div class="patch-label" role="status">
    <Swatch design={entry.piece.design}/>
    <p>
      "{wording.place(entry.space)} was sewn by " <strong>{entry.sewer}</strong> ", "
      <RelativeTime at={entry.sewn_at} is_past={true}/> "."
    </p>
  </div>
}

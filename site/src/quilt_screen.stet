// One quilt.
import locale
import widgets/relative_time { RelativeTime }
import ../../share/grids { Piece, Space }
import ../../share/history { Entry, grid_of, patterns_of }
import ../../share/patterns { would_finish }
import ../../src/account
import ../../src/quilts { ShownQuilt }
import ../../src/sewing
import ./board { Board }
import ./cloth { PatchShape, Swatch }
import ./cutting { Cutting }
import ./layout { Shell }
import ./ledger { Ledger }
import ./marks { Outline }
import ./sewing_table { SewingTable }
import ./spotlight { Beam, Spotlight }
import ./wording

view QuiltScreen(id: Text) at "/quilts/{id}" in Shell {
  live quilt = await Server.quilts.one(id)
  live basket = await Server.sewing.basket(id)
  live my_id = await Server.account.my_id()
  live grid = grid_of(@quilt.history)

  // The space that was clicked last. If it was empty then, the patch in hand is pinned there too.
  var chosen: Space? = none
  var pinned: Space? = none
  var spotlight: Spotlight? = none
  var cutting = Cutting(@quilt.plan.palette)
  live piece = Piece { design: @cutting.design(), sewer_id: @my_id }
  live trial = if @pinned is some(space) and not @grid.has(space) and @basket.left > 0 {
    @pinned
  } else {
    none
  }

  live preview = if @trial is some(space) { would_finish(@grid, space, @piece) } else { [] }

  fn choose(space: Space) {
    @chosen = space
    @spotlight = none
    @pinned = if @grid.has(space) or @basket.left == 0 { none } else { space }
  }

  <title>{@quilt.title}</title>
  <Heading quilt={@quilt}/>
  <div class="workroom">
    <div class="frame">
      <Board plan={@quilt.plan} history={@quilt.history} chosen={@chosen} on.choose={choose(value)}>
        for pattern in patterns_of(@quilt.history) key pattern.block {
          <Outline block={pattern.block}/>
        }
        if @trial is some(space) { <PatchShape design={@piece.design} space={space}/> }
        for pattern in @preview key pattern.block {
          <Outline block={pattern.block} is_preview={true}/>
        }
        if @spotlight is some(spotlight) {
          <Beam spotlight={spotlight} plan={@quilt.plan} grid={@grid}/>
        }
      </Board>
      if @quilt.history.first_where(it => it.space == @chosen) is some(entry) {
        <PatchLabel entry={entry}/>
      }
    </div>
    <div class="stack">
      if @quilt.history.size == @quilt.plan.space_count() {
        <p class="alert success">
          "Every space is filled. Now {@quilt.curator} can bind the quilt."
        </p>
      } else {
        <SewingTable
          quilt={@quilt}
          basket={@basket}
          my_id={@my_id}
          cutting={edit @cutting}
          pinned={@pinned}
          preview={@preview}
          on.sewn={if @pinned == value { @pinned = none }}
        />
      }
      <Ledger history={@quilt.history} spotlight={edit @spotlight} on.choose={choose(value)}/>
    </div>
  </div>
}

view Heading(quilt: ShownQuilt) {
  live patterns = patterns_of(quilt.history)

  <header>
    <hgroup>
      <h1>{quilt.title}</h1>
      <p>"Started by {quilt.curator} on {locale.moment_date(quilt.started_at)}"</p>
    </hgroup>
    <dl class="totals">
      <div><dt>"Patches"</dt><dd>"{quilt.history.size} of {quilt.plan.space_count()}"</dd></div>
      <div><dt>"Patterns"</dt><dd>{@patterns.size.with_commas()}</dd></div>
      <div><dt>"Points"</dt><dd>{@patterns.sum(it => it.points()).with_commas()}</dd></div>
    </dl>
  </header>
}

view PatchLabel(entry: Entry) {
  <div class="patch-label" role="status">
    <Swatch design={entry.piece.design}/>
    <p>
      "{wording.place(entry.space)} was sewn by " <strong>{entry.sewer}</strong> ", "
      <RelativeTime at={entry.sewn_at} is_past={true}/> "."
    </p>
  </div>
}

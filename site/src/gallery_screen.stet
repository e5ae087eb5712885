// The quilts that have been bound.
import locale
import ../../src/quilts
import ./layout { Shell }
import ./quilt_card { QuiltCard }
import ./wording

view GalleryScreen(before: Text? = none) at "/gallery" in Shell {
  live page = await Server.quilts.gallery(before)

  <title>"Gallery"</title>
  <header>
    <hgroup>
      <h1>"Gallery"</h1><p>"Every quilt that has been bound, just as its makers left it."</p>
    </hgroup>
  </header>
  if @page.quilts.is_empty() {
    <div class="empty">
      <h2>"The walls are bare"</h2>
      <p>"When a curator binds a quilt, it'll hang here with its scores."</p>
    </div>
  }
  <ul class="quilt-cards">
    for quilt in @page.quilts {
      label = quilt.label else continue
      (patterns, quilters) =
        (wording.patterns(quilt.pattern_count), wording.quilters(quilt.standings.size))
      <QuiltCard quilt={quilt}>
        <p class="muted">"{locale.moment_date(label.bound_at)} · {patterns} · {quilters}"</p>
        <p>{wording.top_score(quilt.standings)}</p>
      </QuiltCard>
    }
  </ul>
  <nav class="row" aria-label="Pages">
    if before is not none { <a href="/gallery">"Newest quilts"</a> }
    if @page.next is some(next) {
      <a href="/gallery?before={next}" class="end">"Older quilts"</a>
    }
  </nav>
}

// The first screen, with the quilts that are still being sewn.
import ../../src/account
import ../../src/quilts { Summary }
import ../../src/sewing
import ./layout { Shell }
import ./quilt_card { QuiltCard }
import ./wording

view HomeScreen() at "/" in Shell {
  live open = await Server.quilts.in_progress()
  live is_curator = await Server.account.is_curator()

  <header>
    <hgroup>
      <h1>"On the frame"</h1>
      <p>"Sew a few patches, and come back tomorrow to see what your colleagues made of them."</p>
    </hgroup>
    if @is_curator { <a class="button primary" href="/start">"Start a quilt"</a> }
  </header>
  if @open.is_empty() {
    <div class="empty">
      <h2>"Nothing is on the frame"</h2>
      <p>"When a curator starts a quilt, it'll be here for everyone to sew."</p>
    </div>
  }
  <ul class="quilt-cards">
    for quilt in @open { <OpenQuilt quilt={quilt}/> }
  </ul>
}

view OpenQuilt(quilt: Summary) {
  live basket = Server.sewing.basket(quilt.id)

  (sewn, spaces) = (quilt.pieces.size, quilt.plan.space_count())
  patterns = wording.patterns(quilt.pattern_count)
  quilters = wording.quilters(quilt.standings.size)

  <QuiltCard quilt={quilt}>
    <p class="muted">"{sewn} of {spaces} patches · {patterns} · {quilters}"</p>
    if sewn == spaces {
      <p class="badge success">"Ready to be bound"</p>
    } else if @basket?.left == 0 {
      <p class="badge">"You're done for today"</p>
    } else if @basket is some(basket) {
      <p class="badge primary">"{wording.patches(basket.left)} left today"</p>
    }
  </QuiltCard>
}

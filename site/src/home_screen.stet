// The first screen, with the quilts that are still being sewn.
import ../../src/account
import ../../src/quilts
import ./layout { Shell }

view HomeScreen() at "/" in Shell {
  live open = await Server.quilts.in_progress()
  live is_curator = await Server.account.is_curator()

  <header>
    <hgroup>
      <h1>"On the frame"</h1>
      <p>"Sew a few patches, and come back tomorrow to see what your colleagues made of them."</p>
    </hgroup>
    if @is_curator { <a class="button primary" href="/start">"Start a quilt"</a> }
  </header>
  if @open.is_empty() {
    <div class="empty">
      <h2>"Nothing is on the frame"</h2>
      <p>"When a curator starts a quilt, it'll be here for everyone to sew."</p>
    </div>
  }
  <ul class="quilt-cards">
    for quilt in @open { <li><h2>{quilt.title}</h2></li> }
  </ul>
}

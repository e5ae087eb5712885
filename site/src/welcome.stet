// What a visitor sees.
import ./cloth { Cloth }
import ./samples { barn_raising }
import ./sign_in { SignInForm }

pub view Welcome() {
  <main class="welcome">
    <hgroup>
      <h1>"The Traveling Quilt"</h1>
      <p>
        "A slow patchwork game for colleagues who work apart. Sew a few patches each day, and score the patterns that you make together."
      </p>
    </hgroup>
    <SignInForm/>
    <div class="showpiece">
      <Cloth
        grid={barn_raising(8, 8, [:marigold, :cherry, :linen, :indigo, :sky])}
        rows={8}
        columns={8}
      />
    </div>
  </main>
}

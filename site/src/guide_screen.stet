// How to play. The examples are scored by the game's own code.
import ../../share/grids { Block }
import ../../share/patterns { pattern_in }
import ../../share/symmetry { Symmetry }
import ./cloth { Cloth }
import ./demonstration { Demonstration, SymmetryButtons }
import ./layout { Shell }
import ./samples { Sample }
import ./wording

view GuideScreen() at "/guide" in Shell {
  <title>"How to play"</title>
  <header>
    <hgroup>
      <h1>"How to play"</h1><p>"It takes a minute a day, and nobody can score alone."</p>
    </hgroup>
  </header>
  <ol class="steps">
    <Step title="Sew a few patches">
      "Each is a plain square or two triangles, and goes in any empty space, for good. You get more every day. If someone beats you to a space, you keep your patch."
    </Step>
    <Step title="Finish a pattern">
      "A pattern is a full square block, 2×2 or larger, that looks the same when it's mirrored or turned. At least two people must have patches in it."
    </Step>
    <Step title="Share the points">
      "A pattern scores once, as it's finished. Each patch in it earns its maker a point for each symmetry, or just one point if the block is all one color. Patterns can overlap."
    </Step>
    <Step title="Hang it up">
      "When the curator binds the quilt, it moves to the gallery with its scores, where you can replay how it grew."
    </Step>
  </ol>
  <section>
    <hgroup>
      <h2>"Four blocks to try"</h2><p>"Press a sign under a block to see that symmetry."</p>
    </hgroup>
    <ul class="examples">
      for sample in Sample.all { <Example sample={sample}/> }
    </ul>
  </section>
  <section>
    <hgroup>
      <h2>"Sketch something bigger"</h2>
      <p>
        "A large pattern takes several people several days. A sketch shows them what you're aiming at."
      </p>
    </hgroup>
    <ol class="steps">
      <Step title="Draw it">
        "Press “Sketch a block”, and pick its size, its place and any symmetries. Each patch that you draw is repeated wherever those take it. A sketch needs a patch in every space and at least one symmetry, and has to agree with what's already sewn or sketched."
      </Step>
      <Step title="Pin it">
        "Pinning costs no patches and earns no points. You can have two sketches open in each quilt. They can't be edited, but you, the curator or an admin can take one down."
      </Step>
      <Step title="Sew it together">
        "Sketches show as small scraps in the empty spaces. Choose one, and your patch is set to match. A sketch reserves nothing, so you can sew a different patch, after a warning. That spoils the sketch for good."
      </Step>
      <Step title="Finish it">
        "“Sew the rest” fills a sketch's empty spaces in one go, as far as today's patches allow. A sketch is finished when its last space is sewn as drawn. Its block scores as any other would, and that pattern says who sketched it. Sketches that are still open go when the quilt is bound."
      </Step>
    </ol>
  </section>
}

view Step(title: Str, children: view()) { <li><h2>{title}</h2><p>children()</p></li> }

view Example(sample: Sample) {
  var shown: Symmetry? = none

  (grid, block) = (sample.grid(), Block { top: 0, left: 0, size: 2 })
  pattern = pattern_in(grid, block) else panic("each sample is symmetric")

  <li class="card">
    <div class="picture">
      <Cloth grid={grid} rows={2} columns={2}>
        if @shown is some(symmetry) {
          <Demonstration key={symmetry} grid={grid} block={block} symmetry={symmetry}/>
        }
      </Cloth>
    </div>
    <h3>{sample.label}</h3>
    <p class="muted">"{pattern.symmetries.size.with_noun("symmetry", "symmetries")} × 4 patches"</p>
    <p>"= {wording.points(pattern.points())}"</p>
    <SymmetryButtons
      symmetries={pattern.symmetries}
      pressed={pattern.symmetries.filter(it => it == @shown)}
      on.pick={@shown = if @shown == value { none } else { value }}
    />
  </li>
}

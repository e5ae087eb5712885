// What's drawn over a quilt's patches.
import ../../share/designs { Design }
import ../../share/grids { Block, Space }
import ./cloth { PatchShape, unit }

// There are this many colors of thread, and this many lanes inside a block's edge for it to run in.
const choices = 5

data Stitching { key block: Block, lane: Int, thread: Int }

fn Stitching.inset(self) -> Int { 3 + 4 * @lane }

// A line of stitches round each block. They're bright, on a dark tape, so one or the other stands
// out on any fabric.
pub view Outlines(blocks: [Block], is_preview: Bool = false) {
  live stitchings = laid_out(blocks)

  <g class={if is_preview { "preview" } else { "scored" }}>
    // The tapes all go first, so that none hides another block's thread.
    for stitching in @stitchings { <Round class="tape" stitching={stitching}/> }
    for stitching in @stitchings {
      <g class={if is_preview { "preview-outline" } else { "outline" }}>
        <Round class="thread thread-{stitching.thread}" stitching={stitching}/>
      </g>
    }
  </g>
}

view Round(stitching: Stitching, ...rect) {
  (block, inset) = (stitching.block, stitching.inset())
  side = block.size * unit - 2 * inset

  <rect
    x={block.left * unit + inset}
    y={block.top * unit + inset}
    width={side}
    height={side}
    rx="4"
    ...
  />
}

// Blocks that overlap get different threads, and different lanes too if they'd otherwise run along
// the same line. The largest choose first, so that they're outermost.
fn laid_out(blocks: [Block]) -> List<Stitching> {
  var placed = List<Stitching>()
  for block in blocks.sorted_by(it => -it.size) {
    var lanes = [0; choices], threads = [0; choices]
    for other in placed {
      if not overlap(block, other.block) { continue }
      threads[other.thread] += 1
      if have_sides_in_line(block, other.block) { lanes[other.lane] += 1 }
    }

    placed.push(Stitching { block, lane: least_used(lanes), thread: least_used(threads) })
  }

  placed
}

fn least_used(uses: [Int]) -> Int { uses.find_where(count => count == uses.min()) else never }

fn overlap(a: Block, b: Block) -> Bool {
  -b.size < b.top - a.top < a.size and -b.size < b.left - a.left < a.size
}

fn have_sides_in_line(a: Block, b: Block) -> Bool {
  a.top == b.top
    or a.left == b.left
    or a.top + a.size == b.top + b.size
    or a.left + a.size == b.left + b.size
}

// A sketched patch is a scrap on a slip of paper. It has its true colors, but it's too small to
// pass for one that's sewn.
pub view Scrap(design: Design, space: Space) {
  <g class="scrap" transform="translate({space.column * unit} {space.row * unit})">
    <rect class="paper" x="6" y="6" width="28" height="28" rx="3"/>
    <g transform="translate(9 9) scale(.55)">
      <PatchShape design={design} space={Space { row: 0, column: 0 }}/>
    </g>
  </g>
}

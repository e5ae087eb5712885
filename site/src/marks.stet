// What's drawn over a quilt's patches.
import ../../share/grids { Block, Space }
import ./cloth { unit }

// A line of stitches round a block. Smaller blocks are stitched further in, so that nested ones can
// be told apart.
pub view Outline(block: Block, is_preview: Bool = false) {
  inset = max(8 - block.size * 2, 1)
  (x, y, side) =
    (block.left * unit + inset, block.top * unit + inset, block.size * unit - 2 * inset)

  <g class={if is_preview { "preview-outline" } else { "outline" }}>
    <rect class="shadow" x={x} y={y} width={side} height={side} rx="2"/>
    <rect class="thread" x={x} y={y} width={side} height={side} rx="2"/>
  </g>
}

pub view Sparkle(space: Space) {
  <path
    class="sparkle"
    transform="translate({space.column * unit} {space.row * unit})"
    d="M20 9q1.5 9.5 11 11q-9.5 1.5-11 11q-1.5-9.5-11-11q9.5-1.5 11-11z"
  />
}

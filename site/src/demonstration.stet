// Shows what a symmetry means.
import ../../share/grids { Block, Grid }
import ../../share/symmetry { Symmetry }
import ./cloth { BlockShape, designs_in, unit }

// The block lifts off the quilt, flips or turns, and lands looking the same.
pub view Demonstration(grid: Grid, block: Block, symmetry: Symmetry) {
  (x, y, side) = (block.left * unit, block.top * unit, block.size * unit)

  <rect class="gap" x={x} y={y} width={side} height={side}/>
  <g class="moving {symmetry.name}">
    <BlockShape designs={designs_in(grid)} block={block}/>
  </g>
  <svg x={x} y={y} width={side} height={side} viewBox="0 0 16 16">
    <path class="sign-shadow" d={sign(symmetry)}/>
    <path class="sign" d={sign(symmetry)}/>
  </svg>
}

pub view SymmetryButtons(symmetries: [Symmetry], pressed: [Symmetry], on.pick: Symmetry) {
  <div class="symmetries">
    for symmetry in symmetries {
      <button
        type="button"
        class="ghost icon small"
        aria-label={symmetry.label}
        data-tip={symmetry.label}
        aria-pressed={pressed.has(symmetry)}
        on.click={on.pick(symmetry)}
      >
        <SymmetryIcon symmetry={symmetry}/>
      </button>
    }
  </div>
}

view SymmetryIcon(symmetry: Symmetry) {
  <svg class="symmetry-icon" viewBox="-1 -1 18 18" aria-hidden="true">
    <rect x="1" y="1" width="14" height="14" rx="1.5"/>
    <path d={sign(symmetry)}/>
  </svg>
}

// A mirror's axis or a turn's arrow, in a square that's 16 wide.
table sign(symmetry: Symmetry) -> Str {
  :left_right       => "M8 0V16"
  :top_bottom       => "M0 8H16"
  :falling_diagonal => "M0 0L16 16"
  :rising_diagonal  => "M0 16L16 0"
  :half_turn        => "M4 9.5a4 4 0 0 1 8 0m-1.6-1.3l1.6 1.3l1.2-1.7"
  :quarter_turn     => "M5 5a6 6 0 0 1 6 6m-1.6-1.3l1.6 1.3l1.2-1.7"
}

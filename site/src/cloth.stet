// Draws fabrics, patches and whole grids, in SVG.
import ../../share/designs { Design }
import ../../share/fabrics { Fabric, Palette }
import ../../share/grids { Block, Grid, Space }

// The width of a patch, in a drawing's own coordinates.
pub const unit = 40

// Prints tell similar colors apart, and each has every symmetry of a square, so that none spoils a
// pattern.
table print_of(fabric: Fabric) -> Str {
  :linen or :cherry or :teal => "M4.2 5a.8 .8 0 1 0 1.6 0a.8 .8 0 1 0-1.6 0"
  :marigold or :indigo       => "M3.2 5h3.6M5 3.2v3.6"
  :rose or :forest           => "M3.6 3.6l2.8 2.8M6.4 3.6l-2.8 2.8"
  :rust or :plum or :sky     => "M5 2.8l2.2 2.2l-2.2 2.2l-2.2-2.2z"
  :sage or :charcoal         => "M0 5h10M5 0v10"
}

fn is_pale(fabric: Fabric) -> Bool { fabric is :linen | :marigold | :rose | :sky | :sage }

// A quilt is bound in one of its own colors, and in a dark one if it has any.
pub fn binding_color(palette: Palette) -> Literal {
  (palette.last_where(fabric => not is_pale(fabric)) else palette[1]).color
}

// The layout draws this once, and every other drawing refers to it.
pub view FabricPrints() {
  <svg class="prints" aria-hidden="true">
    <defs>
      for fabric in Fabric.all {
        <pattern id="fabric-{fabric.name}" width="10" height="10" patternUnits="userSpaceOnUse">
          <rect x="-1" y="-1" width="12" height="12" fill={fabric.color}/>
          <path class="print" class.on-pale={is_pale(fabric)} d={print_of(fabric)}/>
        </pattern>
      }
    </defs>
  </svg>
}

// These are written out because an address in a style can't have a hole.
table paint(fabric: Fabric) -> Literal {
  :linen    => "url(#fabric-linen)"
  :marigold => "url(#fabric-marigold)"
  :rust     => "url(#fabric-rust)"
  :cherry   => "url(#fabric-cherry)"
  :rose     => "url(#fabric-rose)"
  :plum     => "url(#fabric-plum)"
  :indigo   => "url(#fabric-indigo)"
  :sky      => "url(#fabric-sky)"
  :teal     => "url(#fabric-teal)"
  :sage     => "url(#fabric-sage)"
  :forest   => "url(#fabric-forest)"
  :charcoal => "url(#fabric-charcoal)"
}

expect Fabric.all.all(fabric => "{paint(fabric)}" == "url(#fabric-{fabric.name})")

// The lower fabric fills the square, and the upper triangle lies on it.
pub view PatchShape(design: Design, space: Space, ...g) {
  <g transform="translate({space.column * unit} {space.row * unit})" ...>
    <rect class="piece" width={unit} height={unit} fill={paint(design.lower)}/>
    if design.cut != :plain {
      foot = if design.cut == :rising { 0 } else { unit }
      <polygon class="piece" points="0,0 {unit},0 {foot},{unit}" fill={paint(design.upper)}/>
    }
  </g>
}

// One patch by itself.
pub view Swatch(design: Design, ...svg) {
  <svg class="swatch" viewBox="0 0 {unit} {unit}" aria-hidden="true" ...>
    <PatchShape design={design} space={Space { row: 0, column: 0 }}/>
  </svg>
}

pub fn designs_in(grid: Grid) -> Map<Space, Design> {
  var designs = Map<Space, Design>()
  for space, piece in grid { designs[space] = piece.design }
  designs
}

pub view BlockShape(designs: Map<Space, Design>, block: Block) {
  for space in block.spaces() key space {
    design = designs.get(space) else continue
    <PatchShape design={design} space={space}/>
  }
}

// One block by itself, whether it's sewn or sketched.
pub view BlockPicture(designs: Map<Space, Design>, block: Block) {
  side = block.size * unit

  <svg
    class="swatch"
    viewBox="{block.left * unit} {block.top * unit} {side} {side}"
    aria-hidden="true"
  >
    <BlockShape designs={designs} block={block}/>
  </svg>
}

// Patches on their backing cloth. Any children are drawn over them.
pub view Cloth(grid: Grid, rows: Int, columns: Int, children: view(), ...svg) {
  <svg class="cloth" viewBox="0 0 {columns * unit} {rows * unit}" aria-hidden="true" ...>
    <rect class="backing" width={columns * unit} height={rows * unit}/>
    <path class="basting" d={grid_lines(rows, columns)}/>
    for space, piece in grid key space {
      <PatchShape class="patch" design={piece.design} space={space}/>
    }
    children()
  </svg>
}

fn grid_lines(rows: Int, columns: Int) -> Text {
  var path = ""
  for row in 1..rows { path.add("M0 {row * unit}h{columns * unit}") }
  for column in 1..columns { path.add("M{column * unit} 0v{rows * unit}") }
  path
}

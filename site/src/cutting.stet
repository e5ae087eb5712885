// The choices that make up the patch in someone's hand.
import ../../share/designs { Design, pieced, plain }
import ../../share/fabrics { Fabric, Palette }

// A shape is named for where its main color lies.
pub table Shape | label: Str {
  square        | "Plain square"
  top_left      | "Top left triangle"
  top_right     | "Top right triangle"
  bottom_right  | "Bottom right triangle"
  bottom_left   | "Bottom left triangle"
}

pub data Cutting { shape: Shape, main: Fabric, second: Fabric }

pub fn Cutting.new(palette: Palette) -> Cutting {
  Cutting { shape: :top_left, main: palette[0], second: palette[1] }
}

pub fn Cutting.design(self) -> Design {
  match @shape {
    :square => plain(@main)
    :top_left => pieced(:rising, @main, @second)
    :top_right => pieced(:falling, @main, @second)
    :bottom_right => pieced(:rising, @second, @main)
    :bottom_left => pieced(:falling, @second, @main)
  }
}

// Choosing the color that the other triangle has swaps the two, so they always differ.
pub fn Cutting.choose_main(edit self, fabric: Fabric) {
  if fabric == @second { @second = @main }
  @main = fabric
}

pub fn Cutting.choose_second(edit self, fabric: Fabric) {
  if fabric == @main { @main = @second }
  @second = fabric
}

pub fn Cutting.copy_design(edit self, design: Design) {
  claim @design() == design

  match design.cut {
    :plain => {
      @shape = :square
      @choose_main(design.upper)
    }
    :rising => self = Cutting { shape: :top_left, main: design.upper, second: design.lower }
    :falling => self = Cutting { shape: :top_right, main: design.upper, second: design.lower }
  }
}

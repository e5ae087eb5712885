import ./grids { design, grid_from }

pub const diamond: List<Str> = ["L/I L%I", "I%L I/L"]
pub const hourglass: List<Str> = ["L%I L/I", "I/L I%L"]
pub const cherry: List<Str> = ["C C", "C C"]
pub const bordered_diamond: List<Str> = ["C C C C", "C L/I L%I C", "C I%L I/L C", "C C C C"]

// Reads rows of designs, such as "L L/I .". The place counts from 1, as it does on the page.
pub fn drawn(rows: [Str], top: Int = 1, left: Int = 1) -> Drawing {
  block = Block { top: top - 1, left: left - 1, size: rows.size }
  var designs = Map<Space, Design>()
  for down, line in rows {
    for across, word in line.words().list() {
      if word == "." { continue }
      designs[Space { row: block.top + down, column: block.left + across }] = design(word)
    }
  }

  Drawing { block, designs }
}

test "a drawing is worth what two people would score for its own block" {
  expect [diamond, hourglass, cherry, bordered_diamond].map(rows => drawn(rows, 3, 2).worth())
    == [24, 12, 4, 96]
  expect drawn(["L I", "C C"]).worth() == 0 and drawn(["L L", "L ."]).worth() == 0
}

test "a drawing is complete when it has just its block's spaces" {
  expect drawn(diamond).is_complete()
  expect not drawn(each(["L L", "L ."], ["L L L", "L L"], ["L L L", "L ."])).is_complete()
}

test "drawings only clash in a space that they share" {
  expect drawn(diamond).clash_with(drawn(hourglass, 1, 2)) is none
  expect drawn(diamond).clash_with(drawn(cherry, 1, 3)) is none
  expect drawn(diamond).clash_with(drawn(cherry, 2, 2)) == Space { row: 1, column: 1 }
  expect drawn(diamond).clash_with_patches(grid_from(["aL/I . aC"])) is none
  expect drawn(diamond).clash_with_patches(grid_from(["aL/I aC"])) == Space { row: 0, column: 1 }
}

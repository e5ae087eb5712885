import ../../share/drawings { diamond, drawn }
import ../../share/grids { design }

const plan = Plan {
  rows: 4,
  columns: 6,
  palette: [:linen, :indigo],
  allowance: 1,
  time_zone: "UTC",
}

fn placed(ground: Ground, top: Int, left: Int, size: Int) -> Draft {
  var draft = Draft()
  draft.place(plan, ground, top, left, size)
  draft
}

test "what's drawn moves with its block, which stays inside the quilt" {
  var draft = placed(Map(), 1, 2, 2)
  for symmetry in [Symmetry.half_turn, :quarter_turn, :half_turn] { draft.toggle(symmetry) }
  expect draft.symmetries == [:quarter_turn]
  draft.draw(Space { row: 1, column: 2 }, design("L/I"))
  expect draft.drawing(Map()) == drawn(diamond, 2, 3)
  draft.place(plan, Map(), 3, 5, 2)
  expect draft.drawing(Map()) == drawn(diamond, 3, 5)
  draft.place(plan, Map(), 2, 4, 3)
  expect draft.drawing(Map()) == drawn(["L/I L%I", "I%L I/L", ""], 2, 4)
}

test "a drawing starts from the ground, and a patch that's repeated over that clashes" {
  ground = drawn(["C . C", ". . .", "I"]).designs
  var draft = placed(ground, 0, 0, 2)
  expect draft.drawing(ground) == drawn(["C .", ". ."])
  draft.toggle(:left_right)
  draft.draw(Space { row: 0, column: 1 }, design("L"))
  expect draft.drawing(ground) == drawn(["L L", ". ."])
  expect clashes(draft.drawing(ground), ground) == [Space { row: 0, column: 0 }]
  draft.start_over(ground)
  expect draft.drawing(ground) == drawn(["C .", ". ."])
}

test "when the ground changes, a drawing only gains patches in its blank spaces" {
  draft = placed(drawn(["C C", ". ."]).designs, 0, 0, 2)
  later = drawn([". L", "I ."]).designs
  expect draft.drawing(later) == drawn(["C C", "I ."])
  expect clashes(draft.drawing(later), later) == [Space { row: 0, column: 1 }]
}

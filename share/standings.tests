import ./grids { Grid, grid_from }
import ./patterns { would_finish }

// Everyone has the same name, so only their ids tell them apart.
fn played(rows: [Str]) -> List<Entry> {
  var grid = Grid(), entries = List<Entry>()
  for space, piece in grid_from(rows) {
    finished = would_finish(grid, space, piece)
    grid[space] = piece
    entries.push(Entry {
      number: grid.size,
      space,
      piece,
      quilter: "Sam",
      sewn_at: Moment.epoch(),
      patterns: finished,
    })
  }

  entries
}

test "people who tie share a place, and the next place is skipped" {
  listed = standings(played(["dC aL/I bL%I", ". cI%L cI/L"]))
  expect listed.map(it => "{it.place} {it.id} {it.points}") == ["1 c 12", "2 a 6", "2 b 6", "4 d 0"]
  expect standings([]).is_empty()
}

test "every point and every patch belongs to exactly one person" (
  quilters: [u8; 9],
  are_dark: [Bool; 9],
) {
  words = List.filled_by(9, i => "{quilters[i] % 3}{if are_dark[i] { "I" } else { "L" }}")
  rows = [0, 3, 6].map(first => words[first..first + 3].join(" "))
  entries = played([rows[0], rows[1], rows[2]])
  expect standings(entries).sum(it => it.points) == patterns_of(entries).sum(it => it.points())
  expect standings(entries).sum(it => it.patches) == 9
}

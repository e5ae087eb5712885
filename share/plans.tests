// The limits that NOTES.md gives. The server refuses a call whose arguments don't fit these types.
import ./fabrics { Fabric }

test "a quilt has 4 to 16 rows and columns, and an allowance of 1 to 12" {
  expect [3, 4, 16, 17].filter(side => Side.of(side) is not none) == [4, 16]
  expect [0, 1, 12, 13].filter(count => Allowance.of(count) is not none) == [1, 12]
}

test "a palette has 2 to 6 different colors" {
  expect [1, 2, 6, 7].filter(count => Palette.of(Fabric.all[..count]) is not none) == [2, 6]
  expect Palette.of([:linen, :indigo, :linen]) is none
}

test "a title and a dedication are limited in characters, and only a dedication may be blank" {
  expect [0, 60, 61].filter(count => Title.of("é".repeat(count)) is not none) == [60]
  expect [0, 200, 201].filter(count => Dedication.of("é".repeat(count)) is not none) == [0, 200]
  expect Title.of(" ") is none
}

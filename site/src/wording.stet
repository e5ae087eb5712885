// Phrases that several screens use.
import ../../share/grids { Block, Space }

pub fn points(count: Int) -> Text { count.with_noun("point", "points") }
pub fn patches(count: Int) -> Text { count.with_noun("patch", "patches") }
pub fn patterns(count: Int) -> Text { count.with_noun("pattern", "patterns") }
pub fn place(space: Space) -> Text { "Row {space.row + 1}, column {space.column + 1}" }
pub fn size(block: Block) -> Text { "{block.size}×{block.size}" }

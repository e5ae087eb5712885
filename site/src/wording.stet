// Phrases that several screens use.
import locale
import ../../share/grids { Block, Space }
import ../../share/patterns { Pattern }
import ../../share/standings { Standing }
import ../../src/quilts { ShownSketch }

pub fn points(count: Int) -> Text { count.with_noun("point", "points") }
pub fn patches(count: Int) -> Text { count.with_noun("patch", "patches") }
pub fn patterns(count: Int) -> Text { count.with_noun("pattern", "patterns") }
pub fn quilters(count: Int) -> Text { count.with_noun("quilter", "quilters") }
pub fn place(space: Space) -> Text { "Row {space.row + 1}, column {space.column + 1}" }
pub fn size(block: Block) -> Text { "{block.size}×{block.size}" }

pub fn block_at(block: Block) -> Text {
  "{size(block)} at {place(Space { row: block.top, column: block.left }).lower_ascii()}"
}

pub fn sketch_title(sketch: ShownSketch) -> Text { "{sketch.author}'s {block_at(sketch.block)}" }

pub fn share_of(finished: [Pattern], my_id: Str) -> Text {
  (total, mine) = (finished.sum(it => it.points()), finished.sum(it => it.points_for(my_id)))
  "{points(total)}, {mine.with_commas()} of them yours"
}

pub fn top_score(standings: [Standing]) -> Text {
  leaders = standings.filter(quilter => quilter.place == 1 and quilter.points > 0)
  best = leaders.first() else return "Nobody scored"
  "Top score: {locale.list(leaders.map(leader => "{leader.name}"))}, with {points(best.points)}"
}

// A quilt's history is its patches, in the order that they were sewn. The picture and the scores
// are both worked out from that, so the start of a history gives the quilt as it was then.
import ./drawings { Outcome }
import ./grids { Block, Grid, Piece, Space }
import ./patterns { Pattern }
import ./shown_name { ShownName }

// `patterns` are those that this patch finished.
pub data Entry {
  key number: Int,
  space: Space,
  piece: Piece,
  quilter: ShownName,
  sewn_at: Moment,
  note: Text? = none,
  patterns: List<Pattern>,
  sketches: List<EndedSketch> = [],
}

// A sketch that a patch finished or spoiled.
pub data EndedSketch { author: ShownName, block: Block, outcome: Outcome }

pub fn grid_of(history: [Entry]) -> Grid { Map.of(history, entry => (entry.space, entry.piece)) }
pub fn patterns_of(history: [Entry]) -> List<Pattern> { history.flat_map(entry => entry.patterns) }

// The name of whoever sketched each block that was finished as drawn.
pub fn sketchers_in(history: [Entry]) -> Map<Block, ShownName> {
  finished = history.flat_map(entry => entry.sketches).filter(it => it.outcome == :finished)
  Map.of(finished, it => (it.block, it.author))
}

// The name of everyone who has sewn, by id.
pub fn names_in(history: [Entry]) -> Map<Text, ShownName> {
  claim every entry in history { result.has(entry.piece.quilter_id) }
  claim every id, name in result {
    history.any(entry => entry.piece.quilter_id == id and entry.quilter == name)
  }

  Map.of(history, entry => (entry.piece.quilter_id, entry.quilter))
}

// A patch that's being tried in an empty space, before it's sewn.
import ../../share/designs { Design }
import ../../share/grids { Grid, Piece, Space }
import ../../share/patterns { Pattern, would_finish }
import ./cloth { PatchShape }
import ./marks { Outlines }
import ./outlining { Outlining }

// `patterns` are those that it would finish.
pub data Trial { space: Space, design: Design, patterns: List<Pattern> }

pub fn Trial.new(grid: Grid, space: Space, piece: Piece) -> Trial {
  Trial { space, design: piece.design, patterns: would_finish(grid, space, piece) }
}

// This is drawn on the quilt.
pub view TrialPatch(trial: Trial) {
  <PatchShape design={trial.design} space={trial.space}/>
  <Outlines blocks={Outlining.best.pick(trial.patterns).map(it => it.block)} is_preview={true}/>
}

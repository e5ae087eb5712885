// Sewing one patch. The rest of this module is in these parts, which share the imports below. They
// aren't modules of their own, since a call's address has its module's name.
part sewing_basket
part sewing_the_rest
part sewing_spec
part sewing_proof

import calls
import time
import server/backend { Now, Tx, User }
import ../share/designs { Design }
import ../share/drawings { Drawing, Outcome }
import ../share/grids { Block, Grid, Space }
import ../share/patterns {
  deserves_to_score, is_pattern_in, Pattern, patterns_are_local, patterns_around, score_alike,
}
import ../share/plans { Allowance, Plan }
import ./access
import ./account
import ./days
import ./sketching
import ./state { Ending, Patch, Patches, Quilt, Score, Scores, Sketch, Sketches, State }

pub type Note = state.Note

// Returns the patterns that the patch has finished.
//
// Changes are made one at a time, so of two people who want a space, the second finds it taken. The
// allowance is a count of saved patches, so a refusal can't use any of it.
// allow(mass-assignment): The quilter chooses both the row and the column.
export mutation sew(
  user: User,
  edit db: State,
  edit tx: Tx,
  id: Text,
  space: Space,
  design: Design,
  note: Note = "",
) -> List<Pattern> {
  // The rules would all hold if every patch were refused, or saved as some other patch.
  claim succeeds == may_sew(old db, id, space, design, tx.user_id, tx.now)
  claim if succeeds { db.patches.row((id, space))?.design == design }
  claim if succeeds and not note.is_blank() { db.notes.row((id, space)) == note }
  claim if note.is_blank() { identical(db.notes, old db.notes) }
  claim db.notes.differs_only_at(old db.notes, (id, space))

  // A patch costs one of the allowance, and a refusal costs nothing.
  claim if succeeds { db.patches.differs_only_at(old db.patches, (id, space)) }
  claim if fails { identical(db, old db) }

  // The rules would let a quilter's own sketch go without a trace, in place of ending.
  claim every place: (Text, Text) { db.sketches.has(place) == (old db).sketches.has(place) }

  // The proofs of the rules about sketches rest on these.
  claim if succeeds {
    every place: (Text, Text) {
      if place.0 == id and db.open_sketch(place) is some(sketch) {
        db.can_go_on(id, sketch.drawing, space, design)
      }
    }
  }

  claim if succeeds and (old db).is_valid() { db.is_valid() }

  sitting = sitting_at(db, user, tx, id)
  finished = add_patch(edit db, sitting, space, design)
  proof run_goes_on(old db, old db, db, sitting, space, design)
  proof run_keeps_sketches_sound(old db, db, sitting)
  if not note.is_blank() { db.notes.insert((id, space), note) }
  finished
}

// ## Each patch

// One person's go at sewing, of one patch or several: who they are, into which quilt, and when.
data Sitting { id: Text, plan: Plan, quilter_id: Text, now: Moment, day: time.Date }

fn sitting_at(db: State, user: User, tx: Tx, id: Str) -> Sitting {
  plan = access.quilt_to_sew(db, user, id).plan
  Sitting { id, plan, quilter_id: tx.user_id, now: tx.now, day: days.day_at(plan, tx.now) }
}

// Saves a patch with all that it brings about, and returns the patterns that it has finished.
fn add_patch(edit db: State, sitting: Sitting, space: Space, design: Design) -> List<Pattern> {
  claim succeeds == may_add_patch(old db, sitting, space, design)
  claim if succeeds {
    any picture: Grid { is_step(old db, db, picture, sitting, space, design) }
  }

  claim if succeeds {
    used_in(db.patches, sitting) <= used_in((old db).patches, sitting) + 1
  }

  check_patch(db, sitting, space, design)
  Sitting { id, quilter_id, now, day, .. } = sitting
  number = db.patches.count_under(id) + 1
  db.patches.insert((id, space), Patch { design, quilter_id, sewn_at: now, day, number })

  grid = db.grid(id)
  finished = patterns_around(grid, space)
  save_scores(edit db.scores, id, space, finished)
  sketching.end_at(edit db.sketches, id, grid, space)
  prove is_step(old db, db, grid, sitting, space, design)
  finished
}

// The proofs of the rules about scores rest on these claims.
fn save_scores(edit scores: Scores, id: Str, last_space: Space, finished: [Pattern]) {
  claim scores.has_same_origin(old scores)
  claim every pattern in finished { scores.row((id, pattern.block)) is not none }
  claim only_adds(old scores, scores, id, last_space, finished)

  for done, pattern in finished {
    invariant scores.has_same_origin(old scores)
    invariant every i in 0..done { scores.row((id, finished[i].block)) is not none }
    invariant only_adds(old scores, scores, id, last_space, finished)

    scores.insert((id, pattern.block), Score { pattern, last_space })
  }
}

fn check_patch(db: State, sitting: Sitting, space: Space, design: Design) {
  claim succeeds == may_add_patch(db, sitting, space, design)

  if not space.is_inside(sitting.plan) { fail calls.invalid("That space isn't in this quilt.") }
  if not design.is_made_of(sitting.plan.palette) {
    fail calls.invalid("Use only this quilt's colors.")
  }

  if db.patches.get((sitting.id, space)) is some(first) {
    who = if first.quilter_id == sitting.quilter_id {
      "You"
    } else {
      account.name_of(db, first.quilter_id)
    }

    fail calls.invalid("{who} already sewed into that space. You keep your patch, so pick another.")
  }

  _ = check_allowance(db, sitting)
}

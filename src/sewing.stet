// Sewing patches, and the daily allowance of them.
part sewing_proof

import calls
import time
import server/backend { Now, Tx, User }
import ../share/designs { Design }
import ../share/drawings { Drawing, Outcome }
import ../share/grids { Block, Grid, Space }
import ../share/patterns {
  deserves_to_score, is_pattern_in, Pattern, patterns_are_local, patterns_around, score_alike,
}
import ../share/plans { Allowance, Plan }
import ./access
import ./account
import ./days
import ./sketching
import ./state { Ending, Patch, Patches, Quilt, Score, Scores, Sketch, Sketches, State }

pub type Note = state.Note

// What someone has left to sew into one quilt today.
pub data Basket { left: Int, refills_at: Moment }

export query basket(user: User, db: State, now: Now, id: Text) -> Basket {
  plan = access.quilt(db, user, id).plan
  Basket {
    left: plan.allowance - db.sewn_on(id, user.id, days.day_at(plan, now)),
    refills_at: days.next_midnight(plan, now),
  }
}

// Returns the patterns that the patch has finished.
//
// Changes are made one at a time, so of two people who want a space, the second finds it taken. The
// allowance is a count of saved patches, so a refusal can't use any of it.
// allow(mass-assignment): The quilter chooses both the row and the column.
export mutation sew(
  user: User,
  edit db: State,
  edit tx: Tx,
  id: Text,
  space: Space,
  design: Design,
  note: Note = "",
) -> List<Pattern> {
  // The rules would all hold if every patch were refused, or saved as some other patch.
  claim succeeds == may_sew(old db, id, space, design, tx.user_id, tx.now)
  claim if succeeds { db.patches.row((id, space))?.design == design }
  claim if succeeds and not note.is_blank() { db.notes.row((id, space)) == note }
  claim if note.is_blank() { identical(db.notes, old db.notes) }
  claim db.notes.differs_only_at(old db.notes, (id, space))

  // A patch costs one of the allowance, and a refusal costs nothing.
  claim if succeeds { db.patches.differs_only_at(old db.patches, (id, space)) }
  claim if fails { identical(db, old db) }

  // The rules would let a quilter's own sketch go without a trace, in place of ending.
  claim every place: (Text, Text) { db.sketches.has(place) == (old db).sketches.has(place) }

  // The proofs of the rules about sketches rest on these.
  claim if succeeds {
    every place: (Text, Text) {
      if place.0 == id and db.open_sketch(place) is some(sketch) {
        db.can_go_on(id, sketch.drawing, space, design)
      }
    }
  }

  claim if succeeds and (old db).is_valid() { db.is_valid() }

  sitting = sitting_at(db, user, tx, id)
  finished = add_patch(edit db, sitting, space, design)
  proof run_goes_on(old db, old db, db, sitting, space, design)
  proof run_keeps_sketches_sound(old db, db, sitting)
  if not note.is_blank() { db.notes.insert((id, space), note) }
  finished
}

// Whether a request for one patch is to be accepted.
spec fn may_sew(
  db: State,
  id: Str,
  space: Space,
  design: Design,
  quilter_id: Str,
  now: Moment,
) -> Bool {
  Quilt { plan, binding, .. } = db.quilts.row(id) else return false
  binding is none
    and space.row < plan.rows
    and space.column < plan.columns
    and design.is_made_of(plan.palette)
    and db.patches.row((id, space)) is none
    and db.sewn_on(id, quilter_id, days.day_at(plan, now)) < plan.allowance
}

// ## Sewing the rest of a sketch

// How many patches were sewn, and the patterns that they finished.
pub data Sewn { patches: Int, patterns: List<Pattern> }

// Sews a sketch's empty spaces as drawn, for as long as the allowance lasts. `at_most` is how many
// patches the quilter agreed to, since a new day may have brought them more.
//
// It's all one change, so nobody else's patch or sketch can come between two of these.
export mutation sew_the_rest(
  user: User,
  edit db: State,
  edit tx: Tx,
  id: Text,
  sketch_id: Text,
  at_most: Allowance,
) -> Sewn {
  spec chosen = (old db).open_sketch((id, sketch_id))
  claim if may_sew_the_rest(old db, id, sketch_id, tx.user_id, tx.now) { succeeds }
  claim if chosen is none { fails and identical(db, old db) }

  // It sews the first of the empty spaces, in their order, and as many of them as it may.
  claim if succeeds and (chosen, (old db).quilts.row(id)) is (some(sketch), some(open)) {
    rest = sketch.drawing.block.empty_spaces((old db).grid(id))
    used = (old db).sewn_on(id, tx.user_id, days.day_at(open.plan, tx.now))
    result.patches == min(rest.size, min(open.plan.allowance - used, at_most))
      and has_sewn((old db).patches, db.patches, id, sketch.drawing, rest[..result.patches])
  }

  // Nothing is sewn outside the sketch, no sketch is spoiled, and no note is left.
  claim if succeeds {
    every place: (Text, Space) {
      identical(db.patches.row(place), (old db).patches.row(place))
        or (place.0 == id and chosen is some(sketch) and sketch.drawing.block.covers(place.1))
    }
  }

  claim if succeeds and (old db).is_valid() { only_finishes(old db, db) }
  claim if succeeds { identical(db.notes, old db.notes) }

  sitting = sitting_at(db, user, tx, id)
  Sketch { drawing, ending, .. } = access.sketch_to_follow(db, user, id, sketch_id)
  if ending is some(ended) {
    fail calls.invalid("That sketch has been {ended.outcome.name}.")
  }

  left = check_allowance(db, sitting)
  sewn = fill(edit db, sitting, drawing, min(left, at_most))
  proof run_keeps_the_rules(old db, db, db.grid(id), sitting)
  proof run_keeps_sketches_sound(old db, db, sitting)
  proof spoils_nothing(old db, db, id, sketch_id)
  sewn
}

// Whether a request to sew the rest has to be accepted. A sketch that was pinned has a patch for
// each space of its block, and those fit the quilt.
spec fn may_sew_the_rest(db: State, id: Str, sketch_id: Str, quilter_id: Str, now: Moment) -> Bool {
  Quilt { plan, binding, .. } = db.quilts.row(id) else return false
  Sketch { drawing, .. } = db.open_sketch((id, sketch_id)) else return false
  binding is none
    and sketching.is_a_sketch(plan, drawing)
    and db.sewn_on(id, quilter_id, days.day_at(plan, now)) < plan.allowance
}

spec fn only_finishes(before: State, after: State) -> Bool {
  every place: (Text, Text) {
    identical(after.sketches.row(place), before.sketches.row(place))
      or after.sketches.row(place)?.ending?.outcome == Outcome.finished
  }
}

// Whether the only new patches are in these spaces, as drawn, and numbered in this order.
spec fn has_sewn(
  before: Patches,
  after: Patches,
  id: Text,
  drawing: Drawing,
  spaces: [Space],
) -> Bool {
  count = before.count_in(:under(id))
  are_sewn = every i, space in spaces {
    after.row((id, space)) is some(patch)
      and patch.design == drawing.designs.get(space)
      and patch.number == count + i + 1
  }

  are_sewn and after.count_in(:under(id)) == count + spaces.size and every place: (Text, Space) {
    identical(after.row(place), before.row(place)) or (place.0 == id and spaces.has(place.1))
  }
}

// Sews up to `limit` of a drawing's empty spaces.
fn fill(edit db: State, sitting: Sitting, drawing: Drawing, limit: Int) -> Sewn {
  proved require 0 <= limit <= sitting.plan.allowance - used_in(db.patches, sitting)
  claim if sketching.is_a_sketch(sitting.plan, drawing) { succeeds }
  claim if succeeds {
    rest = drawing.block.empty_spaces((old db).grid(sitting.id))
    result.patches == min(rest.size, limit)
      and has_sewn((old db).patches, db.patches, sitting.id, drawing, rest[..result.patches])
  }

  claim if succeeds {
    is_run(old db, db, sitting) and keeps_to(old db, db, sitting.id, drawing)
  }

  claim if succeeds { used_in(db.patches, sitting) <= sitting.plan.allowance }

  empty = drawing.block.empty_spaces(db.grid(sitting.id))
  spaces = empty[..min(empty.size, limit)]
  var finished = List<Pattern>()
  for done, space in spaces {
    invariant has_sewn((old db).patches, db.patches, sitting.id, drawing, spaces[..done])
    invariant is_run(old db, db, sitting) and keeps_to(old db, db, sitting.id, drawing)
    invariant used_in(db.patches, sitting) + limit - done <= sitting.plan.allowance

    spec before = db
    design = drawing.designs.get(space) else panic("a sketch has a patch for every space")
    prove drawing.block.covers(space) and (old db).patches.row((sitting.id, space)) is none
    prove not spaces[..done].has(space) and db.patches.row((sitting.id, space)) is none
    finished += add_patch(edit db, sitting, space, design)
    proof run_goes_on(old db, before, db, sitting, space, design)
  }

  Sewn { patches: spaces.size, patterns: finished }
}

// ## Each patch

// One person's go at sewing, of one patch or several: who they are, into which quilt, and when.
data Sitting { id: Text, plan: Plan, quilter_id: Text, now: Moment, day: time.Date }

fn sitting_at(db: State, user: User, tx: Tx, id: Str) -> Sitting {
  plan = access.quilt_to_sew(db, user, id).plan
  Sitting { id, plan, quilter_id: tx.user_id, now: tx.now, day: days.day_at(plan, tx.now) }
}

fn Sitting.used(self, db: State) -> Int { db.sewn_on(@id, @quilter_id, @day) }

// Saves a patch with all that it brings about, and returns the patterns that it has finished.
fn add_patch(edit db: State, sitting: Sitting, space: Space, design: Design) -> List<Pattern> {
  claim succeeds == may_add_patch(old db, sitting, space, design)
  claim if succeeds {
    any picture: Grid { is_step(old db, db, picture, sitting, space, design) }
  }

  claim if succeeds {
    used_in(db.patches, sitting) <= used_in((old db).patches, sitting) + 1
  }

  check_patch(db, sitting, space, design)
  Sitting { id, quilter_id, now, day, .. } = sitting
  number = db.patches.count_under(id) + 1
  db.patches.insert((id, space), Patch { design, quilter_id, sewn_at: now, day, number })

  grid = db.grid(id)
  finished = patterns_around(grid, space)
  save_scores(edit db.scores, id, space, finished)
  sketching.end_at(edit db.sketches, id, grid, space)
  prove is_step(old db, db, grid, sitting, space, design)
  finished
}

// The proofs of the rules about scores rest on these claims.
fn save_scores(edit scores: Scores, id: Str, last_space: Space, finished: [Pattern]) {
  claim scores.has_same_origin(old scores)
  claim every pattern in finished { scores.row((id, pattern.block)) is not none }
  claim only_adds(old scores, scores, id, last_space, finished)

  for done, pattern in finished {
    invariant scores.has_same_origin(old scores)
    invariant every i in 0..done { scores.row((id, finished[i].block)) is not none }
    invariant only_adds(old scores, scores, id, last_space, finished)

    scores.insert((id, pattern.block), Score { pattern, last_space })
  }
}

// Whether every row is either as it was, or new and for one of these patterns.
spec fn only_adds(
  before: Scores,
  after: Scores,
  id: Str,
  last_space: Space,
  finished: [Pattern],
) -> Bool {
  every place: (Text, Block) {
    identical(after.row(place), before.row(place))
      or (before.row(place) is none and any pattern in finished {
        place == (id, pattern.block)
          and identical(after.row(place), some(Score { pattern, last_space }))
      })
  }
}

// What's left of `may_sew` once a sitting has begun, and so the quilt is known to be open. It's
// written separately, so that one slip can't change both.
spec fn may_add_patch(db: State, sitting: Sitting, space: Space, design: Design) -> Bool {
  space.row < sitting.plan.rows
    and space.column < sitting.plan.columns
    and design.is_made_of(sitting.plan.palette)
    and db.patches.row((sitting.id, space)) is none
    and sitting.used(db) < sitting.plan.allowance
}

fn check_patch(db: State, sitting: Sitting, space: Space, design: Design) {
  claim succeeds == may_add_patch(db, sitting, space, design)

  if not space.is_inside(sitting.plan) { fail calls.invalid("That space isn't in this quilt.") }
  if not design.is_made_of(sitting.plan.palette) {
    fail calls.invalid("Use only this quilt's colors.")
  }

  if db.patches.get((sitting.id, space)) is some(first) {
    who = if first.quilter_id == sitting.quilter_id {
      "You"
    } else {
      account.name_of(db, first.quilter_id)
    }

    fail calls.invalid("{who} already sewed into that space. You keep your patch, so pick another.")
  }

  _ = check_allowance(db, sitting)
}

// Returns how many patches are left today, and fails if there are none.
fn check_allowance(db: State, sitting: Sitting) -> Int {
  left = sitting.plan.allowance - sitting.used(db)
  if left <= 0 {
    fail calls.invalid("You've sewn all of today's patches into this quilt. Come back tomorrow.")
  }

  left
}

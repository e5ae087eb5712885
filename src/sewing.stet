// Sewing patches, and the daily allowance of them.
import calls
import time
import server/backend { Now, Tx, User }
import ../share/designs { Design }
import ../share/grids { Block, Grid, Space }
import ../share/patterns { Pattern, patterns_around }
import ../share/plans { Allowance }
import ./access
import ./account
import ./days
import ./state { Ending, Patch, Quilt, Score, Scores, Sketch, Sketches, State }

pub type Note = state.Note

// What someone has left to sew into one quilt today.
pub data Basket { left: Int, refills_at: Moment }

export query basket(user: User, db: State, now: Now, id: Text) -> Basket {
  plan = access.quilt(db, user, id).plan
  Basket {
    left: plan.allowance - db.sewn_on(id, user.id, days.day_at(plan, now)),
    refills_at: days.next_midnight(plan, now),
  }
}

// Returns the patterns that the patch has finished.
//
// Changes are made one at a time, so of two people who want a space, the second finds it taken. The
// allowance is a count of saved patches, so a refusal can't use any of it.
// allow(mass-assignment): The quilter chooses both the row and the column.
export mutation sew(
  user: User,
  edit db: State,
  edit tx: Tx,
  id: Text,
  space: Space,
  design: Design,
  note: Note = "",
) -> List<Pattern> {
  // The rules would all hold if every patch were refused, or saved as some other patch.
  claim succeeds == is_fair(old db, id, space, design, tx.user_id, tx.now)
  claim if succeeds { db.patches.row((id, space))?.design == design }
  claim if succeeds and not note.is_blank() { db.notes.row((id, space)) == note }
  claim if note.is_blank() { identical(db.notes, old db.notes) }
  claim db.notes.differs_only_at(old db.notes, (id, space))

  // A patch costs one of the allowance, and a refusal costs nothing.
  claim if succeeds { db.patches.differs_only_at(old db.patches, (id, space)) }
  claim if fails { identical(db, old db) }

  // The rules would let a quilter's own sketch go without a trace, in place of ending.
  claim every place: (Text, Text) { db.sketches.has(place) == (old db).sketches.has(place) }

  quilt = access.quilt_to_sew(db, user, id)
  check_patch(db, tx, id, quilt, space, design)
  if not note.is_blank() { db.notes.insert((id, space), note) }
  add_patch(edit db, tx, id, quilt, space, design)
}

// How many patches were sewn, and the patterns that they finished.
pub data Sewn { patches: Int = 0, patterns: List<Pattern> = [] }

// Sews a sketch's empty spaces as drawn, for as long as the allowance lasts. `at_most` is how many
// patches the quilter agreed to, since a new day may have brought them more.
//
// It's all one change, so nobody else's patch or sketch can come between two of these.
export mutation sew_the_rest(
  user: User,
  edit db: State,
  edit tx: Tx,
  id: Text,
  sketch_id: Text,
  at_most: Allowance,
) -> Sewn {
  quilt = access.quilt_to_sew(db, user, id)
  Sketch { drawing, ending, .. } = access.sketch_to_follow(db, user, id, sketch_id)
  if ending is some(ended) {
    fail calls.invalid("That sketch has been {ended.outcome.name}.")
  }

  left = check_allowance(db, tx, id, quilt)
  empty = drawing.block.empty_spaces(db.grid(id))
  var sewn = Sewn { patches: min(empty.size, min(left, at_most)) }
  for space in empty[..sewn.patches] {
    design = drawing.designs.get(space) else panic("a sketch has a patch for every space")
    sewn.patterns += add_patch(edit db, tx, id, quilt, space, design)
  }

  sewn
}

// Saves a patch with all that it brings about, and returns the patterns that it has finished.
fn add_patch(
  edit db: State,
  tx: Tx,
  id: Str,
  quilt: Quilt,
  space: Space,
  design: Design,
) -> List<Pattern> {
  patch = Patch {
    design,
    quilter_id: tx.user_id,
    sewn_at: tx.now,
    day: days.day_at(quilt.plan, tx.now),
    number: db.patches.count_under(id) + 1,
  }

  db.patches.insert((id, space), patch)
  grid = db.grid(id)
  finished = patterns_around(grid, space)
  save_scores(edit db.scores, id, space, finished)
  end_sketches(edit db.sketches, id, grid, space)
  finished
}

spec fn is_fair(
  db: State,
  id: Str,
  space: Space,
  design: Design,
  quilter_id: Str,
  now: Moment,
) -> Bool {
  Quilt { plan, binding, .. } = db.quilts.row(id) else return false
  binding is none
    and space.row < plan.rows
    and space.column < plan.columns
    and design.is_made_of(plan.palette)
    and db.patches.row((id, space)) is none
    and db.sewn_on(id, quilter_id, days.day_at(plan, now)) < plan.allowance
}

// The proofs of the rules about scores rest on these claims.
fn save_scores(edit scores: Scores, id: Str, last_space: Space, finished: [Pattern]) {
  claim scores.has_same_origin(old scores)
  claim every pattern in finished { scores.row((id, pattern.block)) is not none }
  claim only_adds(old scores, scores, id, last_space, finished)

  for done, pattern in finished {
    invariant scores.has_same_origin(old scores)
    invariant every i in 0..done { scores.row((id, finished[i].block)) is not none }
    invariant only_adds(old scores, scores, id, last_space, finished)

    scores.insert((id, pattern.block), Score { pattern, last_space })
  }
}

// Whether every row is either as it was, or new and for one of these patterns.
spec fn only_adds(
  before: Scores,
  after: Scores,
  id: Str,
  last_space: Space,
  finished: [Pattern],
) -> Bool {
  every place: (Text, Block) {
    identical(after.row(place), before.row(place))
      or (before.row(place) is none and any pattern in finished {
        place == (id, pattern.block)
          and identical(after.row(place), some(Score { pattern, last_space }))
      })
  }
}

fn end_sketches(edit sketches: Sketches, id: Str, grid: Grid, space: Space) {
  claim sketches.has_same_origin(old sketches)
  claim every place: (Text, Text) {
    was = (old sketches).row(place)
    identical(sketches.row(place), if place.0 == id { after_patch(was, grid, space) } else { was })
  }

  open = sketches.all_with_key(it => it.open, id).keys()
  for done, place in open {
    invariant sketches.has_same_origin(old sketches)
    invariant every other: (Text, Text) {
      was = (old sketches).row(other)
      identical(
        sketches.row(other),
        if open[..done].has(other) { after_patch(was, grid, space) } else { was },
      )
    }

    sketch = sketches.get(place) else never
    outcome = sketch.drawing.outcome(grid, space) else continue
    sketches.put(place, Sketch { ..sketch, ending: Ending { outcome, space } })
  }
}

spec fn after_patch(row: Sketch?, grid: Grid, space: Space) -> Sketch? {
  sketch = try row
  outcome = sketch.drawing.outcome(grid, space) else return sketch
  if sketch.ending is none {
    Sketch { ..sketch, ending: Ending { outcome, space } }
  } else {
    sketch
  }
}

fn check_patch(db: State, tx: Tx, id: Str, quilt: Quilt, space: Space, design: Design) {
  claim succeeds
    == (space.row < quilt.plan.rows
      and space.column < quilt.plan.columns
      and design.is_made_of(quilt.plan.palette)
      and not db.patches.has((id, space))
      and db.sewn_on(id, tx.user_id, days.day_at(quilt.plan, tx.now)) < quilt.plan.allowance)

  if not space.is_inside(quilt.plan) { fail calls.invalid("That space isn't in this quilt.") }
  if not design.is_made_of(quilt.plan.palette) {
    fail calls.invalid("Use only this quilt's colors.")
  }

  if db.patches.get((id, space)) is some(first) {
    who = if first.quilter_id == tx.user_id { "You" } else { account.name_of(db, first.quilter_id) }

    fail calls.invalid("{who} already sewed into that space. You keep your patch, so pick another.")
  }

  _ = check_allowance(db, tx, id, quilt)
}

// Returns how many patches are left today, and fails if there are none.
fn check_allowance(db: State, tx: Tx, id: Str, quilt: Quilt) -> Int {
  left = quilt.plan.allowance - db.sewn_on(id, tx.user_id, days.day_at(quilt.plan, tx.now))
  if left <= 0 {
    fail calls.invalid("You've sewn all of today's patches into this quilt. Come back tomorrow.")
  }

  left
}

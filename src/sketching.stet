// Sketches, with which members show what they're aiming at.
import calls
import server/backend { Tx, User }
import ../share/drawings { Drawing }
import ../share/grids { Space }
import ../share/plans { Plan }
import ./access
import ./account
import ./state { Sketch, Sketches, State }

// Returns the sketch's id. Changes are made one at a time, so of two sketches that differ, the
// second finds the first.
// allow(mass-assignment): The author chooses all of the drawing.
export mutation pin(user: User, edit db: State, edit tx: Tx, id: Text, drawing: Drawing) -> Text {
  quilt = access.quilt_to_sew(db, user, id)
  check_drawing(quilt.plan, drawing)
  check_against_patches(db, id, drawing)
  check_against_sketches(db, id, drawing)
  if db.open_by(id, tx.user_id) >= 2 {
    fail calls.invalid("You already have two sketches open in this quilt. Take one down first.")
  }

  sketch_id = tx.new_id()
  db.sketches.insert((id, sketch_id), Sketch { author_id: tx.user_id, drawing })
  sketch_id
}

// A sketch never changes while it's open, so its id is enough to say what was seen.
export mutation take_down(edit db: State, edit tx: Tx, id: Text, sketch_id: Text) {
  if access.sketch_to_take_down(db, tx, id, sketch_id).ending is some(ending) {
    fail calls.invalid("That sketch has been {ending.outcome.name}, so it stays in the journal.")
  }

  db.sketches.remove((id, sketch_id))
}

// For when a quilt is bound or discarded.
pub fn drop_open(edit sketches: Sketches, id: Str) {
  for place in sketches.all_with_key(it => it.open, id).keys() { sketches.remove(place) }
}

fn check_drawing(plan: Plan, drawing: Drawing) {
  if not drawing.block.is_inside(plan) { fail calls.invalid("That block isn't inside this quilt.") }
  if not drawing.is_complete() {
    fail calls.invalid("Draw a patch in every space of the block.")
  }

  if not drawing.designs.all((_, design) => design.is_made_of(plan.palette)) {
    fail calls.invalid("Use only this quilt's colors.")
  }

  if drawing.symmetries().is_empty() {
    fail calls.invalid("It has no symmetry. A sketch has to look the same when mirrored or turned.")
  }
}

fn check_against_patches(db: State, id: Str, drawing: Drawing) {
  grid = db.grid(id)
  if drawing.clash_with_patches(grid) is some(space) {
    fail calls.invalid("It differs from the patch that's sewn at {place(space)}.")
  }

  if drawing.block.is_finished(grid) {
    fail calls.invalid("That block has no empty space, so there's nothing left to sew.")
  }
}

fn check_against_sketches(db: State, id: Str, drawing: Drawing) {
  for (_, other) in db.open_sketches(id) {
    if drawing.clash_with(other.drawing) is some(space) {
      author = account.name_of(db, other.author_id)
      fail calls.invalid("It differs from {author}'s sketch at {place(space)}.")
    }

    if other.drawing.block == drawing.block {
      fail calls.invalid("{account.name_of(db, other.author_id)} has already sketched that block.")
    }
  }
}

fn place(space: Space) -> Text { "row {space.row + 1}, column {space.column + 1}" }

// Sketches, with which members show what they're aiming at.
import calls
import server/backend { Tx, User }
import ../share/drawings { Drawing }
import ../share/grids { Grid, Space }
import ../share/plans { Plan }
import ../share/symmetry { is_symmetric, Symmetry }
import ./access
import ./account
import ./state { can_share_a_quilt, Ending, Quilt, Sketch, Sketches, State }

// ## Pinning

// Returns the sketch's id. Changes are made one at a time, so of two sketches that differ, the
// second finds the first.
// allow(mass-assignment): The author chooses all of the drawing.
export mutation pin(user: User, edit db: State, edit tx: Tx, id: Text, drawing: Drawing) -> Text {
  // Neither a patch nor an allowance comes into it, and nothing changes but the one new sketch.
  claim succeeds == may_pin(old db, id, drawing, tx.user_id)
  claim if succeeds {
    identical(db.sketches.row((id, result)), some(Sketch { author_id: tx.user_id, drawing }))
      and db.sketches.differs_only_at(old db.sketches, (id, result))
  }

  claim identical(db, State { ..old db, sketches: db.sketches })
  claim if fails { identical(db, old db) }

  quilt = access.quilt_to_sew(db, user, id)
  check_drawing(quilt.plan, drawing)
  check_against_patches(db, id, drawing)
  check_against_sketches(db, id, drawing)
  if db.open_by(id, tx.user_id) >= 2 {
    fail calls.invalid("You already have two sketches open in this quilt. Take one down first.")
  }

  sketch_id = tx.new_id()
  db.sketches.insert((id, sketch_id), Sketch { author_id: tx.user_id, drawing })
  sketch_id
}

spec fn may_pin(db: State, id: Str, drawing: Drawing, author_id: Str) -> Bool {
  Quilt { plan, binding, .. } = db.quilts.row(id) else return false
  binding is none
    and is_a_sketch(plan, drawing)
    and db.fits_patches(id, drawing)
    and fits_sketches(db, id, drawing)
    and db.open_by(id, author_id) < 2
}

pub spec fn is_a_sketch(plan: Plan, drawing: Drawing) -> Bool {
  is_whole = every space: Space { drawing.designs.has(space) == drawing.block.covers(space) }
  fits = every space, design in drawing.designs {
    space.is_inside(plan) and design.is_made_of(plan.palette)
  }

  is_whole
    and fits
    and any symmetry: Symmetry { is_symmetric(drawing.as_sewn(), drawing.block, symmetry) }
}

spec fn fits_sketches(db: State, id: Str, drawing: Drawing) -> Bool {
  every place: (Text, Text) {
    if place.0 == id and db.open_sketch(place) is some(other) {
      can_share_a_quilt(drawing, other.drawing)
    }
  }
}

fn check_drawing(plan: Plan, drawing: Drawing) {
  claim succeeds == is_a_sketch(plan, drawing)

  if not drawing.block.is_inside(plan) { fail calls.invalid("That block isn't inside this quilt.") }
  if not drawing.is_complete() {
    fail calls.invalid("Draw a patch in every space of the block.")
  }

  if not drawing.designs.all((_, design) => design.is_made_of(plan.palette)) {
    fail calls.invalid("Use only this quilt's colors.")
  }

  if drawing.symmetries().is_empty() {
    fail calls.invalid("It has no symmetry. A sketch has to look the same when mirrored or turned.")
  }
}

fn check_against_patches(db: State, id: Str, drawing: Drawing) {
  proved require drawing.is_complete()
  claim succeeds == db.fits_patches(id, drawing)

  grid = db.grid(id)
  if drawing.clash_with_patches(grid) is some(space) {
    fail calls.invalid("It differs from the patch that's sewn at {place(space)}.")
  }

  if drawing.block.is_finished(grid) {
    fail calls.invalid("That block has no empty space, so there's nothing left to sew.")
  }
}

fn check_against_sketches(db: State, id: Str, drawing: Drawing) {
  claim succeeds == fits_sketches(db, id, drawing)

  for (_, other) in db.open_sketches(id) {
    if drawing.clash_with(other.drawing) is some(space) {
      author = account.name_of(db, other.author_id)
      fail calls.invalid("It differs from {author}'s sketch at {place(space)}.")
    }

    if other.drawing.block == drawing.block {
      fail calls.invalid("{account.name_of(db, other.author_id)} has already sketched that block.")
    }
  }
}

fn place(space: Space) -> Text { "row {space.row + 1}, column {space.column + 1}" }

// ## Ending and removing

// Ends the open sketches that the new patch in this space has finished or spoiled.
pub fn end_at(edit sketches: Sketches, id: Str, grid: Grid, space: Space) {
  claim sketches.has_same_origin(old sketches)
  claim every place: (Text, Text) {
    was = (old sketches).row(place)
    identical(sketches.row(place), if place.0 == id { after_patch(was, grid, space) } else { was })
  }

  open = sketches.all_with_key(it => it.open, id).keys()
  for done, place in open {
    invariant sketches.has_same_origin(old sketches)
    invariant every other: (Text, Text) {
      was = (old sketches).row(other)
      identical(
        sketches.row(other),
        if open[..done].has(other) { after_patch(was, grid, space) } else { was },
      )
    }

    sketch = sketches.get(place) else never
    outcome = sketch.drawing.outcome(grid, space) else continue
    sketches.put(place, Sketch { ..sketch, ending: Ending { outcome, space } })
  }
}

pub spec fn after_patch(row: Sketch?, grid: Grid, space: Space) -> Sketch? {
  sketch = try row
  outcome = sketch.drawing.outcome(grid, space) else return sketch
  if sketch.ending is none {
    Sketch { ..sketch, ending: Ending { outcome, space } }
  } else {
    sketch
  }
}

// A sketch never changes while it's open, so its id is enough to say what was seen.
export mutation take_down(edit db: State, edit tx: Tx, id: Text, sketch_id: Text) {
  // Nobody who may is refused. The saved ranks are 1 for a curator and 5 for an admin.
  claim succeeds
    == ((old db).quilts.row(id) is some(quilt)
      and quilt.binding is none
      and (old db).open_sketch((id, sketch_id)) is some(sketch)
      and (sketch.author_id == tx.user_id
        or tx.role >= if quilt.curator_id == tx.user_id { 1 } else { 5 }))

  // The rules would let a curator take down every sketch in the quilt.
  claim if succeeds { db.sketches.row((id, sketch_id)) is none }
  claim db.sketches.differs_only_at(old db.sketches, (id, sketch_id))
  claim identical(db, State { ..old db, sketches: db.sketches })

  if access.sketch_to_take_down(db, tx, id, sketch_id).ending is some(ending) {
    fail calls.invalid("That sketch has been {ending.outcome.name}, so it stays in the journal.")
  }

  db.sketches.remove((id, sketch_id))
}

// For when a quilt is bound or discarded.
pub fn drop_open(edit sketches: Sketches, id: Str) {
  claim sketches.has_same_origin(old sketches)
  claim every place: (Text, Text) {
    was = (old sketches).row(place)
    identical(sketches.row(place), if place.0 == id and was?.ending is none { none } else { was })
  }

  open = sketches.all_with_key(it => it.open, id).keys()
  for done, place in open {
    invariant sketches.has_same_origin(old sketches)
    invariant every other: (Text, Text) {
      identical(
        sketches.row(other),
        if open[..done].has(other) { none } else { (old sketches).row(other) },
      )
    }

    sketches.remove(place)
  }
}

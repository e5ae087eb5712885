// Sewing the rest of a sketch.
part of sewing

// How many patches were sewn, and the patterns that they finished.
pub data Sewn { patches: Int, patterns: List<Pattern> }

// Sews a sketch's empty spaces as drawn, for as long as the allowance lasts. `at_most` is how many
// patches the quilter agreed to, since a new day may have brought them more.
//
// It's all one change, so nobody else's patch or sketch can come between two of these.
export mutation sew_the_rest(
  user: User,
  edit db: State,
  edit tx: Tx,
  id: Text,
  sketch_id: Text,
  at_most: Allowance,
) -> Sewn {
  spec chosen = (old db).open_sketch((id, sketch_id))
  claim if may_sew_the_rest(old db, id, sketch_id, tx.user_id, tx.now) { succeeds }
  claim if chosen is none { fails and identical(db, old db) }

  // It sews the first of the empty spaces, in their order, and as many of them as it may.
  claim if succeeds and (chosen, (old db).quilts.row(id)) is (some(sketch), some(open)) {
    rest = sketch.drawing.block.empty_spaces((old db).grid(id))
    used = (old db).sewn_on(id, tx.user_id, days.day_at(open.plan, tx.now))
    result.patches == min(rest.size, min(open.plan.allowance - used, at_most))
      and has_sewn((old db).patches, db.patches, id, sketch.drawing, rest[..result.patches])
  }

  // Nothing is sewn outside the sketch, no sketch is spoiled, and no note is left.
  claim if succeeds {
    every place: (Text, Space) {
      identical(db.patches.row(place), (old db).patches.row(place))
        or (place.0 == id and chosen is some(sketch) and sketch.drawing.block.covers(place.1))
    }
  }

  claim if succeeds and (old db).is_valid() { only_finishes(old db, db) }
  claim if succeeds { identical(db.notes, old db.notes) }

  sitting = sitting_at(db, user, tx, id)
  Sketch { drawing, ending, .. } = access.sketch_to_follow(db, user, id, sketch_id)
  if ending is some(ended) {
    fail calls.invalid("That sketch has been {ended.outcome.name}.")
  }

  left = check_allowance(db, sitting)
  sewn = fill(edit db, sitting, drawing, min(left, at_most))
  proof run_keeps_the_rules(old db, db, db.grid(id), sitting)
  proof run_keeps_sketches_sound(old db, db, sitting)
  proof spoils_nothing(old db, db, id, sketch_id)
  sewn
}

// Sews up to `limit` of a drawing's empty spaces.
fn fill(edit db: State, sitting: Sitting, drawing: Drawing, limit: Int) -> Sewn {
  proved require 0 <= limit <= sitting.plan.allowance - used_in(db.patches, sitting)
  claim if sketching.is_a_sketch(sitting.plan, drawing) { succeeds }
  claim if succeeds {
    rest = drawing.block.empty_spaces((old db).grid(sitting.id))
    result.patches == min(rest.size, limit)
      and has_sewn((old db).patches, db.patches, sitting.id, drawing, rest[..result.patches])
  }

  claim if succeeds {
    is_run(old db, db, sitting) and keeps_to(old db, db, sitting.id, drawing)
  }

  claim if succeeds { used_in(db.patches, sitting) <= sitting.plan.allowance }

  empty = drawing.block.empty_spaces(db.grid(sitting.id))
  spaces = empty[..min(empty.size, limit)]
  var finished = List<Pattern>()
  for done, space in spaces {
    invariant has_sewn((old db).patches, db.patches, sitting.id, drawing, spaces[..done])
    invariant is_run(old db, db, sitting) and keeps_to(old db, db, sitting.id, drawing)
    invariant used_in(db.patches, sitting) + limit - done <= sitting.plan.allowance

    spec before = db
    design = drawing.designs.get(space) else panic("a sketch has a patch for every space")
    prove drawing.block.covers(space) and (old db).patches.row((sitting.id, space)) is none
    prove not spaces[..done].has(space) and db.patches.row((sitting.id, space)) is none
    finished += add_patch(edit db, sitting, space, design)
    proof run_goes_on(old db, before, db, sitting, space, design)
  }

  Sewn { patches: spaces.size, patterns: finished }
}

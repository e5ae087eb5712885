// Why several patches in one change keep the rules. A *step* is what one patch does, and a *run* is
// what the rules ask of any number of them. A run and then a step is still a run.
//
// The spec functions here are only stepping stones to the promises in sewing_spec.stet and the
// rules, so a slip in one would just make a proof fail.
part of sewing

// `grid` is the quilt as it is after the step.
spec fn is_step(
  before: State,
  after: State,
  grid: Grid,
  sitting: Sitting,
  space: Space,
  design: Design,
) -> Bool {
  opaque

  only_sews(before, after)
    and is_grid_of(grid, after.patches, sitting.id)
    and step_adds_patch(before.patches, after.patches, sitting, space, design)
    and step_adds_scores(before.scores, after.scores, sitting.id, grid, space)
    and step_adds_endings(before.sketches, after.sketches, sitting.id, grid, space)
}

spec fn is_run(start: State, db: State, sitting: Sitting) -> Bool {
  only_sews(start, db)
    and run_adds_patches(start.patches, db.patches, sitting)
    and run_adds_scores(start, db, sitting.id)
    and run_adds_endings(start, db, sitting.id)
}

proof fn run_goes_on(
  start: State,
  before: State,
  after: State,
  sitting: Sitting,
  space: Space,
  design: Design,
) {
  require is_run(start, before, sitting)
  require any grid: Grid { is_step(before, after, grid, sitting, space, design) }
  claim is_run(start, after, sitting)

  prove every grid: Grid {
    if is_step(before, after, grid, sitting, space, design) { is_run(start, after, sitting) }
  } by {
    scores_go_on(start, before, after, grid, sitting.id, space)
    endings_go_on(start, before, after, grid, sitting.id, space)
  }
}

spec fn is_grid_of(grid: Grid, patches: Patches, id: Text) -> Bool {
  every space: Space { grid.get(space) == state.piece_at(patches, id, space) }
}

spec fn only_sews(before: State, after: State) -> Bool {
  State { patches, scores, sketches, .. } = after
  identical(after, State { ..before, patches, scores, sketches })
    and patches.has_same_origin(before.patches)
    and scores.has_same_origin(before.scores)
    and sketches.has_same_origin(before.sketches)
}

// ## Patches

// What's left of `may_sew` once a sitting has begun, and so the quilt is known to be open. It's
// written separately, so that one slip can't change both.
spec fn may_add_patch(db: State, sitting: Sitting, space: Space, design: Design) -> Bool {
  space.row < sitting.plan.rows
    and space.column < sitting.plan.columns
    and design.is_made_of(sitting.plan.palette)
    and db.patches.row((sitting.id, space)) is none
    and sitting.used(db) < sitting.plan.allowance
}

// This is `Sitting.used`, in a form that a proof knows can't panic.
spec fn used_in(patches: Patches, sitting: Sitting) -> Int {
  patches.rows_with(it => it.daily, (sitting.id, sitting.quilter_id, sitting.day)).size()
}

spec fn new_patch(start: Patches, patches: Patches, id: Text, space: Space) -> Patch? {
  if start.row((id, space)) is none { patches.row((id, space)) } else { none }
}

spec fn step_adds_patch(
  before: Patches,
  after: Patches,
  sitting: Sitting,
  space: Space,
  design: Design,
) -> Bool {
  patch = new_patch(before, after, sitting.id, space) else return false
  after.differs_only_at(before, (sitting.id, space))
    and patch.design == design
    and is_of_sitting(sitting, space, patch)
    and patch.number == before.count_in(:under(sitting.id)) + 1
    and patch.number == after.count_in(:under(sitting.id))
}

// Whether a saved patch has the sitting's quilter and time, and suits its quilt.
spec fn is_of_sitting(sitting: Sitting, space: Space, patch: Patch) -> Bool {
  (patch.quilter_id, patch.sewn_at, patch.day) == (sitting.quilter_id, sitting.now, sitting.day)
    and space.is_inside(sitting.plan)
    and patch.design.is_made_of(sitting.plan.palette)
}

// Whether no patch has changed, and the new ones belong to the sitting and take the next numbers.
spec fn run_adds_patches(start: Patches, patches: Patches, sitting: Sitting) -> Bool {
  id = sitting.id
  only_grows = every place: (Text, Space) {
    identical(patches.row(place), start.row(place)) or (place.0 == id and start.row(place) is none)
  }

  only_grows and start.count_in(:under(id)) <= patches.count_in(:under(id)) and every space: Space {
    if new_patch(start, patches, id, space) is some(patch) {
      is_of_sitting(sitting, space, patch)
        and start.count_in(:under(id)) < patch.number <= patches.count_in(:under(id))
        and every other: Space {
          other == space or new_patch(start, patches, id, other)?.number != patch.number
        }
    }
  }
}

// Whether the step's patch is its only one, and comes after all those of the run.
spec fn is_latest(start: Patches, before: Patches, after: Patches, id: Text, space: Space) -> Bool {
  patch = new_patch(before, after, id, space) else return false
  start.row((id, space)) is none and every other: Space {
    other == space
      or (identical(after.row((id, other)), before.row((id, other)))
        and if new_patch(start, before, id, other) is some(earlier) {
          earlier.number < patch.number
        })
  }
}

// ## Scores

// Whether every row is either as it was, or new and for one of these patterns.
spec fn only_adds(
  before: Scores,
  after: Scores,
  id: Str,
  last_space: Space,
  finished: [Pattern],
) -> Bool {
  every place: (Text, Block) {
    identical(after.row(place), before.row(place))
      or (before.row(place) is none and any pattern in finished {
        place == (id, pattern.block)
          and identical(after.row(place), some(Score { pattern, last_space }))
      })
  }
}

spec fn step_adds_scores(
  before: Scores,
  after: Scores,
  id: Text,
  grid: Grid,
  space: Space,
) -> Bool {
  none_is_missed = every block: Block {
    if block.covers(space) and deserves_to_score(grid, block) { after.row((id, block)) is not none }
  }

  none_is_missed and every place: (Text, Block) {
    identical(after.row(place), before.row(place))
      or (place.0 == id
        and before.row(place) is none
        and after.row(place) is some(score)
        and score.last_space == space
        and place.1.covers(space)
        and is_pattern_in(grid, place.1, score.pattern))
  }
}

// These speak of any picture of a block, so later patches outside it can't make them false.
spec fn run_adds_scores(start: State, db: State, id: Text) -> Bool {
  every place: (Text, Block) {
    if db.scores.row(place) is some(score) and start.scores.row(place) is none {
      place.0 == id
        and is_last_in(start.patches, db.patches, id, place.1, score.last_space)
        and is_earned(db.patches, id, place.1, score.pattern)
    } else {
      identical(db.scores.row(place), start.scores.row(place))
    }
  }
    and every block: Block {
      every space: Space {
        if block.covers(space) and new_patch(start.patches, db.patches, id, space) is not none {
          db.scores.row((id, block)) is not none or earns_nothing(db.patches, id, block)
        }
      }
    }
}

spec fn is_earned(patches: Patches, id: Text, block: Block, pattern: Pattern) -> Bool {
  every picture: Grid {
    if shows(picture, patches, id, block) { is_pattern_in(picture, block, pattern) }
  }
}

spec fn earns_nothing(patches: Patches, id: Text, block: Block) -> Bool {
  every picture: Grid {
    if shows(picture, patches, id, block) { not deserves_to_score(picture, block) }
  }
}

spec fn shows(picture: Grid, patches: Patches, id: Text, block: Block) -> Bool {
  every space: Space {
    if block.covers(space) { picture.get(space) == state.piece_at(patches, id, space) }
  }
}

proof fn any_picture_will_do(grid: Grid, patches: Patches, id: Text, block: Block) {
  require is_grid_of(grid, patches, id)
  claim deserves_to_score(grid, block) or earns_nothing(patches, id, block)
  claim every pattern: Pattern {
    if is_pattern_in(grid, block, pattern) { is_earned(patches, id, block, pattern) }
  }

  prove every picture: Grid {
    if shows(picture, patches, id, block) { score_alike(grid, picture, block) }
  } by {
    patterns_are_local(grid, picture, block)
  }
}

// Whether the block is full, and the run's last patch in it is in this space.
spec fn is_last_in(start: Patches, patches: Patches, id: Text, block: Block, space: Space) -> Bool {
  last = new_patch(start, patches, id, space) else return false
  block.covers(space) and every other: Space {
    if block.covers(other) and other != space {
      patches.row((id, other)) is some(patch)
        and (start.row((id, other)) is not none or patch.number < last.number)
    }
  }
}

proof fn scores_go_on(
  start: State,
  before: State,
  after: State,
  grid: Grid,
  id: Text,
  space: Space,
) {
  require run_adds_scores(start, before, id), is_grid_of(grid, after.patches, id)
  require is_latest(start.patches, before.patches, after.patches, id, space)
  require step_adds_scores(before.scores, after.scores, id, grid, space)
  claim run_adds_scores(start, after, id)

  prove every block: Block {
    (deserves_to_score(grid, block) or earns_nothing(after.patches, id, block))
      and every pattern: Pattern {
        if is_pattern_in(grid, block, pattern) { is_earned(after.patches, id, block, pattern) }
      }
  } by {
    any_picture_will_do(grid, after.patches, id, block)
  }

  prove every block: Block {
    every picture: Grid {
      block.covers(space)
        or shows(picture, before.patches, id, block) == shows(picture, after.patches, id, block)
    }
  }
}

// ## Sketches

spec fn step_adds_endings(
  before: Sketches,
  after: Sketches,
  id: Text,
  grid: Grid,
  space: Space,
) -> Bool {
  every place: (Text, Text) {
    was = before.row(place)
    identical(
      after.row(place),
      if place.0 == id { sketching.after_patch(was, grid, space) } else { was },
    )
  }
}

spec fn run_adds_endings(start: State, db: State, id: Text) -> Bool {
  every place: (Text, Text) {
    if place.0 == id and start.open_sketch(place) is some(was) {
      db.sketches.row(place) is some(sketch)
        and identical(sketch, Sketch { ..was, ending: sketch.ending })
        and is_true_ending(start.patches, db.patches, id, was.drawing, sketch.ending)
    } else {
      identical(db.sketches.row(place), start.sketches.row(place))
    }
  }
}

spec fn has_room(patches: Patches, id: Text, drawing: Drawing) -> Bool {
  any space: Space {
    drawing.designs.has(space) and patches.row((id, space)) is none
  }
}

spec fn is_true_ending(
  start: Patches,
  patches: Patches,
  id: Text,
  drawing: Drawing,
  ending: Ending?,
) -> Bool {
  Ending { outcome, space } = ending else return every space: Space {
    if (new_patch(start, patches, id, space), drawing.designs.get(space))
        is (some(patch), some(drawn)) {
      patch.design == drawn and has_room(patches, id, drawing)
    }
  }

  (some(patch), some(drawn)) =
    (new_patch(start, patches, id, space), drawing.designs.get(space)) else return false
  is_in_order = every other: Space {
    if other != space
        and (new_patch(start, patches, id, other), drawing.designs.get(other))
          is (some(sewn), some(wanted)) {
      if sewn.number < patch.number { sewn.design == wanted } else { outcome is :spoiled }
    }
  }

  is_in_order and match outcome {
    :finished => patch.design == drawn and not has_room(patches, id, drawing)
    :spoiled => patch.design != drawn
  }
}

proof fn endings_go_on(
  start: State,
  before: State,
  after: State,
  grid: Grid,
  id: Text,
  space: Space,
) {
  require run_adds_endings(start, before, id), is_grid_of(grid, after.patches, id)
  require is_latest(start.patches, before.patches, after.patches, id, space)
  require step_adds_endings(before.sketches, after.sketches, id, grid, space)
  claim run_adds_endings(start, after, id)
}

// ## From a run to the rules

proof fn run_keeps_the_rules(start: State, db: State, grid: Grid, sitting: Sitting) {
  require is_run(start, db, sitting), is_grid_of(grid, db.patches, sitting.id)
  claim every place: (Text, Block) {
    if db.scores.row(place) is some(score) and start.scores.row(place) is none {
      is_pattern_in(grid, place.1, score.pattern)
    }
  }

  claim every block: Block {
    every space: Space {
      is_new = new_patch(start.patches, db.patches, sitting.id, space) is not none
      if is_new and block.covers(space) and deserves_to_score(grid, block) {
        db.scores.row((sitting.id, block)) is not none
      }
    }
  }
}

proof fn run_keeps_sketches_sound(start: State, db: State, sitting: Sitting) {
  require is_run(start, db, sitting)
  claim if start.is_valid() { db.is_valid() }
}

// ## Following a sketch

// Whether every new patch is in the drawing's block, and as it's drawn there.
spec fn keeps_to(start: State, db: State, id: Text, drawing: Drawing) -> Bool {
  every space: Space {
    if new_patch(start.patches, db.patches, id, space) is some(patch) {
      drawing.block.covers(space) and patch.design == drawing.designs.get(space)
    }
  }
}

// Open sketches agree, so a patch that follows one follows every other that's drawn in its space.
proof fn spoils_nothing(start: State, db: State, id: Text, sketch_id: Text) {
  require start.open_sketch((id, sketch_id)) is some(chosen)
    and keeps_to(start, db, id, chosen.drawing)
  require run_adds_endings(start, db, id)
  claim if start.is_valid() { only_finishes(start, db) }
}

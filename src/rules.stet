// The rules of the game, which `State.rules` applies to every change. Each compares the saved rows
// as they were before the change with how they are after it. They're in the order of the list in
// state_rules.stet, which has each one's sentence.
import tzdata
import server/saved_state { Tx }
import ../share/grids { Space }
import ../share/patterns { pattern_in, patterns_around }
import ./days
import ./names { UserName }
import ./roles { Role }
import ./state { Ending, Patch, Quilt, Sketch, State }

// ## Names

pub fn credited_names_stay(before: State, after: State, tx: Tx) -> Bool {
  after.names.all_changes(before.names, (id, old_name, new_name) => {
    old_name is none
      or not after.is_credited(id)
      or (id == tx.user_id and new_name is not none)
      or is_clearing(tx, id, new_name)
  })
}

pub fn curators_name_others(before: State, after: State, tx: Tx) -> Bool {
  after.names.all_changes(before.names, (id, _, _) => {
    id == tx.user_id or tx.role >= Role.curator.rank()
  })
}

pub fn names_have_no_direction_controls(before: State, after: State) -> Bool {
  after.names.all_changes(before.names, (_, _, new_name) => {
    name = new_name else return true
    not names.has_direction_control(name)
  })
}

pub fn names_are_readable(before: State, after: State) -> Bool {
  after.names.all_changes(before.names, (_, _, new_name) => {
    name = new_name else return true
    names.is_readable(name)
  })
}

pub fn names_are_not_taken(before: State, after: State, tx: Tx) -> Bool {
  after.names.all_changes(before.names, (id, old_name, new_name) => {
    name = new_name else return true
    is_new_admin(tx, id, old_name, name)
      or is_clearing(tx, id, new_name)
      or not after.is_anothers_name(id, name)
  })
}

pub fn cleared_name_is_reserved(before: State, after: State, tx: Tx) -> Bool {
  after.names.all_changes(before.names, (id, old_name, new_name) => {
    name = new_name else return true
    is_new_admin(tx, id, old_name, name)
      or is_clearing(tx, id, new_name)
      or names.key(name) != names.key(names.cleared)
  })
}

// An account gets its first name as it's made. An admin who is added at the start passes too, since
// that change counts as their own.
pub fn curators_add_people(before: State, after: State, tx: Tx) -> Bool {
  after.names.all_changes(before.names, (_, old_name, _) => {
    old_name is not none or tx.role >= Role.curator.rank()
  })
}

// Apart from clearing a name, others can set one only until its owner accepts their invitation. A
// name is only removed along with its account.
pub fn names_follow_accounts(before: State, after: State, tx: Tx) -> Bool {
  after.names.all_changes(before.names, (id, _, new_name) => {
    account = tx.members.get(id)
    if new_name is none { return account is none }
    id == tx.user_id or account?.invited == true or is_clearing(tx, id, new_name)
  })
}

// An admin who is added as the server starts doesn't choose their name.
fn is_new_admin(tx: Tx, id: Str, old_name: UserName?, name: Str) -> Bool {
  old_name is none
    and id == tx.user_id
    and tx.role >= Role.admin.rank()
    and name == names.for_new_admin
}

fn is_clearing(tx: Tx, id: Str, new_name: UserName?) -> Bool {
  new_name == names.cleared
    and tx.role >= Role.admin.rank()
    and tx.members.get(id)?.disabled == true
}

// ## Quilts

pub fn curators_start(before: State, after: State, tx: Tx) -> Bool {
  after.quilts.all_new_values(
    before.quilts,
    quilt => quilt.curator_id,
    id => id == tx.user_id and tx.role >= Role.curator.rank(),
  )
}

// Without its time zone a quilt has no days, so its screen couldn't be opened.
pub fn starts_are_real(before: State, after: State, tx: Tx) -> Bool {
  after.quilts.all_changes(before.quilts, (_, old_quilt, new_quilt) => {
    (none, some(quilt)) = (old_quilt, new_quilt) else return true
    quilt.started_at == tx.now and tzdata.load(quilt.plan.time_zone) is not none
  })
}

pub fn terms_stay(before: State, after: State) -> Bool {
  after.quilts.all_changes(before.quilts, (_, old_quilt, new_quilt) => {
    (some(was), some(now)) = (old_quilt, new_quilt) else return true
    was.plan == now.plan and was.curator_id == now.curator_id and was.started_at == now.started_at
  })
}

pub fn curators_manage(before: State, after: State, tx: Tx) -> Bool {
  after.quilts.all_old_rows(before.quilts, quilt => is_in_charge(tx, quilt))
}

// access.stet decides this too. They're written separately, so that one slip can't change both.
fn is_in_charge(tx: Tx, quilt: Quilt) -> Bool {
  tx.role >= if quilt.curator_id == tx.user_id { Role.curator.rank() } else { Role.admin.rank() }
}

pub fn bound_quilts_stay(before: State, after: State) -> Bool {
  after.quilts.all_old_rows(before.quilts, quilt => quilt.binding is none)
    and after.patches.all_changes(before.patches, ((id, _), _, _) => not is_bound(before, id))
    and after.scores.all_changes(before.scores, ((id, _), _, _) => not is_bound(before, id))
    and after.sketches.all_changes(before.sketches, ((id, _), _, _) => not is_bound(before, id))
}

fn is_bound(db: State, id: Str) -> Bool {
  db.quilts.get(id) is some(quilt) and quilt.binding is not none
}

pub fn bindings_are_signed(before: State, after: State, tx: Tx) -> Bool {
  after.quilts.all_new_values(
    before.quilts,
    quilt => quilt.binding,
    new_binding => {
      binding = new_binding else return true
      binding.binder_id == tx.user_id and binding.bound_at == tx.now
    },
  )
}

pub fn sewn_quilts_stay(before: State, after: State) -> Bool {
  after.quilts.all_changes(before.quilts, (id, _, new_quilt) => {
    new_quilt is not none or after.patches.count_under(id) == 0
  })
}

// ## Patches

pub fn patches_stay(before: State, after: State) -> Bool {
  after.patches.all_old_rows(before.patches, _ => false)
}

pub fn patches_are_signed(before: State, after: State, tx: Tx) -> Bool {
  all_new_patches(before, after, (_, quilt, _, patch) => {
    patch.quilter_id == tx.user_id
      and patch.sewn_at == tx.now
      and patch.day == days.day_at(quilt.plan, tx.now)
  })
}

// In a job, or a mutation that's open to visitors, the user's id is "".
pub fn quilters_are_signed_in(before: State, after: State) -> Bool {
  all_new_patches(before, after, (_, _, _, patch) => patch.quilter_id != "")
}

pub fn patches_fit(before: State, after: State) -> Bool {
  all_new_patches(before, after, (_, quilt, space, patch) => {
    space.is_inside(quilt.plan) and patch.design.is_made_of(quilt.plan.palette)
  })
}

pub fn within_allowance(before: State, after: State) -> Bool {
  all_new_patches(before, after, (id, quilt, _, patch) => {
    after.sewn_on(id, patch.quilter_id, patch.day) <= quilt.plan.allowance
  })
}

// Patches that come in one change take the next numbers, one each, which gives them their order.
pub fn patches_are_numbered(before: State, after: State) -> Bool {
  all_new_patches(before, after, (id, _, space, patch) => {
    before.patches.count_under(id) < patch.number <= after.patches.count_under(id)
      and all_sewn_with(before, after, id, space, (_, other) => other.number != patch.number)
  })
}

// `is_allowed` is given the quilt's id first. A patch that has no quilt is never allowed.
fn all_new_patches(
  before: State,
  after: State,
  is_allowed: fn(Text, Quilt, Space, Patch) -> Bool,
) -> Bool {
  after.patches.all_changes(before.patches, ((id, space), _, new_patch) => {
    patch = new_patch else return true
    after.quilts.get(id) is some(quilt) and is_allowed(id, quilt, space, patch)
  })
}

// Tests the other patches that this change sews into the same quilt.
fn all_sewn_with(
  before: State,
  after: State,
  id: Str,
  space: Space,
  is_allowed: fn(Space, Patch) -> Bool,
) -> Bool {
  after.patches.all_changes(before.patches, ((other_id, other_space), _, new_patch) => {
    other = new_patch else return true
    other_id != id or other_space == space or is_allowed(other_space, other)
  })
}

// ## Notes

// A note comes with its writer's patch. Only they, the quilt's curator or an admin can remove it.
pub fn notes_are_genuine(before: State, after: State, tx: Tx) -> Bool {
  after.notes.all_changes(before.notes, (place, _, new_note) => {
    is_writer = after.patches.get(place)?.quilter_id == tx.user_id
    if new_note is not none { return is_writer and not before.patches.has(place) }
    is_writer or (before.quilts.get(place.0) is some(quilt) and is_in_charge(tx, quilt))
  })
}

// ## Scores

pub fn scores_stay(before: State, after: State) -> Bool {
  after.scores.all_old_rows(before.scores, _ => false)
}

pub fn scores_are_earned(before: State, after: State) -> Bool {
  after.scores.all_changes(before.scores, ((id, block), _, new_score) => {
    score = new_score else return true
    is_new = block.covers(score.last_space) and not before.patches.has((id, score.last_space))
    last = after.patches.get((id, score.last_space)) else return false
    is_last = all_sewn_with(before, after, id, score.last_space, (space, other) => {
      not block.covers(space) or other.number < last.number
    })

    is_new and is_last and pattern_in(after.grid(id), block) == score.pattern
  })
}

pub fn no_pattern_is_missed(before: State, after: State) -> Bool {
  all_new_patches(before, after, (id, _, space, _) => {
    patterns_around(after.grid(id), space).all(pattern => after.scores.has((id, pattern.block)))
  })
}

// ## Sketches

pub fn sketches_are_signed(before: State, after: State, tx: Tx) -> Bool {
  all_new_sketches(before, after, (_, sketch) => sketch.author_id == tx.user_id)
}

pub fn authors_are_signed_in(before: State, after: State) -> Bool {
  all_new_sketches(before, after, (_, sketch) => sketch.author_id != "")
}

pub fn sketches_fit(before: State, after: State) -> Bool {
  all_new_sketches(before, after, (id, sketch) => {
    (plan, drawing) = (after.quilts.get(id)?.plan else return false, sketch.drawing)
    drawing.is_complete()
      and drawing.designs.all((space, it) => space.is_inside(plan) and it.is_made_of(plan.palette))
      and not drawing.symmetries().is_empty()
  })
}

pub fn two_sketches_each(before: State, after: State) -> Bool {
  all_new_sketches(before, after, (id, sketch) => after.open_by(id, sketch.author_id) <= 2)
}

pub fn sketches_stay(before: State, after: State) -> Bool {
  after.sketches.all_changes(before.sketches, (_, old_sketch, new_sketch) => {
    was = old_sketch else return true
    now = new_sketch else return was.ending is none
    was.ending is none and was.author_id == now.author_id and was.drawing == now.drawing
  })
}

pub fn endings_are_true(before: State, after: State) -> Bool {
  after.sketches.all_changes(before.sketches, ((id, _), old_sketch, new_sketch) => {
    sketch = new_sketch else return true
    Ending { outcome, space } = sketch.ending else return true
    drawn = sketch.drawing.designs.get(space) else return false
    patch = after.patches.get((id, space)) else return false

    // It wasn't spoiled by an earlier patch, and if it's finished, it has no later one.
    is_in_order = all_sewn_with(before, after, id, space, (other_space, other) => {
      wanted = sketch.drawing.designs.get(other_space) else return true
      if other.number < patch.number { other.design == wanted } else { outcome is :spoiled }
    })

    is_new = not before.patches.has((id, space))
    old_sketch is not none and is_new and is_in_order and match outcome {
      :finished => patch.design == drawn and not has_room(after, id, sketch)
      :spoiled => patch.design != drawn
    }
  })
}

// This covers binding and discarding too, which only the same curator or an admin can do.
pub fn authors_take_down(before: State, after: State, tx: Tx) -> Bool {
  after.sketches.all_changes(before.sketches, ((id, _), old_sketch, new_sketch) => {
    (some(sketch), none) = (old_sketch, new_sketch) else return true
    sketch.author_id == tx.user_id
      or (before.quilts.get(id) is some(quilt) and is_in_charge(tx, quilt))
  })
}

// `is_allowed` is given the quilt's id first.
fn all_new_sketches(before: State, after: State, is_allowed: fn(Text, Sketch) -> Bool) -> Bool {
  after.sketches.all_changes(before.sketches, ((id, _), old_sketch, new_sketch) => {
    (none, some(sketch)) = (old_sketch, new_sketch) else return true
    is_allowed(id, sketch)
  })
}

fn has_room(db: State, id: Str, sketch: Sketch) -> Bool {
  claim result == any space: Space {
    sketch.drawing.designs.has(space) and db.patches.row((id, space)) is none
  }

  sketch.drawing.designs.any((space, _) => not db.patches.has((id, space)))
}

// ## Invariants

// `patches_stay` sees to it that the patch isn't removed later.
pub fn bound_quilts_have_patches(before: State, after: State) -> Bool {
  after.quilts.all_changes(before.quilts, (id, _, _) => {
    not is_bound(after, id) or after.patches.count_under(id) > 0
  })
}

pub fn new_sketches_can_be_finished(before: State, after: State) -> Bool {
  after.sketches.all_changes(before.sketches, (place, _, new_sketch) => {
    sketch = new_sketch else return true
    is_ended_or_sound(after, place, sketch)
  })
}

fn is_ended_or_sound(db: State, place: (Text, Text), sketch: Sketch) -> Bool {
  sketch.ending is not none
    or (suits_patches(db, place.0, sketch) and suits_other_sketches(db, place, sketch))
}

fn suits_patches(db: State, id: Str, sketch: Sketch) -> Bool {
  claim result == db.fits_patches(id, sketch.drawing)

  has_room(db, id, sketch) and sketch.drawing.clash_with_patches(db.grid(id)) is none
}

fn suits_other_sketches(db: State, place: (Text, Text), sketch: Sketch) -> Bool {
  claim result == db.fits_others(place, sketch.drawing)

  drawing = sketch.drawing
  db.open_sketches(place.0).all(((other_place, other)) => {
    other_place == place
      or (other.drawing.block != drawing.block and drawing.clash_with(other.drawing) is none)
  })
}

pub fn no_ending_is_missed(before: State, after: State) -> Bool {
  after.patches.all_changes(before.patches, ((id, space), _, new_patch) => {
    patch = new_patch else return true
    leaves_sketches_open(after, id, space, patch)
  })
}

fn leaves_sketches_open(db: State, id: Str, space: Space, patch: Patch) -> Bool {
  claim result == every place: (Text, Text) {
    if place.0 == id and db.open_sketch(place) is some(sketch) {
      db.can_go_on(id, sketch.drawing, space, patch.design)
    }
  }

  db.open_sketches(id).all(((_, sketch)) => goes_on(db, id, sketch, space, patch))
}

fn goes_on(db: State, id: Str, sketch: Sketch, space: Space, patch: Patch) -> Bool {
  claim result == db.can_go_on(id, sketch.drawing, space, patch.design)

  drawn = sketch.drawing.designs.get(space) else return true
  patch.design == drawn and has_room(db, id, sketch)
}

pub fn open_sketches_have_open_quilts(before: State, after: State) -> Bool {
  after.quilts.all_changes(before.quilts, (id, _, _) => has_no_stray_sketch(after, id))
    and after.sketches.all_changes(
      before.sketches,
      ((id, _), _, _) => has_no_stray_sketch(after, id),
    )
}

fn has_no_stray_sketch(db: State, id: Str) -> Bool {
  (db.quilts.has(id) and not is_bound(db, id)) or db.open_sketches(id).is_empty()
}

pub fn all_sketches_can_be_finished(db: State) -> Bool {
  claim if result { db.is_valid() }

  for row in db.sketches.all() {
    invariant every place: (Text, Text) {
      if not _rest.rows_left().has(place) and db.open_sketch(place) is some(sketch) {
        db.fits_patches(place.0, sketch.drawing) and db.fits_others(place, sketch.drawing)
      }
    }

    if not is_ended_or_sound(db, row.key(), row.value()) { return false }
  }

  true
}

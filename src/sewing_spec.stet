// What sewing promises. A spec function is here if a claim on `sew` or `sew_the_rest` names it, so
// a slip in one would weaken that promise. All of the others are in sewing_proof.stet.
part of sewing

// Whether a request for one patch is to be accepted.
spec fn may_sew(
  db: State,
  id: Str,
  space: Space,
  design: Design,
  quilter_id: Str,
  now: Moment,
) -> Bool {
  Quilt { plan, binding, .. } = db.quilts.row(id) else return false
  binding is none
    and space.row < plan.rows
    and space.column < plan.columns
    and design.is_made_of(plan.palette)
    and db.patches.row((id, space)) is none
    and db.sewn_on(id, quilter_id, days.day_at(plan, now)) < plan.allowance
}

// Whether a request to sew the rest has to be accepted. A sketch that was pinned has a patch for
// each space of its block, and those fit the quilt.
spec fn may_sew_the_rest(db: State, id: Str, sketch_id: Str, quilter_id: Str, now: Moment) -> Bool {
  Quilt { plan, binding, .. } = db.quilts.row(id) else return false
  Sketch { drawing, .. } = db.open_sketch((id, sketch_id)) else return false
  binding is none
    and sketching.is_a_sketch(plan, drawing)
    and db.sewn_on(id, quilter_id, days.day_at(plan, now)) < plan.allowance
}

// Whether the only new patches are in these spaces, as drawn, and numbered in this order.
spec fn has_sewn(
  before: Patches,
  after: Patches,
  id: Text,
  drawing: Drawing,
  spaces: [Space],
) -> Bool {
  count = before.count_in(:under(id))
  are_sewn = every i, space in spaces {
    after.row((id, space)) is some(patch)
      and patch.design == drawing.designs.get(space)
      and patch.number == count + i + 1
  }

  are_sewn and after.count_in(:under(id)) == count + spaces.size and every place: (Text, Space) {
    identical(after.row(place), before.row(place)) or (place.0 == id and spaces.has(place.1))
  }
}

spec fn only_finishes(before: State, after: State) -> Bool {
  every place: (Text, Text) {
    identical(after.sketches.row(place), before.sketches.row(place))
      or after.sketches.row(place)?.ending?.outcome == Outcome.finished
  }
}

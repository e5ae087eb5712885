// What's true of all the rows at once, which is that the open sketches are valid. These are only
// for claims. The code that checks it is at the end of rules.stet.
part of state

// Every open sketch can still be finished as drawn.
pub spec fn State.is_valid(self) -> Bool {
  every place: (Text, Text) {
    if @open_sketch(place) is some(sketch) {
      @fits_patches(place.0, sketch.drawing) and @fits_others(place, sketch.drawing)
    }
  }
}

pub spec fn State.fits_others(self, place: (Text, Text), drawing: Drawing) -> Bool {
  every other: (Text, Text) {
    if other.0 == place.0 and other != place and @open_sketch(other) is some(theirs) {
      can_share_a_quilt(drawing, theirs.drawing)
    }
  }
}

// Whether it has an empty space, and agrees with every patch that's sewn.
pub spec fn State.fits_patches(self, quilt_id: Str, drawing: Drawing) -> Bool {
  has_room = any space, _ in drawing.designs { @patches.row((quilt_id, space)) is none }
  has_room and every space, design in drawing.designs {
    if @patches.row((quilt_id, space)) is some(patch) { patch.design == design }
  }
}

// Whether the patch that's just been sewn in this space has neither spoiled nor finished it.
pub spec fn State.can_go_on(
  self,
  quilt_id: Str,
  drawing: Drawing,
  space: Space,
  design: Design,
) -> Bool {
  drawn = drawing.designs.get(space) else return true
  design == drawn and any other: Space {
    drawing.designs.has(other) and @patches.row((quilt_id, other)) is none
  }
}

pub spec fn can_share_a_quilt(one: Drawing, other: Drawing) -> Bool {
  one.block != other.block and every space: Space {
    if (one.designs.get(space), other.designs.get(space)) is (some(a), some(b)) { a == b }
  }
}

pub proof fn new_state_is_valid() { claim State {}.is_valid() }

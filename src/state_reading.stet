// Ways to read the saved rows. The rules and the mutations both read through these, so only their
// claims would notice a slip.
part of state

// Whether any account but this one has the name, however it's spelled.
pub fn State.is_anothers_name(self, user_id: Str, name: Str) -> Bool {
  claim result == any id: Text {
    id != user_id and @names.row(id) is some(theirs) and names.key(theirs) == names.key(name)
  }

  @names.all_with_key(it => it.by_key, names.key(name)).keys().any(id => id != user_id)
}

// Whether some quilt shows this person's name.
pub fn State.is_credited(self, user_id: Str) -> Bool {
  spec has_sewn = any place: (Text, Space) { @patches.row(place)?.quilter_id == user_id }
  spec has_curated = any id: Text {
    @quilts.row(id) is some(quilt)
      and (quilt.curator_id == user_id or quilt.binding?.binder_id == user_id)
  }

  spec has_sketched = any place: (Text, Text) { @sketches.row(place)?.author_id == user_id }
  claim result == (has_sewn or has_curated or has_sketched)

  @patches.count_by(it => it.quilter, user_id) > 0
    or @quilts.count_by(it => it.credited, user_id) > 0
    or @sketches.count_by(it => it.author, user_id) > 0
}

pub fn State.sewn_on(self, quilt_id: Str, quilter_id: Str, day: time.Date) -> Int {
  spec sewn = @patches.contents().filter((place, patch) => {
    place.0 == quilt_id and patch.quilter_id == quilter_id and patch.day == day
  })

  claim result == min(sewn.size(), 1 << 50)  // The store counts no higher.

  @patches.count_by(it => it.daily, (quilt_id, quilter_id, day))
}

pub spec fn State.open_sketch(self, place: (Text, Text)) -> Sketch? {
  sketch = try @sketches.row(place)
  if sketch.ending is none { sketch } else { none }
}

pub fn State.open_sketches(self, quilt_id: Str) -> List<((Text, Text), Sketch)> {
  claim every (place, sketch) in result {
    place.0 == quilt_id and identical(@open_sketch(place), some(sketch))
  }

  claim every place: (Text, Text) {
    if place.0 == quilt_id and @open_sketch(place) is not none { result.any(it => it.0 == place) }
  }

  @sketches.all_with_key(it => it.open, quilt_id).to_list()
}

pub fn State.open_by(self, quilt_id: Str, author_id: Str) -> Int {
  spec open = @sketches.contents().filter((place, sketch) => {
    place.0 == quilt_id and sketch.author_id == author_id and sketch.ending is none
  })

  claim result == min(open.size(), 1 << 50)

  @sketches.count_by(it => it.open_by, (quilt_id, author_id))
}

pub fn State.grid(self, quilt_id: Str) -> Grid { grid_in(@patches, quilt_id) }

// This is given just the patches, so a proof can tell that saving a score doesn't change the grid.
fn grid_in(patches: Patches, quilt_id: Str) -> Grid {
  claim every space: Space { result.get(space) == piece_at(patches, quilt_id, space) }

  var grid = Grid()
  for row in patches.all().under(quilt_id) {
    invariant every space: Space {
      is_to_come = _rest.rows_left().has((quilt_id, space))
      grid.get(space) == if is_to_come { none } else { piece_at(patches, quilt_id, space) }
    }

    Patch { design, quilter_id, .. } = row.value()
    grid[row.key().1] = Piece { design, quilter_id }
  }

  grid
}

pub spec fn piece_at(patches: Patches, quilt_id: Str, space: Space) -> Piece? {
  patch = try patches.row((quilt_id, space))
  Piece { design: patch.design, quilter_id: patch.quilter_id }
}

// Who may see and do what. Queries and mutations get their quilts from these functions, and don't
// test the user themselves.
import calls
import server/backend { Tx, User }
import server/store
import ../share/grids { Space }
import ./roles { Role }
import ./state { Quilt, Sketch, State }

// ## Seeing
// Every member may see every quilt, so having a `User` is enough.

pub fn quilt(db: State, _user: User, id: Str) -> Quilt { find(db, id) }

// The newest come first.
pub fn open_quilts(db: State, _user: User) -> List<(Text, Quilt)> {
  db.quilts.all_by(it => it.open_since).reversed().to_list()
}

// The last to be bound come first.
pub fn bound_quilts(db: State, _user: User, cursor: Str) -> store.Page<(Text, Quilt)> {
  db.quilts.all_by(it => it.bound_at).reversed().page(cursor, 12, (id, bound) => some((id, bound)))
}

// ## Changing

// Every member may sew into a quilt, or pin a sketch to it, until it's bound.
pub fn quilt_to_sew(db: State, _user: User, id: Str) -> Quilt { find_open(db, id) }

// Every member may follow any sketch, whoever pinned it.
pub fn sketch_to_follow(db: State, _user: User, id: Str, sketch_id: Str) -> Sketch {
  find_sketch(db, id, sketch_id)
}

pub fn quilt_to_manage(db: State, tx: Tx, id: Str) -> Quilt {
  // Nobody who should get it is refused. The saved ranks are 1 for a curator and 5 for an admin.
  claim succeeds
    == (db.quilts.row(id) is some(saved)
      and saved.binding is none
      and tx.role >= if saved.curator_id == tx.user_id { 1 } else { 5 })

  found = find_open(db, id)
  if not may_manage(tx.user_id, tx.role, found) {
    fail calls.forbidden("Only this quilt's own curator, or an admin, can do that.")
  }

  found
}

pub fn check_may_remove_note(db: State, tx: Tx, id: Str, space: Space) {
  is_writer = db.patches.get((id, space))?.quilter_id == tx.user_id
  if not is_writer and not may_manage(tx.user_id, tx.role, find(db, id)) {
    fail calls.forbidden("Only its writer or the quilt's curator can remove a note.")
  }
}

pub fn sketch_to_take_down(db: State, tx: Tx, id: Str, sketch_id: Str) -> Sketch {
  found = find_open(db, id)
  sketch = find_sketch(db, id, sketch_id)
  if not may_take_down(tx.user_id, tx.role, found, sketch) {
    fail calls.forbidden("Only its author, the quilt's curator or an admin can take down a sketch.")
  }

  sketch
}

pub fn may_take_down(user_id: Str, rank: Int, pinned_to: Quilt, sketch: Sketch) -> Bool {
  sketch.author_id == user_id or may_manage(user_id, rank, pinned_to)
}

// Managing a quilt is renaming, binding or discarding it, or removing other people's notes and
// sketches.
pub fn may_manage(user_id: Str, rank: Int, managed: Quilt) -> Bool {
  rank >= Role.admin.rank() or (rank >= Role.curator.rank() and managed.curator_id == user_id)
}

fn find(db: State, id: Str) -> Quilt {
  db.quilts.get(id) else fail calls.not_found("There's no such quilt. It may have been discarded.")
}

fn find_open(db: State, id: Str) -> Quilt {
  found = find(db, id)
  if found.binding is not none {
    fail calls.invalid("This quilt has been bound, so it can't change any more.")
  }

  found
}

fn find_sketch(db: State, id: Str, sketch_id: Str) -> Sketch {
  db.sketches.get((id, sketch_id)) else fail calls.not_found("That sketch is no longer up.")
}

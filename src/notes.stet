// Removing the note that someone left with a patch. Unlike the patch, it can always be taken back,
// even from a bound quilt, since people may regret what they wrote.
import server/backend { Tx }
import ../share/grids { Space }
import ./access
import ./state { State }

// allow(mass-assignment): The space only says which note is meant.
export mutation remove(edit db: State, edit tx: Tx, id: Text, space: Space) {
  // The rules would let a curator remove every note in the quilt.
  claim if succeeds { db.notes.row((id, space)) is none }
  claim db.notes.differs_only_at(old db.notes, (id, space))
  claim identical(db, State { ..old db, notes: db.notes })

  access.check_may_remove_note(db, tx, id, space)
  db.notes.remove((id, space))
}

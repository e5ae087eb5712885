// Sewing patches, and the daily allowance of them.
import calls
import time
import server/backend { Now, Tx, User }
import ../share/designs { Design }
import ../share/grids { Space }
import ../share/patterns { Pattern, patterns_around }
import ./access
import ./account
import ./days
import ./state { Patch, Quilt, Score, State }

pub type Note = state.Note

// What someone has left to sew into one quilt today.
pub data Basket { left: Int, refills_at: Moment }

export query basket(user: User, db: State, now: Now, id: Text) -> Basket {
  plan = access.quilt(db, user, id).plan
  Basket {
    left: plan.allowance - db.sewn_on(id, user.id, days.day_at(plan, now)),
    refills_at: days.next_midnight(plan, now),
  }
}

// Returns the patterns that the patch has finished.
//
// Changes are made one at a time, so of two people who want a space, the second finds it taken. The
// allowance is a count of saved patches, so a refusal can't use any of it.
// allow(mass-assignment): The quilter chooses both the row and the column.
export mutation sew(
  user: User,
  edit db: State,
  edit tx: Tx,
  id: Text,
  space: Space,
  design: Design,
  note: Note = "",
) -> List<Pattern> {
  quilt = access.quilt_to_sew(db, user, id)
  day = days.day_at(quilt.plan, tx.now)
  patch = Patch {
    design,
    quilter_id: tx.user_id,
    sewn_at: tx.now,
    day,
    number: db.patches.count_under(id) + 1,
  }

  check_patch(db, id, quilt, space, patch)
  db.patches.insert((id, space), patch)
  if not note.is_blank() { db.notes.insert((id, space), note) }

  finished = patterns_around(db.grid(id), space)
  for pattern in finished {
    db.scores.insert((id, pattern.block), Score { pattern, last_space: space })
  }

  finished
}

// The rules would all hold if every patch were refused, so this claims exactly when one is taken.
fn check_patch(db: State, id: Str, quilt: Quilt, space: Space, patch: Patch) {
  claim succeeds
    == (space.row < quilt.plan.rows
      and space.column < quilt.plan.columns
      and patch.design.is_made_of(quilt.plan.palette)
      and not db.patches.has((id, space))
      and db.sewn_on(id, patch.quilter_id, patch.day) < quilt.plan.allowance)

  if not space.is_inside(quilt.plan) { fail calls.invalid("That space isn't in this quilt.") }
  if not patch.design.is_made_of(quilt.plan.palette) {
    fail calls.invalid("Use only this quilt's colors.")
  }

  if db.patches.get((id, space)) is some(first) {
    who = if first.quilter_id == patch.quilter_id {
      "You"
    } else {
      account.name_of(db, first.quilter_id)
    }

    fail calls.invalid("{who} already sewed into that space. You keep your patch, so pick another.")
  }

  if db.sewn_on(id, patch.quilter_id, patch.day) >= quilt.plan.allowance {
    fail calls.invalid("You've sewn all of today's patches into this quilt. Come back tomorrow.")
  }
}

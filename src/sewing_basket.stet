// The daily allowance of patches.
part of sewing

// What someone has left to sew into one quilt today.
pub data Basket { left: Int, refills_at: Moment }

export query basket(user: User, db: State, now: Now, id: Text) -> Basket {
  plan = access.quilt(db, user, id).plan
  Basket {
    left: plan.allowance - db.sewn_on(id, user.id, days.day_at(plan, now)),
    refills_at: days.next_midnight(plan, now),
  }
}

fn Sitting.used(self, db: State) -> Int { db.sewn_on(@id, @quilter_id, @day) }

// Returns how many patches are left today, and fails if there are none.
fn check_allowance(db: State, sitting: Sitting) -> Int {
  left = sitting.plan.allowance - sitting.used(db)
  if left <= 0 {
    fail calls.invalid("You've sewn all of today's patches into this quilt. Come back tomorrow.")
  }

  left
}

// What curators do to quilts.
import calls { Edit, Seen }
import tzdata
import server/backend { Staff, Tx }
import ../share/plans { Dedication, Plan, Title }
import ./access
import ./sketching
import ./state { Binding, Quilt, State }

// Returns the new quilt's id.
export mutation start(
  _curator: Staff,
  edit db: State,
  edit tx: Tx,
  title: Title,
  plan: Plan,
) -> Text {
  if tzdata.load(plan.time_zone) is none {
    fail calls.invalid("Choose a time zone from the list.", field: "time_zone")
  }

  id = tx.new_id()
  db.quilts.insert(id, Quilt { title, plan, curator_id: tx.user_id, started_at: tx.now })
  id
}

// This leaves out names such as EST, which ignore daylight saving time.
export query time_zones(_curator: Staff, _db: State) -> List<Text> {
  tzdata.names().filter(name => name == "UTC" or (name.has('/') and not name.starts_with("Etc/")))
}

export mutation rename(
  _curator: Staff,
  edit db: State,
  edit tx: Tx,
  id: Text,
  title: Edit<Title>,
) -> Title {
  claim if succeeds {
    (old db).quilts.row(id) is some(was) and db.quilts.row(id) == Quilt { ..was, title: result }
  }

  claim only_this_row_differs(old db, db, id)

  var quilt = access.quilt_to_manage(db, tx, id)
  quilt.title = title.over(quilt.title)
  db.quilts.put(id, quilt)
  quilt.title
}

// Binding is final, so it's refused if a patch has come that the curator hasn't seen, or if more
// sketches would go than they were `told` of. Patches are only ever added, so their count is enough
// to tell.
export mutation bind(
  _curator: Staff,
  edit db: State,
  edit tx: Tx,
  id: Text,
  seen_patches: Seen<Int>,
  dedication: Dedication,
  told: Size? = none,
) {
  claim lost_sketch_count(old db, db) <= (told else 0)

  // The quilt goes to the gallery as it was, with just this label added.
  claim if succeeds {
    binding = Binding { binder_id: tx.user_id, bound_at: tx.now, dedication }
    (old db).quilts.row(id) is some(open) and db.quilts.row(id) == Quilt { ..open, binding }
  }

  claim if succeeds { is_closed(old db, db, id) } else { identical(db, old db) }

  var quilt = access.quilt_to_manage(db, tx, id)
  patch_count = db.patches.count_under(id)
  seen_patches.check_unchanged(patch_count)
  if patch_count == 0 {
    fail calls.invalid("There's nothing to bind until someone sews a patch.")
  }

  check_told_of_sketches(db, id, told)
  sketching.drop_open(edit db.sketches, id)
  quilt.binding = Binding { binder_id: tx.user_id, bound_at: tx.now, dedication }
  db.quilts.put(id, quilt)

  // The rules ask this of a bound quilt.
  prove db.open_sketches(id).is_empty()
}

// For a quilt that was started by mistake.
export mutation discard(
  _curator: Staff,
  edit db: State,
  edit tx: Tx,
  id: Text,
  told: Size? = none,
) {
  claim lost_sketch_count(old db, db) <= (told else 0)
  claim if succeeds { is_closed(old db, db, id) } else { identical(db, old db) }

  _ = access.quilt_to_manage(db, tx, id)
  if db.patches.count_under(id) > 0 {
    fail calls.invalid("Someone has sewn into this quilt, so it can't be discarded.")
  }

  check_told_of_sketches(db, id, told)
  sketching.drop_open(edit db.sketches, id)
  db.quilts.remove(id)
}

// `told` is how many open sketches the question said would go, and fewer do no harm. A page from an
// earlier release doesn't send it.
fn check_told_of_sketches(db: State, id: Str, told: Size?) {
  spec doomed = db.sketches.contents().filter((place, it) => place.0 == id and it.ending is none)
  claim succeeds == (doomed.size() <= (told else 0))

  open = db.sketches.all_with_key(it => it.open, id).keys()
  if open.size <= (told else 0) { return }
  if told is none {
    fail calls.invalid("This page is out of date. Reload it, and try again.")
  }

  count = open.size.with_noun("open sketch", "open sketches")
  fail calls.invalid(
    "Nothing has changed, since the quilt now has {count}. Confirm again to go ahead."
  )
}

spec fn lost_sketch_count(before: State, after: State) -> Int {
  before.sketches.contents().filter((place, _) => after.sketches.row(place) is none).size()
}

// The rules would let a curator remove notes, or change another quilt of theirs, at the same time.
spec fn only_this_row_differs(before: State, after: State, id: Text) -> Bool {
  after.quilts.differs_only_at(before.quilts, id)
    and identical(after, State { ..before, quilts: after.quilts })
}

// Whether nothing has changed but the quilt's own row, and that its open sketches have gone.
spec fn is_closed(before: State, after: State, id: Text) -> Bool {
  only_this_row_differs(before, State { ..after, sketches: before.sketches }, id)
    and every place: (Text, Text) {
      is_dropped = place.0 == id and before.open_sketch(place) is not none
      identical(
        after.sketches.row(place),
        if is_dropped { none } else { before.sketches.row(place) },
      )
    }
}

// These tests break each rule on purpose. The mutations never do, so nothing else would notice if a
// rule were weakened or removed. They're under the names of the checks, in the order of the list in
// state_rules.stet.
import system { FakeDisk, FakeEnv }
import time
import server/members
import ../share/drawings { diamond, Drawing, drawn, Outcome }
import ../share/grids { at, Block, design }
import ../share/plans { Plan }
import ./state { Binding, database, Score }

// ## What all of the tests use

fn quilt_of(curator_id: Str) -> Quilt {
  plan = Plan { rows: 4, columns: 5, palette: [:linen, :indigo], allowance: 2, time_zone: "UTC" }
  Quilt { title: "Spring", plan, curator_id, started_at: Moment.epoch() }
}

// Cora has started one quilt.
fn started() -> State {
  var db = State {}
  db.quilts.insert("spring", quilt_of("cora"))
  db
}

// Returns the first rule that this edit breaks, or none if it's allowed.
fn broken(before: State, user_id: Str, role: Role, make_edit: fn(edit State)) -> Text? {
  var after = copy before, tx = saved_state.fake_tx(user_id, Moment.epoch(), role.rank())
  make_edit(edit after)
  saved_state.run_rules(before, after, edit tx)
  tx.broken_rule.map(rule => "{rule.text()}")
}

// Saves a patch without any of the mutation's checks.
fn force_patch(
  edit db: State,
  quilter_id: Str,
  row: Int,
  column: Int,
  notation: Str = "L",
  sewn_at: Moment = Moment.epoch(),
) {
  number = db.patches.count_under("spring") + 1
  patch = Patch { design: design(notation), quilter_id, sewn_at, day: time.date(sewn_at), number }
  db.patches.put(("spring", at(row, column)), patch)
}

// Ann has sewn both of today's patches, in the top left corner.
fn begun() -> State {
  var db = started()
  for column in 1..=2 { force_patch(edit db, "ann", 1, column) }
  db
}

fn force_binding(edit db: State, binder_id: Str, bound_at: Moment = Moment.epoch()) {
  binding = Binding { binder_id, bound_at, dedication: "" }
  db.quilts.put("spring", Quilt { ..quilt_of("cora"), binding })
}

const corner = Block { top: 0, left: 0, size: 2 }

fn corner_begun() -> State {
  var db = begun()
  force_patch(edit db, "bo", 2, 1, "I")
  db
}

// Bo finishes the corner block, which then mirrors left to right.
fn finish_corner(edit db: State, rate: Int = 1) {
  force_patch(edit db, "bo", 2, 2, "I")
  var pattern = pattern_in(db.grid("spring"), corner) else never
  pattern.rate = rate
  db.scores.put(("spring", corner), Score { pattern, last_space: at(2, 2) })
}

// Saves a sketch without any of the mutation's checks.
fn force_sketch(edit db: State, author_id: Str, drawing: Drawing, id: Str = "new") {
  db.sketches.put(("spring", id), Sketch { author_id, drawing })
}

const anns_sketch = (Text("spring"), Text("ann's"))

// Ann has sketched the corner block in linen, and its top row is sewn.
fn corner_sketched() -> State {
  var db = begun()
  force_sketch(edit db, "ann", drawn(["L L", "L L"]), anns_sketch.1)
  db
}

fn force_ending(edit db: State, outcome: Outcome, row: Int, column: Int) {
  _ = db.sketches.update(anns_sketch, it => it.ending = Ending { outcome, space: at(row, column) })
}

// ## Names

// Ann has an account, and so a name.
fn with_ann() -> State {
  var db = started()
  db.names.insert("ann", "Annie")
  db
}

// What has become of someone's account by the end of a change.
type Account = invited | active | disabled | disabled_invitee | removed

// Returns the first rule that's broken if Ann is given this name, or with none loses her name.
fn broken_by_naming(
  role: Role,
  account: Account,
  name: UserName?,
  by_ann: Bool = false,
  has_sewn: Bool = false,
) -> Text? {
  var before = State {}, tx = saved_state.fake_tx("cora", Moment.epoch(), role.rank())
  id: Text = match account {
    :invited | :disabled_invitee =>
      members.add_account(edit tx, "ann", members.no_password(), database).id
    :active | :disabled => members.add_account(edit tx, "ann", some_password(), database).id
    :removed => "ann"
  }

  if account is :disabled | :disabled_invitee {
    members.disable(edit tx, id, members.allowed_by_app(), database)
  }

  if by_ann { saved_state.act_as(edit tx, id) }
  if has_sewn { force_patch(edit before, id, 1, 1) }
  before.names.put(id, "Ann")
  var after = copy before
  if name is some(new_name) { after.names.put(id, new_name) } else { after.names.remove(id) }
  saved_state.run_rules(before, after, edit tx)
  tx.broken_rule.map(rule => "{rule.text()}")
}

// Hashing a password reads an open store's settings.
fn some_password() -> members.PasswordHash {
  with Fs, Disk, FileInfo, FileControl = FakeDisk.new(), Env = FakeEnv.new() {
    with saved_state.Store = database.open() { members.hash_password("a-password", database) }
  }
}

// ### credited_names_stay

test "not even an admin changes or removes the name of a quilter, a curator or a binder" {
  (rule, id) = ("a name in a quilt stays, and only its owner changes it", each("ann", "cora", "di"))
  var before = begun()
  force_binding(edit before, "di")
  before.names.put(id, "Sam")
  expect broken(before, id, :member, db => db.names.put(id, "Max")) is none
  expect broken(before, "bo", :admin, db => db.names.put(id, "Max")) == rule
  for remover in ["bo", id] {
    expect broken(before, remover, :admin, db => db.names.remove(id)) == rule
  }
}

test "not even an admin changes or removes the name of a sketch's author" {
  var before = with_ann()
  force_sketch(edit before, "ann", drawn(diamond))
  expect broken(before, "di", :admin, db => {
    if each(true, false) { db.names.put("ann", "Max") } else { db.names.remove("ann") }
  }) == "a name in a quilt stays, and only its owner changes it"
}

test "not even an admin does anything else to the name of someone who is disabled" {
  name: UserName? = each(some("Amy"), some("former quilter"), none)
  expect broken_by_naming(:admin, :disabled, name) is not none
  expect broken_by_naming(:admin, :disabled, name, has_sewn: true)
    == "a name in a quilt stays, and only its owner changes it"
}

// ### curators_name_others

test "people set their own names, but can't go without one" {
  expect broken(with_ann(), "ann", :member, db => db.names.put("ann", "Ann")) is none
  expect broken(started(), "bo", :member, db => db.names.put("ann", "Ann"))
    == "only a curator can set someone else's name"
  expect broken_by_naming(:member, :active, none, by_ann: true)
    == "a member keeps their name unless they change it"
}

// ### names_have_no_direction_controls

test "no new name has one of Unicode's direction controls" {
  c = Char(each(0x202a, 0x202b, 0x202c, 0x202d, 0x202e, 0x2066, 0x2067, 0x2068, 0x2069))
  name: UserName = each("{c}Ann", "A{c}nn", "Ann{c}")
  expect broken(started(), "ann", :admin, db => db.names.put("ann", name))
    == "a name has no direction control"
}

test "a name may be in any script, with the joiners and marks that it needs" {
  name: UserName =
    each("שרה\u{200f}", "علی\u{200c}رضا", "山田\u{3000}花子", "J.\u{202f}Zoë 👩\u{200d}🎨")
  expect broken(with_ann(), "ann", :member, db => db.names.put("ann", name)) is none
}

// ### names_are_readable

test "a new name has a visible letter or digit" {
  name: UserName = each("\u{3164}", "\u{2800}", "???")
  expect broken(with_ann(), "ann", :admin, db => db.names.put("ann", name))
    == "a name has a visible letter or digit"
}

// ### names_are_not_taken

test "nobody takes another's name, and two people don't take one together" {
  rule = "nobody takes a name that another account has"
  var before = with_ann()
  before.names.insert("bo", "Bo")
  expect broken(before, "ann", :member, db => db.names.put("ann", "ANNIE")) is none
  expect broken(before, "bo", :admin, db => db.names.put("bo", "an nie")) == rule
  expect broken(before, "bo", :admin, db => db.names.put("invitee", "Annie")) == rule
  expect broken(before, "bo", :admin, db => {
    for id in ["ann", "bo"] { db.names.put(id, "Sam") }
  }) == rule
}

test "only an admin who has just been added shares the name Admin, and no other name" {
  rule = "nobody takes a name that another account has"
  var before = with_ann()
  before.names.insert("first", "Admin")
  expect broken(before, "new", :admin, db => db.names.put("new", "Admin")) is none
  expect broken(before, "new", :admin, db => db.names.put("new", "Annie")) == rule
  expect broken(before, "new", :curator, db => db.names.put("new", "Admin")) == rule
  expect broken(before, "ann", :admin, db => db.names.put("ann", "Admin")) == rule
  expect broken(before, "first", :admin, db => db.names.put("invitee", "Admin")) == rule
}

// ### cleared_name_is_reserved

test "nobody chooses the name of a former quilter" {
  name: UserName = each("Former quilter", "FORMERQUILTER")
  expect broken(with_ann(), "ann", :admin, db => db.names.put("ann", name))
    == "nobody chooses the name of a former quilter"
}

test "only an admin clears a name, and only that of someone who is disabled" {
  (role, has_sewn) = (each(Role.all), each(false, true))
  account: Account = each(:invited, :active, :disabled, :disabled_invitee)
  outcome = broken_by_naming(role, account, "Former quilter", has_sewn: has_sewn)
  expect (outcome is none) == (role is :admin and account is :disabled | :disabled_invitee)
}

// ### curators_add_people

test "nobody lets themselves in" {
  expect broken(started(), "eve", :member, db => db.names.put("eve", "Eve"))
    == "nobody lets themselves in"
  expect broken(started(), "di", :admin, db => db.names.put("di", "Admin")) is none
}

// ### names_follow_accounts, and more on curators_name_others

test broken_by_naming {
  :curator, :invited, "Amy" => none
  :curator, :removed, none  => none
  :member, :invited, "Amy"  => "only a curator can set someone else's name"
  :member, :removed, none   => "only a curator can set someone else's name"
  :admin, :active, "Amy"    => "a member keeps their name unless they change it"
  :admin, :active, none     => "a member keeps their name unless they change it"
  :admin, :invited, none    => "a member keeps their name unless they change it"
}

// ## Quilts

// ### curators_start

test "only a curator starts a quilt, and in their own name" {
  rule = "only a curator starts a quilt"
  expect broken(started(), "di", :curator, db => db.quilts.put("new", quilt_of("di"))) is none
  expect broken(started(), "di", :member, db => db.quilts.put("new", quilt_of("di"))) == rule
  expect broken(started(), "di", :admin, db => db.quilts.put("new", quilt_of("cora"))) == rule
}

// ### starts_are_real

test "a quilt starts now, in a time zone that exists" {
  var quilt = quilt_of("di")
  if each(true, false) { quilt.started_at += 1s } else { quilt.plan.time_zone = "Mars/Olympus" }
  expect broken(started(), "di", :admin, db => db.quilts.put("new", quilt))
    == "a quilt starts now, in a time zone that exists"
}

// ### terms_stay

test "a quilt's terms never change" {
  var changed = quilt_of("cora")
  match each(0..5) {
    0 => changed.plan.allowance = 3
    1 => changed.plan.rows = 5
    2 => changed.plan.columns = 4
    3 => changed.plan.palette = [:linen, :cherry]
    else => changed.plan.time_zone = "Asia/Tokyo"
  }

  expect broken(started(), "cora", :admin, db => db.quilts.put("spring", changed))
    == "a quilt's terms never change"
}

test "not even an admin takes over a quilt, or moves its start" {
  changed = each(quilt_of("di"), Quilt { ..quilt_of("cora"), started_at: Moment.epoch() + 1s })
  expect broken(started(), "di", :admin, db => db.quilts.put("spring", changed))
    == "a quilt's terms never change"
}

// ### curators_manage

test "only its own curator or an admin changes a quilt" {
  rule = "only its curator or an admin changes a quilt"
  expect broken(begun(), "cora", :curator, db => force_binding(edit db, "cora")) is none
  expect broken(begun(), "di", :admin, db => force_binding(edit db, "di")) is none
  expect broken(begun(), "di", :curator, db => force_binding(edit db, "di")) == rule
  expect broken(begun(), "cora", :member, db => force_binding(edit db, "cora")) == rule
}

// ### bound_quilts_stay

test "a bound quilt isn't reopened, removed or sewn into" {
  rule = "a bound quilt never changes"
  var bound = begun()
  force_binding(edit bound, "cora")
  expect broken(bound, "cora", :admin, db => db.quilts.put("spring", quilt_of("cora"))) == rule
  expect broken(bound, "cora", :admin, db => db.quilts.remove("spring")) == rule
  expect broken(bound, "cora", :admin, db => force_patch(edit db, "cora", 4, 5)) == rule
}

test "a bound quilt gets no more points, even for a pattern that it has" {
  var bound = corner_begun()
  finish_corner(edit bound)
  force_binding(edit bound, "cora")
  score = bound.scores.get(("spring", corner)) else never
  bound.scores.remove(("spring", corner))
  expect broken(bound, "cora", :admin, db => db.scores.put(("spring", corner), score))
    == "a bound quilt never changes"
}

test "a bound quilt's record of its sketches never changes" {
  var bound = corner_sketched()
  force_ending(edit bound, :spoiled, 1, 1)
  force_binding(edit bound, "cora")
  expect broken(bound, "ann", :admin, db => match each(0..3) {
    0 => db.sketches.remove(anns_sketch)
    1 => force_ending(edit db, :finished, 1, 1)
    else => force_sketch(edit db, "ann", drawn(diamond, 3))
  }) == "a bound quilt never changes"
}

// ### bindings_are_signed

test "nobody binds a quilt in another's name, or at another time" {
  rule = "a binding says who bound the quilt, and when"
  later = Moment.epoch() + 1s
  expect broken(begun(), "di", :admin, db => force_binding(edit db, "cora")) == rule
  expect broken(begun(), "di", :admin, db => force_binding(edit db, "di", bound_at: later)) == rule
}

// ### sewn_quilts_stay

test "a quilt can only be discarded before its first patch" {
  expect broken(started(), "cora", :curator, db => db.quilts.remove("spring")) is none
  expect broken(begun(), "cora", :admin, db => db.quilts.remove("spring"))
    == "a quilt with a patch isn't discarded"
}

// ## Patches

// Bo sews a patch with each of these numbers, all in one change.
fn force_numbers(edit db: State, quilt_id: Str, numbers: [Int]) {
  (sewn_at, day) = (Moment.epoch(), time.date(Moment.epoch()))
  for i, number in numbers {
    patch = Patch { design: design("L"), quilter_id: "bo", sewn_at, day, number }
    db.patches.put((quilt_id, at(4, i + 1)), patch)
  }
}

// ### patches_stay

test "not even an admin can replace or remove a patch" {
  rule = "the first to sew into a space keeps it"
  expect broken(begun(), "bo", :admin, db => force_patch(edit db, "bo", 1, 1)) == rule
  expect broken(begun(), "ann", :admin, db => db.patches.remove(("spring", at(1, 1)))) == rule
}

// ### patches_are_signed

test "nobody sews in another's name, or on another day" {
  rule = "a patch has its quilter's name and today's date"
  tomorrow = Moment.epoch() + 24h
  expect broken(begun(), "ann", :member, db => force_patch(edit db, "bo", 4, 5)) == rule
  expect broken(begun(), "ann", :member, db => force_patch(edit db, "ann", 4, 5, sewn_at: tomorrow))
    == rule
}

test "a patch's time and its day each have to be right" {
  (now, tomorrow) = (Moment.epoch(), Moment.epoch() + 24h)
  (sewn_at, day) = each((now + 1h, time.date(now)), (now, time.date(tomorrow)))
  patch = Patch { design: design("L"), quilter_id: "bo", sewn_at, day, number: 3 }
  expect broken(begun(), "bo", :member, db => db.patches.put(("spring", at(4, 5)), patch))
    == "a patch has its quilter's name and today's date"
}

test "a patch needs a quilt" {
  expect broken(begun(), "bo", :member, db => force_numbers(edit db, "nowhere", [1]))
    == "a patch has its quilter's name and today's date"
}

// ### quilters_are_signed_in

test "a visitor or a job can't sew, and so be a pattern's second quilter" {
  expect broken(begun(), "", :member, db => force_patch(edit db, "", 4, 5))
    == "only someone who is signed in sews"
}

// ### patches_fit

test "a patch is inside its quilt, and in its colors" {
  (row, column, notation) = each((5, 1, "L"), (1, 6, "L"), (4, 5, "L/C"), (4, 5, "C%L"))
  expect broken(begun(), "bo", :member, db => force_patch(edit db, "bo", row, column, notation))
    == "a patch fits its quilt"
}

// ### within_allowance

test "nobody goes over their allowance" {
  expect broken(begun(), "bo", :member, db => force_patch(edit db, "bo", 4, 5)) is none
  expect broken(begun(), "ann", :member, db => force_patch(edit db, "ann", 4, 5))
    == "nobody goes over their allowance"
  expect broken(begun(), "bo", :member, db => force_numbers(edit db, "spring", [3, 4, 5]))
    == "nobody goes over their allowance"
}

// ### patches_are_numbered

test "a patch takes the next number in its own quilt" {
  var before = begun()
  before.quilts.insert("fall", quilt_of("cora"))
  expect broken(before, "bo", :member, db => force_numbers(edit db, "spring", [3])) is none
  expect broken(before, "bo", :member, db => force_numbers(edit db, "fall", [1])) is none
  expect broken(before, "bo", :member, db => force_numbers(edit db, "spring", [3, 4])) is none

  wrong_numbers: List<List<Int>> = [[2], [4], [3, 3], [4, 4], [2, 4], [3, 5]]
  for numbers in wrong_numbers {
    expect broken(before, "bo", :member, db => force_numbers(edit db, "spring", numbers))
      == "patches are numbered in the order of sewing"
  }
}

// ## Notes

// ### notes_are_genuine

test "nobody rewords a note, adds one later, or removes one that isn't theirs to remove" {
  rule = "nobody tampers with a note"
  [noted, bare] = [1, 2].map(column => (Text("spring"), at(1, column))) else never
  var before = begun()
  before.notes.put(noted, "Hello")
  expect broken(before, "ann", :admin, db => db.notes.put(noted, "Goodbye")) == rule
  expect broken(before, "ann", :admin, db => db.notes.put(bare, "Hello")) == rule
  expect broken(before, "di", :curator, db => db.notes.remove(noted)) == rule
  expect broken(before, each("ann", "cora"), :curator, db => db.notes.remove(noted)) is none
}

test "nobody leaves a note in an empty space, where it would seem to be the next quilter's" {
  place = (Text("spring"), at(4, 5))
  expect broken(begun(), "bo", :admin, db => db.notes.put(place, "Hello"))
    == "nobody tampers with a note"
}

// ## Scores

// ### scores_stay

test "a score isn't raised later" {
  var before = corner_begun()
  finish_corner(edit before)
  raised = broken(before, "bo", :admin, db => {
    _ = db.scores.update(("spring", corner), score => score.pattern.rate += 1)
  })

  expect raised == "a score never changes"
}

test "a score isn't removed, or copied to another block" {
  var before = corner_begun()
  finish_corner(edit before)
  score = before.scores.get(("spring", corner)) else never
  expect broken(before, "bo", :admin, db => db.scores.remove(("spring", corner)))
    == "a score never changes"
  expect broken(
    before,
    "bo",
    :admin,
    db => db.scores.put(("spring", Block { ..corner, left: 1 }), score),
  ) == "only a newly finished pattern scores"
}

// ### scores_are_earned

type Forgery = shares | stranger | symmetries | earlier_patch | outside_patch

test "a score has the right shares and symmetries, and goes with the patch that finished it" {
  forgery = each(Forgery.all)
  forged = broken(corner_begun(), "bo", :member, db => {
    finish_corner(edit db)
    _ = db.scores.update(("spring", corner), score => match forgery {
      :shares => score.pattern.shares["bo"] = 3
      :stranger => score.pattern.shares["cy"] = 1
      :symmetries => score.pattern.symmetries = [:top_bottom]
      :earlier_patch => score.last_space = at(1, 1)
      :outside_patch => score.last_space = at(4, 4)
    })
  })

  expect forged == "only a newly finished pattern scores"
}

test "of two patches in one change, a score goes with the later" {
  column = each(1, 2)
  outcome = broken(begun(), "bo", :member, db => {
    force_patch(edit db, "bo", 2, 1, "I")
    finish_corner(edit db)
    _ = db.scores.update(("spring", corner), score => score.last_space = at(2, column))
  })

  expect outcome == if column == 2 { none } else { some("only a newly finished pattern scores") }
}

test "a pattern scores what it has earned, and can't be skipped" {
  expect broken(corner_begun(), "bo", :member, db => finish_corner(edit db)) is none
  expect broken(corner_begun(), "bo", :member, db => finish_corner(edit db, rate: 2))
    == "only a newly finished pattern scores"
  skipped = broken(corner_begun(), "bo", :member, db => {
    finish_corner(edit db)
    db.scores.remove(("spring", corner))
  })

  expect skipped == "no pattern is missed"
}

// ### no_pattern_is_missed

test "when a patch finishes patterns of two sizes, neither can be skipped" {
  var before = started()
  for i in 0..8 { force_patch(edit before, "ann", 1 + i / 3, 1 + i % 3) }
  (last_space, skipped_size) = (at(3, 3), each(0, 2, 3))
  outcome = broken(before, "bo", :member, db => {
    force_patch(edit db, "bo", 3, 3)
    for pattern in patterns_around(db.grid("spring"), last_space) {
      if pattern.block.size == skipped_size { continue }
      db.scores.put(("spring", pattern.block), Score { pattern, last_space })
    }
  })

  expect outcome == if skipped_size == 0 { none } else { some("no pattern is missed") }
}

// ## Sketches

// ### sketches_are_signed and authors_are_signed_in

test "nobody pins in another's name, or without signing in" {
  expect broken(started(), "ann", :member, db => force_sketch(edit db, "ann", drawn(diamond)))
    is none
  expect broken(started(), "di", :admin, db => force_sketch(edit db, "ann", drawn(diamond)))
    == "nobody pins in another's name"
  expect broken(started(), "", :member, db => force_sketch(edit db, "", drawn(diamond)))
    == "only someone who is signed in pins"
}

// ### sketches_fit

test "a sketch is a whole, symmetric block inside a quilt, and in its colors" {
  rule = "a sketch is a whole, symmetric block that fits its quilt"
  drawing = each(
    drawn(diamond, 4, 1),
    drawn(diamond, 1, 5),
    drawn(["L L", "L ."]),
    drawn(["L L L", "L L"]),
    drawn(["C C", "L L"]),
    drawn(["L/I L/I", "L L"]),
  )

  expect broken(started(), "ann", :member, db => force_sketch(edit db, "ann", drawing)) == rule
  expect broken(State {}, "ann", :member, db => force_sketch(edit db, "ann", drawn(diamond)))
    == rule
}

// ### two_sketches_each

test "nobody has a third sketch open" {
  var before = started()
  for left in [1, 3] {
    force_sketch(edit before, "ann", drawn(diamond, 1, left), "at {left}")
  }

  expect broken(before, "bo", :member, db => force_sketch(edit db, "bo", drawn(diamond, 3))) is none
  expect broken(before, "ann", :member, db => force_sketch(edit db, "ann", drawn(diamond, 3)))
    == "nobody has over two sketches open in a quilt"
}

// ### sketches_stay

test "a sketch isn't redrawn or given away, and once it has ended, isn't reopened or removed" {
  rule = "a sketch isn't edited, and one that has ended never changes"
  var before = corner_sketched()
  (author_id, rows) = each(("bo", ["L L", "L L"]), ("ann", ["L L", "I I"]))
  expect broken(
    before,
    "ann",
    :admin,
    db => force_sketch(edit db, author_id, drawn(rows), anns_sketch.1),
  ) == rule

  force_ending(edit before, :spoiled, 1, 1)
  expect broken(before, "ann", :admin, db => db.sketches.remove(anns_sketch)) == rule
  expect broken(
    before,
    "ann",
    :admin,
    db => _ = db.sketches.update(anns_sketch, it => it.ending = none),
  ) == rule
}

// ### endings_are_true

// Whether the sketch may get this ending if Ann sews both of its bottom row in one change.
fn may_end_by_pair(first: Str, second: Str, outcome: Outcome, column: Int) -> Bool {
  var before = started()
  for i in 1..=2 {
    force_patch(edit before, "ann", 1, i, sewn_at: Moment.epoch() - 24h)
  }

  force_sketch(edit before, "ann", drawn(["L L", "L L"]), anns_sketch.1)
  rule = broken(before, "ann", :member, db => {
    for i, sewn in [first, second] { force_patch(edit db, "ann", 2, i + 1, sewn) }
    force_ending(edit db, outcome, 2, column)
  })

  expect rule is none or rule == "only the patch that finishes or spoils a sketch ends it"
  rule is none
}

test may_end_by_pair {
  "L", "L", :finished, 2 => true
  "L", "L", :finished, 1 => false
  "I", "L", :finished, 2 => false
  "L", "I", :finished, 1 => false
  "L", "I", :spoiled, 2  => true
  "I", "I", :spoiled, 1  => true
  "I", "I", :spoiled, 2  => false
}

test "a sketch isn't pinned with an ending" {
  expect broken(begun(), "bo", :member, db => {
    force_sketch(edit db, "bo", drawn(["L L", "L L"]), anns_sketch.1)
    force_patch(edit db, "bo", 2, 2, "I")
    force_ending(edit db, :spoiled, 2, 2)
  }) == "only the patch that finishes or spoils a sketch ends it"
}

// ### authors_take_down

test "only its author, its quilt's curator or an admin takes down a sketch" {
  (user_id, role) = (each("ann", "cora", "di"), each(Role.all))
  is_allowed = user_id == "ann" or role is :admin or (user_id == "cora" and role is :curator)
  expect broken(corner_sketched(), user_id, role, db => db.sketches.remove(anns_sketch))
    == if is_allowed {
      none
    } else {
      some("only its author, its quilt's curator or an admin takes down a sketch")
    }
}

// ## Invariants

// ### bound_quilts_have_patches

test "an empty quilt isn't bound, even as it's started" {
  expect broken(each(started(), State {}), "cora", :curator, db => force_binding(edit db, "cora"))
    == "a bound quilt has a patch"
}

// ### new_sketches_can_be_finished and all_sketches_can_be_finished

test "a sketch starts out with an empty space, and agrees with the patches and the sketches" {
  var before = begun()
  for column in 1..=2 { force_patch(edit before, "bo", 2, column) }
  force_sketch(edit before, "bo", drawn(diamond, 3, 3), "bo's")
  drawing = each(
    drawn(["L L", "L L"]),
    drawn(["I I", "I I"], 1, 2),
    drawn(["L L", "L L"], 2, 4),
    drawn(diamond, 3, 3),
  )

  expect broken(before, "ann", :member, db => force_sketch(edit db, "ann", drawing))
    == "a sketch starts out agreeing with the quilt and its sketches"

  // A new release tests the rows that it starts with in this way too.
  var saved = copy before
  force_sketch(edit saved, "ann", drawing)
  expect all_sketches_can_be_finished(before) and not all_sketches_can_be_finished(saved)
}

// ### no_ending_is_missed, and more on endings_are_true

// Returns the first rule that's broken if Ann sews into the bottom row of that block, the next day,
// and her sketch gets this ending. Nothing scores, since all of the patches are hers.
fn broken_by_ending(is_last: Bool, sewn: Str, outcome: Outcome?, column: Int = 2) -> Text? {
  var before = started()
  for i in 0..if is_last { 3 } else { 2 } {
    force_patch(edit before, "ann", 1 + i / 2, 1 + i % 2, sewn_at: Moment.epoch() - 24h)
  }

  force_sketch(edit before, "ann", drawn(["L L", "L L"]), anns_sketch.1)
  broken(before, "ann", :member, db => {
    force_patch(edit db, "ann", 2, 2, sewn)
    if outcome is some(given) { force_ending(edit db, given, 2, column) }
  })
}

test broken_by_ending {
  false, "L", none, 2      => none
  true, "L", :finished, 2  => none
  true, "I", :spoiled, 2   => none
  false, "I", :spoiled, 2  => none
  true, "L", none, 2       => "a sketch doesn't stay open once it's finished or spoiled"
  false, "I", none, 2      => "a sketch doesn't stay open once it's finished or spoiled"
  false, "L", :finished, 2 => "only the patch that finishes or spoils a sketch ends it"
  false, "L", :spoiled, 2  => "only the patch that finishes or spoils a sketch ends it"
  true, "I", :finished, 2  => "only the patch that finishes or spoils a sketch ends it"
  true, "L", :finished, 1  => "only the patch that finishes or spoils a sketch ends it"
}

// ### open_sketches_have_open_quilts

test "a quilt that's bound or discarded keeps no open sketch, and gets none" {
  rule = "only an open quilt has open sketches"
  expect broken(corner_sketched(), "cora", :curator, db => force_binding(edit db, "cora")) == rule
  expect broken(begun(), "cora", :curator, db => {
    force_sketch(edit db, "cora", drawn(diamond, 3))
    force_binding(edit db, "cora")
  }) == rule

  var unsewn = started()
  force_sketch(edit unsewn, "ann", drawn(diamond))
  expect broken(unsewn, "cora", :curator, db => db.quilts.remove("spring")) == rule
}

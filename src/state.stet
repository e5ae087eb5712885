// What the server saves, and the rules that it follows. Rows are held in memory, and each change is
// synced to a log on disk before the reply is sent.
import time
import server/members
import server/saved_state
import server/store
import ../share/designs { Design }
import ../share/drawings { Drawing, Outcome }
import ../share/grids { Block, Grid, Piece, Space }
import ../share/patterns { Pattern }
import ../share/plans { Dedication, Plan, Title }
import ./names { UserName }
import ./roles { Role }
import ./rules

// This isn't a unique index. Names from an earlier release may be shared, and so may the two in
// names.stet that the server gives out.
pub data NameIndexes { by_key: store.Index<Text> }

pub NameIndexes is store.Indexes<Text, UserName> {
  fn add_keys(edit self, _id: Text, name: UserName) { @by_key.add(names.key(name)) }
}

// A form shows the message that follows the `where`.
pub type Note = Text where it.char_count() <= 140, "Keep your note to 140 characters."

pub data Quilt {
  title: Title,
  plan: Plan,
  curator_id: Text,
  started_at: Moment,
  binding: Binding? = none,
}

pub data Binding { binder_id: Text, bound_at: Moment, dedication: Dedication }

// A quilt is in just one of the first two. `credited` has the ids of its curator and its binder.
pub data QuiltIndexes {
  open_since: store.Index<Moment>,
  bound_at: store.Index<Moment>,
  credited: store.Index<Text>,
}

pub QuiltIndexes is store.Indexes<Text, Quilt> {
  fn add_keys(edit self, _id: Text, quilt: Quilt) {
    @credited.add(quilt.curator_id)
    binding = quilt.binding else return @open_since.add(quilt.started_at)
    @bound_at.add(binding.bound_at)
    @credited.add(binding.binder_id)
  }
}

// `day` is the date in the quilt's time zone, and `number` is 1 for the quilt's first patch.
pub data Patch { design: Design, quilter_id: Text, sewn_at: Moment, day: time.Date, number: Int }

// `daily` is by quilt, quilter and day.
pub data PatchIndexes { daily: store.Index<(Text, Text, time.Date)>, quilter: store.Index<Text> }

pub PatchIndexes is store.Indexes<(Text, Space), Patch> {
  fn add_keys(edit self, place: (Text, Space), patch: Patch) {
    @daily.add((place.0, patch.quilter_id, patch.day))
    @quilter.add(patch.quilter_id)
  }
}

pub type Patches = store.Table<(Text, Space), Patch, store.InMemory, PatchIndexes>

// A pattern is saved with its points, so a later change to the scoring won't rewrite the gallery.
pub data Score { pattern: Pattern, last_space: Space }

pub type Scores = store.Table<(Text, Block), Score>

// A sketch is open until it has an ending, and then it's kept for good.
pub data Sketch { author_id: Text, drawing: Drawing, ending: Ending? = none }

// `space` has the patch that ended it.
pub data Ending { outcome: Outcome, space: Space }

// `open` is by quilt, `open_by` by quilt and author, and `ended_at` by quilt and space.
pub data SketchIndexes {
  open: store.Index<Text>,
  open_by: store.Index<(Text, Text)>,
  ended_at: store.Index<(Text, Space)>,
  author: store.Index<Text>,
}

pub SketchIndexes is store.Indexes<(Text, Text), Sketch> {
  fn add_keys(edit self, place: (Text, Text), sketch: Sketch) {
    @author.add(sketch.author_id)
    if sketch.ending is some(ending) { return @ended_at.add((place.0, ending.space)) }
    @open.add(place.0)
    @open_by.add((place.0, sketch.author_id))
  }
}

pub type Sketches = store.Table<(Text, Text), Sketch, store.InMemory, SketchIndexes>

// Every member may see all of these rows, so none is private.
pub type State {
  // By user id. These are shown to others, and email addresses aren't.
  pub names: store.Table<Text, UserName, store.InMemory, NameIndexes> = store.Table(),
  pub quilts: store.Table<Text, Quilt, store.InMemory, QuiltIndexes> = store.Table(),  // by id

  // By quilt and space, so a space can't hold two.
  pub patches: Patches = store.Table(),

  // By quilt and block, so a block can't score twice.
  pub scores: Scores = store.Table(),

  // By quilt and space. They're kept apart from the patches, which can never change.
  pub notes: store.Table<(Text, Space), Note> = store.Table(),

  // By quilt and id, so a quilt's are in the order of pinning.
  pub sketches: Sketches = store.Table(),
}

pub State is store.Tables

// ## Reading
// The rules and the mutations both read through these, so only their claims would notice a slip.

// Whether any account but this one has the name, however it's spelled.
pub fn State.is_anothers_name(self, user_id: Str, name: Str) -> Bool {
  claim result == any id: Text {
    id != user_id and @names.row(id) is some(theirs) and names.key(theirs) == names.key(name)
  }

  @names.all_with_key(it => it.by_key, names.key(name)).keys().any(id => id != user_id)
}

// Whether some quilt shows this person's name.
pub fn State.is_credited(self, user_id: Str) -> Bool {
  spec has_sewn = any place: (Text, Space) { @patches.row(place)?.quilter_id == user_id }
  spec has_curated = any id: Text {
    @quilts.row(id) is some(quilt)
      and (quilt.curator_id == user_id or quilt.binding?.binder_id == user_id)
  }

  spec has_sketched = any place: (Text, Text) { @sketches.row(place)?.author_id == user_id }
  claim result == (has_sewn or has_curated or has_sketched)

  @patches.count_by(it => it.quilter, user_id) > 0
    or @quilts.count_by(it => it.credited, user_id) > 0
    or @sketches.count_by(it => it.author, user_id) > 0
}

pub fn State.sewn_on(self, quilt_id: Str, quilter_id: Str, day: time.Date) -> Int {
  spec sewn = @patches.contents().filter((place, patch) => {
    place.0 == quilt_id and patch.quilter_id == quilter_id and patch.day == day
  })

  claim result == min(sewn.size(), 1 << 50)  // The store counts no higher.

  @patches.count_by(it => it.daily, (quilt_id, quilter_id, day))
}

pub spec fn State.open_sketch(self, place: (Text, Text)) -> Sketch? {
  sketch = try @sketches.row(place)
  if sketch.ending is none { sketch } else { none }
}

pub fn State.open_sketches(self, quilt_id: Str) -> List<((Text, Text), Sketch)> {
  claim every (place, sketch) in result {
    place.0 == quilt_id and identical(@open_sketch(place), some(sketch))
  }

  claim every place: (Text, Text) {
    if place.0 == quilt_id and @open_sketch(place) is not none { result.any(it => it.0 == place) }
  }

  @sketches.all_with_key(it => it.open, quilt_id).to_list()
}

pub fn State.open_by(self, quilt_id: Str, author_id: Str) -> Int {
  spec open = @sketches.contents().filter((place, sketch) => {
    place.0 == quilt_id and sketch.author_id == author_id and sketch.ending is none
  })

  claim result == min(open.size(), 1 << 50)

  @sketches.count_by(it => it.open_by, (quilt_id, author_id))
}

pub fn State.grid(self, quilt_id: Str) -> Grid { grid_in(@patches, quilt_id) }

// This is given just the patches, so a proof can tell that saving a score doesn't change the grid.
fn grid_in(patches: Patches, quilt_id: Str) -> Grid {
  claim every space: Space { result.get(space) == piece_at(patches, quilt_id, space) }

  var grid = Grid()
  for row in patches.all().under(quilt_id) {
    invariant every space: Space {
      is_to_come = _rest.rows_left().has((quilt_id, space))
      grid.get(space) == if is_to_come { none } else { piece_at(patches, quilt_id, space) }
    }

    Patch { design, quilter_id, .. } = row.value()
    grid[row.key().1] = Piece { design, quilter_id }
  }

  grid
}

pub spec fn piece_at(patches: Patches, quilt_id: Str, space: Space) -> Piece? {
  patch = try patches.row((quilt_id, space))
  Piece { design: patch.design, quilter_id: patch.quilter_id }
}

// ## What's true of all the rows

// Every open sketch can still be finished as drawn.
pub spec fn State.is_valid(self) -> Bool {
  every place: (Text, Text) {
    if @open_sketch(place) is some(sketch) {
      @fits_patches(place.0, sketch.drawing) and @fits_others(place, sketch.drawing)
    }
  }
}

pub spec fn State.fits_others(self, place: (Text, Text), drawing: Drawing) -> Bool {
  every other: (Text, Text) {
    if other.0 == place.0 and other != place and @open_sketch(other) is some(theirs) {
      can_share_a_quilt(drawing, theirs.drawing)
    }
  }
}

// Whether it has an empty space, and agrees with every patch that's sewn.
pub spec fn State.fits_patches(self, quilt_id: Str, drawing: Drawing) -> Bool {
  has_room = any space, _ in drawing.designs { @patches.row((quilt_id, space)) is none }
  has_room and every space, design in drawing.designs {
    if @patches.row((quilt_id, space)) is some(patch) { patch.design == design }
  }
}

// Whether the patch that's just been sewn in this space has neither spoiled nor finished it.
pub spec fn State.can_go_on(
  self,
  quilt_id: Str,
  drawing: Drawing,
  space: Space,
  design: Design,
) -> Bool {
  drawn = drawing.designs.get(space) else return true
  design == drawn and any other: Space {
    drawing.designs.has(other) and @patches.row((quilt_id, other)) is none
  }
}

pub spec fn can_share_a_quilt(one: Drawing, other: Drawing) -> Bool {
  one.block != other.block and every space: Space {
    if (one.designs.get(space), other.designs.get(space)) is (some(a), some(b)) { a == b }
  }
}

pub proof fn new_state_is_valid() { claim State {}.is_valid() }

// ## Saving

pub const database = saved_state.Database<State>.new()

// Users sign in with an email address that they've shown is theirs. Their session is in a cookie.
pub const store_options: saved_state.Options = saved_state.Options {
  members: members.Options {
    token_transport: :cookie,
    names: :confirmed_emails,
    // So that an admin who leaves can be removed by another.
    top_role: Role.admin.rank(),
  },
}

pub State is saved_state.Stored {
  keeps_members = true
  keeps_jobs = true
  staff_role = Role.curator.rank()  // The lowest rank for an export that takes `Staff`.

  // This runs after every change, whichever mutation, job or sign-up made it. If a rule is broken,
  // nothing is saved. A rule that has a `proved require` is also proved for every mutation.
  fn rules(before: State, after: State, edit tx: saved_state.Tx) {
    // A new table won't compile until it's listed here, as a reminder to give it rules.
    State { names: _, quilts: _, patches: _, scores: _, notes: _, sketches: _ } = after

    kept_credits = tx.keeps_rule(
      "a name in a quilt stays, and only its owner changes it",
      rules.credited_names_stay(before, after, tx),
    )
    proved require kept_credits

    kept_namers = tx.keeps_rule(
      "only a curator can set someone else's name",
      rules.curators_name_others(before, after, tx),
    )
    proved require kept_namers

    kept_lines = tx.keeps_rule(
      "a name can't reorder the text beside it",
      rules.names_keep_to_themselves(before, after),
    )
    proved require kept_lines

    kept_letters =
      tx.keeps_rule("a name has a visible letter or digit", rules.names_are_readable(before, after))
    proved require kept_letters

    kept_identities = tx.keeps_rule(
      "nobody takes a name that another account has",
      rules.names_are_not_taken(before, after, tx),
    )
    proved require kept_identities

    kept_reserve = tx.keeps_rule(
      "nobody chooses the name of a former quilter",
      rules.cleared_name_is_reserved(before, after, tx),
    )
    proved require kept_reserve

    kept_door =
      tx.keeps_rule("nobody lets themselves in", rules.curators_add_people(before, after, tx))
    proved require kept_door

    // This one depends on what the library does to accounts, which a proof can't follow.
    tx.guard_rule(
      "a member keeps their name unless they change it",
      rules.names_follow_accounts(before, after, tx),
    )

    kept_starters =
      tx.keeps_rule("only a curator starts a quilt", rules.curators_start(before, after, tx))
    proved require kept_starters

    kept_starts = tx.keeps_rule(
      "a quilt starts now, in a time zone that exists",
      rules.starts_are_real(before, after, tx),
    )
    proved require kept_starts

    kept_plans = tx.keeps_rule("a quilt's terms never change", rules.terms_stay(before, after))
    proved require kept_plans

    kept_managers = tx.keeps_rule(
      "only its curator or an admin changes a quilt",
      rules.curators_manage(before, after, tx),
    )
    proved require kept_managers

    kept_gallery =
      tx.keeps_rule("a bound quilt never changes", rules.bound_quilts_stay(before, after))
    proved require kept_gallery

    kept_bindings = tx.keeps_rule(
      "a binding says who bound the quilt, and when",
      rules.bindings_are_signed(before, after, tx),
    )
    proved require kept_bindings

    kept_work =
      tx.keeps_rule("a quilt with a patch isn't discarded", rules.sewn_quilts_stay(before, after))
    proved require kept_work

    kept_patches =
      tx.keeps_rule("the first to sew into a space keeps it", rules.patches_stay(before, after))
    proved require kept_patches

    kept_signatures = tx.keeps_rule(
      "a patch has its quilter's name and today's date",
      rules.patches_are_signed(before, after, tx),
    )
    proved require kept_signatures

    // A proof doesn't know that a `User` has an id.
    tx.guard_rule("only someone who is signed in sews", rules.quilters_are_signed_in(before, after))

    kept_fit = tx.keeps_rule("a patch fits its quilt", rules.patches_fit(before, after))
    proved require kept_fit

    kept_allowances =
      tx.keeps_rule("nobody goes over their allowance", rules.within_allowance(before, after))
    proved require kept_allowances

    kept_numbers = tx.keeps_rule(
      "patches are numbered in the order of sewing",
      rules.patches_are_numbered(before, after),
    )
    proved require kept_numbers

    kept_notes =
      tx.keeps_rule("nobody tampers with a note", rules.notes_are_genuine(before, after, tx))
    proved require kept_notes

    kept_scores = tx.keeps_rule("a score never changes", rules.scores_stay(before, after))
    proved require kept_scores

    kept_earnings =
      tx.keeps_rule("only a newly finished pattern scores", rules.scores_are_earned(before, after))
    proved require kept_earnings

    kept_patterns = tx.keeps_rule("no pattern is missed", rules.no_pattern_is_missed(before, after))
    proved require kept_patterns

    kept_authors =
      tx.keeps_rule("nobody pins in another's name", rules.sketches_are_signed(before, after, tx))
    proved require kept_authors

    tx.guard_rule("only someone who is signed in pins", rules.authors_are_signed_in(before, after))

    kept_drawings = tx.keeps_rule(
      "a sketch is a whole, symmetric block that fits its quilt",
      rules.sketches_fit(before, after),
    )
    proved require kept_drawings

    kept_pairs = tx.keeps_rule(
      "nobody has over two sketches open in a quilt",
      rules.two_sketches_each(before, after),
    )
    proved require kept_pairs

    kept_sketches = tx.keeps_rule(
      "a sketch isn't edited, and one that has ended never changes",
      rules.sketches_stay(before, after),
    )
    proved require kept_sketches

    kept_endings = tx.keeps_rule(
      "only the patch that finishes or spoils a sketch ends it",
      rules.endings_are_true(before, after),
    )
    proved require kept_endings

    kept_pins = tx.keeps_rule(
      "only its author, its quilt's curator or an admin takes down a sketch",
      rules.authors_take_down(before, after, tx),
    )
    proved require kept_pins
  }

  // This runs after the rules. A new release also runs it on all the rows that it starts with.
  fn invariants(before: State, after: State, edit checks: saved_state.Checks) {
    kept_exhibits =
      checks.keeps_rule("a bound quilt has a patch", rules.bound_quilts_have_patches(before, after))
    proved require kept_exhibits

    kept_prospects = checks.keeps_rule(
      "a sketch starts out agreeing with the quilt and its sketches",
      rules.new_sketches_can_be_finished(before, after),
    )
    proved require kept_prospects

    kept_agreement = checks.keeps_rule(
      "a sketch doesn't stay open once it's finished or spoiled",
      rules.no_ending_is_missed(before, after),
    )
    proved require kept_agreement

    kept_frames = checks.keeps_rule(
      "only an open quilt has open sketches",
      rules.open_sketches_have_open_quilts(before, after),
    )
    proved require kept_frames

    // A start has no rows `before`. For its proof, this goes through all of the saved ones.
    is_sound = before.sketches.size() > 0 or rules.all_sketches_can_be_finished(after)
    checks.guard_rule("every open sketch can be finished", is_sound)
    proved require if before.is_valid() and is_sound and checks.have_passed() { after.is_valid() }
  }
}

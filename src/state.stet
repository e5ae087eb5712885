// What the server saves. Rows are held in memory, and each change is synced to a log on disk before
// the reply is sent.
part state_reading
part state_rules
part state_validity

import time
import server/members
import server/saved_state
import server/store
import ../share/designs { Design }
import ../share/drawings { Drawing, Outcome }
import ../share/grids { Block, Grid, Piece, Space }
import ../share/patterns { Pattern }
import ../share/plans { Dedication, Plan, Title }
import ./names { UserName }
import ./roles { Role }
import ./rules

// This isn't a unique index. Names from an earlier release may be shared, and so may the two in
// names.stet that the server gives out.
pub data NameIndexes { by_key: store.Index<Text> }

pub NameIndexes is store.Indexes<Text, UserName> {
  fn add_keys(edit self, _id: Text, name: UserName) { @by_key.add(names.key(name)) }
}

// A form shows the message that follows the `where`.
pub type Note = Text where it.char_count() <= 140, "Keep your note to 140 characters."

pub data Quilt {
  title: Title,
  plan: Plan,
  curator_id: Text,
  started_at: Moment,
  binding: Binding? = none,
}

pub data Binding { binder_id: Text, bound_at: Moment, dedication: Dedication }

// A quilt is in just one of the first two. `credited` has the ids of its curator and its binder.
pub data QuiltIndexes {
  open_since: store.Index<Moment>,
  bound_at: store.Index<Moment>,
  credited: store.Index<Text>,
}

pub QuiltIndexes is store.Indexes<Text, Quilt> {
  fn add_keys(edit self, _id: Text, quilt: Quilt) {
    @credited.add(quilt.curator_id)
    binding = quilt.binding else return @open_since.add(quilt.started_at)
    @bound_at.add(binding.bound_at)
    @credited.add(binding.binder_id)
  }
}

// `day` is the date in the quilt's time zone, and `number` is 1 for the quilt's first patch.
pub data Patch { design: Design, quilter_id: Text, sewn_at: Moment, day: time.Date, number: Int }

// `daily` is by quilt, quilter and day.
pub data PatchIndexes { daily: store.Index<(Text, Text, time.Date)>, quilter: store.Index<Text> }

pub PatchIndexes is store.Indexes<(Text, Space), Patch> {
  fn add_keys(edit self, place: (Text, Space), patch: Patch) {
    @daily.add((place.0, patch.quilter_id, patch.day))
    @quilter.add(patch.quilter_id)
  }
}

pub type Patches = store.Table<(Text, Space), Patch, store.InMemory, PatchIndexes>

// A pattern is saved with its points, so a later change to the scoring won't rewrite the gallery.
pub data Score { pattern: Pattern, last_space: Space }

pub type Scores = store.Table<(Text, Block), Score>

// A sketch is open until it has an ending, and then it's kept for good.
pub data Sketch { author_id: Text, drawing: Drawing, ending: Ending? = none }

// `space` has the patch that ended it.
pub data Ending { outcome: Outcome, space: Space }

// `open` is by quilt, `open_by` by quilt and author, and `ended_at` by quilt and space.
pub data SketchIndexes {
  open: store.Index<Text>,
  open_by: store.Index<(Text, Text)>,
  ended_at: store.Index<(Text, Space)>,
  author: store.Index<Text>,
}

pub SketchIndexes is store.Indexes<(Text, Text), Sketch> {
  fn add_keys(edit self, place: (Text, Text), sketch: Sketch) {
    @author.add(sketch.author_id)
    if sketch.ending is some(ending) { return @ended_at.add((place.0, ending.space)) }
    @open.add(place.0)
    @open_by.add((place.0, sketch.author_id))
  }
}

pub type Sketches = store.Table<(Text, Text), Sketch, store.InMemory, SketchIndexes>

// Every member may see all of these rows, so none is private.
pub type State {
  // By user id. These are shown to others, and email addresses aren't.
  pub names: store.Table<Text, UserName, store.InMemory, NameIndexes> = store.Table(),
  pub quilts: store.Table<Text, Quilt, store.InMemory, QuiltIndexes> = store.Table(),  // by id

  // By quilt and space, so a space can't hold two.
  pub patches: Patches = store.Table(),

  // By quilt and block, so a block can't score twice.
  pub scores: Scores = store.Table(),

  // By quilt and space. They're kept apart from the patches, which can never change.
  pub notes: store.Table<(Text, Space), Note> = store.Table(),

  // By quilt and id, so a quilt's are in the order of pinning.
  pub sketches: Sketches = store.Table(),
}

pub State is store.Tables

// ## Saving

pub const database = saved_state.Database<State>.new()

// Users sign in with an email address that they've shown is theirs. Their session is in a cookie.
pub const store_options: saved_state.Options = saved_state.Options {
  members: members.Options {
    token_transport: :cookie,
    names: :confirmed_emails,
    // So that an admin who leaves can be removed by another.
    top_role: Role.admin.rank(),
  },
}

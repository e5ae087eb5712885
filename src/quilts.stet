// The quilts, as every member sees them.
import server/backend { User }
import ../share/designs { Design }
import ../share/grids { Block, Piece, Space }
import ../share/history { EndedSketch, Entry, patterns_of }
import ../share/patterns { Pattern }
import ../share/plans { Plan, Title }
import ../share/shown_name { ShownName }
import ../share/standings { Standing, standings }
import ./access
import ./account
import ./state { Patch, Score, State }

pub data ShownQuilt {
  key id: Text,
  title: Title,
  plan: Plan,
  curator: ShownName,
  started_at: Moment,
  label: Label?,
  history: List<Entry>,

  // The open sketches, newest first. They agree, so one map has the patches of them all.
  sketches: List<ShownSketch>,
  sketched: Map<Space, Design>,
}

pub data ShownSketch {
  key id: Text,
  author_id: Text,
  author: ShownName,
  block: Block,
  worth: Int,
  may_take_down: Bool,
}

// A quilt gets its label when it's bound.
pub data Label { binder: ShownName, bound_at: Moment, dedication: Text }

// As much of a quilt as a list needs.
pub data Summary {
  key id: Text,
  title: Title,
  plan: Plan,
  label: Label?,
  pieces: List<(Space, Piece)>,
  pattern_count: Int,
  standings: List<Standing>,
}

// `next` is what to pass as `before` for the following page, if there is one.
pub data GalleryPage { quilts: List<Summary>, next: Text? }

export query in_progress(user: User, db: State) -> List<Summary> {
  access.open_quilts(db, user).map(((id, quilt)) => summary(db, id, quilt))
}

export query gallery(user: User, db: State, before: Text?) -> GalleryPage {
  page = access.bound_quilts(db, user, before else "")
  GalleryPage { quilts: page.items.map(((id, quilt)) => summary(db, id, quilt)), next: page.next }
}

export query may_manage(user: User, db: State, id: Text) -> Bool {
  access.may_manage(user.id, user.role, access.quilt(db, user, id))
}

export query one(user: User, db: State, id: Text) -> ShownQuilt {
  shown(db, user, id, access.quilt(db, user, id))
}

fn shown(db: State, user: User, id: Str, quilt: state.Quilt) -> ShownQuilt {
  open = db.open_sketches(id)
  var sketched = Map<Space, Design>()
  for (_, sketch) in open {
    for space, design in sketch.drawing.designs { sketched[space] = design }
  }

  ShownQuilt {
    id,
    title: quilt.title,
    plan: quilt.plan,
    curator: account.name_of(db, quilt.curator_id),
    started_at: quilt.started_at,
    label: label_of(db, quilt),
    history: history_of(db, id),
    sketches: open.reversed().map(((place, sketch)) => ShownSketch {
      id: place.1,
      author_id: sketch.author_id,
      author: account.name_of(db, sketch.author_id),
      block: sketch.drawing.block,
      worth: sketch.drawing.worth(),
      may_take_down: access.may_take_down(user.id, user.role, quilt, sketch),
    }),
    sketched,
  }
}

fn summary(db: State, id: Str, quilt: state.Quilt) -> Summary {
  entries = history_of(db, id)
  Summary {
    id,
    title: quilt.title,
    plan: quilt.plan,
    label: label_of(db, quilt),
    pieces: entries.map(entry => (entry.space, entry.piece)),
    pattern_count: patterns_of(entries).size,
    standings: standings(entries),
  }
}

fn label_of(db: State, quilt: state.Quilt) -> Label? {
  claim (result is none) == (quilt.binding is none)
  claim if (result, quilt.binding) is (some(label), some(binding)) {
    (label.bound_at, label.dedication) == (binding.bound_at, binding.dedication)
      and Str(label.binder) == (db.names.row(binding.binder_id) else "")
  }

  state.Binding { binder_id, bound_at, dedication } = try quilt.binding
  Label { binder: account.name_of(db, binder_id), bound_at, dedication }
}

fn history_of(db: State, id: Str) -> List<Entry> {
  // Each of the quilt's patches comes once, in the order of their numbers.
  claim result.all_distinct(entry => entry.space)
  claim every i in 1..result.size { result[i - 1].number <= result[i].number }
  claim every space: Space {
    if db.patches.row((id, space)) is not none { result.any(entry => entry.space == space) }
  }

  claim every entry in result { is_as_saved(db, id, entry) }
  claim every entry in result {
    identical(entry.patterns, finished_at(scores_of(db, id), entry.space))
  }

  scores = scores_of(db, id)
  var finished = by_last_space(scores), entries = List<Entry>()
  for row in db.patches.all().under(id) {
    invariant entries.all_distinct(entry => entry.space)
    invariant every entry in entries { not _rest.rows_left().has((id, entry.space)) }
    invariant every entry in entries { is_as_saved(db, id, entry) }
    invariant every entry in entries { identical(entry.patterns, finished_at(scores, entry.space)) }
    invariant every other: Space {
      if _rest.rows_left().has((id, other)) {
        identical(finished.get(other) else [], finished_at(scores, other))
      }
    }

    invariant every sewn: Space {
      if db.patches.row((id, sewn)) is not none and not _rest.rows_left().has((id, sewn)) {
        entries.any(entry => entry.space == sewn)
      }
    }

    space = row.key().1
    entries.push(entry_of(db, id, space, row.value(), finished.swap_remove(space) else []))
  }

  entries.sort_by(entry => entry.number)
  entries
}

fn entry_of(db: State, id: Str, space: Space, patch: Patch, take patterns: List<Pattern>) -> Entry {
  proved require db.patches.row((id, space)) == patch
  claim is_as_saved(db, id, result) and result.space == space
  claim identical(result.patterns, old patterns)

  Entry {
    number: patch.number,
    space,
    piece: Piece { design: patch.design, quilter_id: patch.quilter_id },
    quilter: account.name_of(db, patch.quilter_id),
    sewn_at: patch.sewn_at,
    note: db.notes.get((id, space)),
    patterns,
    sketches: ended_at(db, id, space),
  }
}

fn ended_at(db: State, id: Str, space: Space) -> List<EndedSketch> {
  db.sketches.all_with_key(it => it.ended_at, (id, space)).values().map(sketch => EndedSketch {
    author: account.name_of(db, sketch.author_id),
    block: sketch.drawing.block,
    outcome: (sketch.ending else panic("only a sketch that has ended is in this index")).outcome,
  })
}

spec fn is_as_saved(db: State, id: Str, entry: Entry) -> Bool {
  opaque

  patch = db.patches.row((id, entry.space)) else return false
  entry.piece == Piece { design: patch.design, quilter_id: patch.quilter_id }
    and (entry.number, entry.sewn_at) == (patch.number, patch.sewn_at)
    and Str(entry.quilter) == (db.names.row(patch.quilter_id) else "")
    and entry.note == db.notes.row((id, entry.space))
}

// A quilt's scores, smallest first.
fn scores_of(db: State, id: Str) -> List<Score> {
  claim result.size == db.scores.count_under(id)
  claim every score in result {
    any place: (Text, Block) {
      place.0 == id and identical(db.scores.row(place), some(score))
    }
  }

  claim every block: Block {
    if db.scores.row((id, block)) is some(saved) {
      any score in result { identical(score, saved) }
    }
  }

  db.scores.all().under(id).values().sorted_by(score => score.pattern.block.size)
}

fn by_last_space(scores: [Score]) -> Map<Space, List<Pattern>> {
  claim every space: Space {
    identical(result.get(space) else [], finished_at(scores, space))
  }

  var finished = Map<Space, List<Pattern>>()
  for done, score in scores {
    invariant every space: Space {
      identical(finished.get(space) else [], finished_at(scores[..done], space))
    }

    finished.get_or_insert(score.last_space, []).push(score.pattern)
  }

  finished
}

spec fn finished_at(scores: [Score], space: Space) -> [Pattern] {
  scores.filter(score => score.last_space == space).map(score => score.pattern)
}

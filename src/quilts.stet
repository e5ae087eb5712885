// The quilts, as every member sees them.
import server/backend { User }
import ../share/grids { Piece, Space }
import ../share/history { Entry, patterns_of }
import ../share/patterns { Pattern }
import ../share/plans { Plan, Title }
import ../share/standings { Standing, standings }
import ./access
import ./account
import ./state { State }

pub data ShownQuilt {
  key id: Text,
  title: Title,
  plan: Plan,
  curator: Text,
  started_at: Moment,
  label: Label?,
  history: List<Entry>,
}

// A quilt gets its label when it's bound.
pub data Label { binder: Text, bound_at: Moment, dedication: Text }

// As much of a quilt as a list needs.
pub data Summary {
  key id: Text,
  title: Title,
  plan: Plan,
  label: Label?,
  pieces: List<(Space, Piece)>,
  pattern_count: Int,
  standings: List<Standing>,
}

// `next` is what to pass as `before` for the following page, if there is one.
pub data GalleryPage { quilts: List<Summary>, next: Text? }

export query in_progress(user: User, db: State) -> List<Summary> {
  access.open_quilts(db, user).map(((id, quilt)) => summary(db, id, quilt))
}

export query gallery(user: User, db: State, before: Text?) -> GalleryPage {
  page = access.bound_quilts(db, user, before else "")
  GalleryPage { quilts: page.items.map(((id, quilt)) => summary(db, id, quilt)), next: page.next }
}

export query may_manage(user: User, db: State, id: Text) -> Bool {
  access.may_manage(user.id, user.role, access.quilt(db, user, id))
}

export query one(user: User, db: State, id: Text) -> ShownQuilt {
  shown(db, id, access.quilt(db, user, id))
}

fn shown(db: State, id: Str, quilt: state.Quilt) -> ShownQuilt {
  ShownQuilt {
    id,
    title: quilt.title,
    plan: quilt.plan,
    curator: account.name_of(db, quilt.curator_id),
    started_at: quilt.started_at,
    label: label_of(db, quilt),
    history: history_of(db, id),
  }
}

fn summary(db: State, id: Str, quilt: state.Quilt) -> Summary {
  entries = history_of(db, id)
  Summary {
    id,
    title: quilt.title,
    plan: quilt.plan,
    label: label_of(db, quilt),
    pieces: entries.map(entry => (entry.space, entry.piece)),
    pattern_count: patterns_of(entries).size,
    standings: standings(entries),
  }
}

fn label_of(db: State, quilt: state.Quilt) -> Label? {
  state.Binding { binder_id, bound_at, dedication } = try quilt.binding
  Label { binder: account.name_of(db, binder_id), bound_at, dedication }
}

fn history_of(db: State, id: Str) -> List<Entry> {
  var finished = Map<Space, List<Pattern>>()
  for score in db.scores.all().under(id).values().sorted_by(score => score.pattern.block.size) {
    finished.get_or_insert(score.last_space, []).push(score.pattern)
  }

  var entries = List<Entry>()
  for row in db.patches.all().under(id) {
    (space, patch) = (row.key().1, row.value())
    entries.push(Entry {
      number: patch.number,
      space,
      piece: Piece { design: patch.design, quilter_id: patch.quilter_id },
      quilter: account.name_of(db, patch.quilter_id),
      sewn_at: patch.sewn_at,
      note: db.notes.get((id, space)),
      patterns: finished.swap_remove(space) else [],
    })
  }

  entries.sort_by(entry => entry.number)
  entries
}

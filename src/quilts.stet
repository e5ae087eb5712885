// The quilts, as every member sees them.
import server/backend { User }
import ../share/grids { Piece, Space }
import ../share/history { Entry }
import ../share/patterns { Pattern }
import ../share/plans { Plan, Title }
import ./access
import ./account
import ./state { State }

pub data ShownQuilt {
  key id: Text,
  title: Title,
  plan: Plan,
  curator: Text,
  started_at: Moment,
  history: List<Entry>,
}

export query in_progress(user: User, db: State) -> List<ShownQuilt> {
  access.open_quilts(db, user).map(((id, quilt)) => shown(db, id, quilt))
}

export query one(user: User, db: State, id: Text) -> ShownQuilt {
  shown(db, id, access.quilt(db, user, id))
}

fn shown(db: State, id: Str, quilt: state.Quilt) -> ShownQuilt {
  ShownQuilt {
    id,
    title: quilt.title,
    plan: quilt.plan,
    curator: account.name_of(db, quilt.curator_id),
    started_at: quilt.started_at,
    history: history_of(db, id),
  }
}

fn history_of(db: State, id: Str) -> List<Entry> {
  var finished = Map<Space, List<Pattern>>()
  for score in db.scores.all().under(id).values().sorted_by(score => score.pattern.block.size) {
    finished.get_or_insert(score.last_space, []).push(score.pattern)
  }

  var entries = List<Entry>()
  for row in db.patches.all().under(id) {
    (space, patch) = (row.key().1, row.value())
    entries.push(Entry {
      number: patch.number,
      space,
      piece: Piece { design: patch.design, sewer_id: patch.sewer_id },
      sewer: account.name_of(db, patch.sewer_id),
      sewn_at: patch.sewn_at,
      patterns: finished.swap_remove(space) else [],
    })
  }

  entries.sort_by(entry => entry.number)
  entries
}

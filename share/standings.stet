// Each quilter's score in one quilt.
import fields
import ./history { Entry, names_in, patterns_of }
import ./patterns { Pattern }

pub data Standing {
  key id: Text,
  place: Int = 1,
  name: Text,
  patches: Int,
  patterns: Int,
  points: Int,
}

pub Standing is fields.Fields

// Everyone who has sewn, with the most points first. Ties are listed in the order of joining in.
pub fn standings(history: [Entry]) -> List<Standing> {
  scored = patterns_of(history)
  ranked(names_in(history).map((id, name) => Standing {
    id,
    name,
    patches: history.count(entry => entry.piece.quilter_id == id),
    patterns: scored.count(pattern => pattern.shares.has(id)),
    points: scored.sum(pattern => pattern.points_for(id)),
  }))
}

fn ranked(quilters: [Standing]) -> List<Standing> {
  quilters
    .map(one => Standing { ..one, place: 1 + quilters.count(other => other.points > one.points) })
    .sorted_by(one => one.place)
}

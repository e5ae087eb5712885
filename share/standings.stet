// Each quilter's score in one quilt.
import fields
import ./history { Entry, names_in, patterns_of }
import ./patterns { Pattern }
import ./shown_name { ShownName }

pub data Standing {
  key id: Text,
  place: Int = 1,
  name: ShownName,
  patches: Int,
  patterns: Int,
  points: Int,
}

pub Standing is fields.Fields

// Everyone who has sewn, with the most points first. Ties are listed in the order of joining in.
pub fn standings(history: [Entry]) -> List<Standing> {
  claim result.all_distinct(one => one.id)
  claim every entry in history { result.any(one => one.id == entry.piece.quilter_id) }
  claim every one in result {
    history.any(entry => entry.piece.quilter_id == one.id and entry.quilter == one.name)
  }

  claim every one in result { adds_up(history, one) }
  claim is_ranked(result) and only_points_matter(result)

  scored = patterns_of(history)
  quilters = names_in(history).map((id, name) => totals_of(history, scored, id, name))

  // Everyone is here at most once, since a Map's keys differ.
  prove quilters.all_distinct(one => one.id)

  // Nobody is missing either, and ranking keeps both of those true.
  prove every entry in history { quilters.any(one => one.id == entry.piece.quilter_id) }
  ranked(quilters)
}

spec fn adds_up(history: [Entry], one: Standing) -> Bool {
  scored = history.flat_map(entry => entry.patterns)
  one.patches == history.count(entry => entry.piece.quilter_id == one.id)
    and one.patterns == scored.count(pattern => pattern.shares.has(one.id))
    and one.points == scored.sum(pattern => pattern.rate * (pattern.shares.get(one.id) else 0))
}

// The most points come first, and a place is one more than the number of people who are ahead.
spec fn is_ranked(listed: [Standing]) -> Bool {
  is_in_order = every i in 1..listed.size { listed[i - 1].points >= listed[i].points }
  is_in_order and every one in listed { one.place == 1 + ahead_of(listed, one.points) }
}

spec fn ahead_of(listed: [Standing], points: Int) -> Int {
  listed.count(other => other.points > points)
}

// More points always get a better place, and nothing else does.
spec fn only_points_matter(listed: [Standing]) -> Bool {
  every one in listed {
    every other in listed { (one.place < other.place) == (one.points > other.points) }
  }
}

fn totals_of(history: [Entry], scored: [Pattern], id: Str, name: ShownName) -> Standing {
  proved require identical(scored, history.flat_map(entry => entry.patterns))
  claim result.id == id and result.name == name and adds_up(history, result)

  Standing {
    id,
    name,
    patches: history.count(entry => entry.piece.quilter_id == id),
    patterns: scored.count(pattern => pattern.shares.has(id)),
    points: scored.sum(pattern => pattern.points_for(id)),
  }
}

fn ranked(quilters: [Standing]) -> List<Standing> {
  claim is_ranked(result) and only_points_matter(result)

  // Only the places and the order change.
  claim every one in result {
    quilters.any(given => one == Standing { ..given, place: one.place })
  }

  claim every given in quilters { result.any(one => one.id == given.id) }
  claim if quilters.all_distinct(one => one.id) { result.all_distinct(one => one.id) }

  prove every one in quilters {
    every other in quilters {
      if one.points > other.points {
        ahead_of(quilters, one.points) < ahead_of(quilters, other.points)
      }
    }
  } by {
    fewer_are_ahead_of_more(quilters, one.points, other.points)
  }

  placed = quilters.map(one => Standing {
    ..one,
    place: 1 + quilters.count(other => other.points > one.points),
  })

  prove every i, one in placed { one.id == quilters[i].id }
  prove if quilters.all_distinct(one => one.id) { placed.all_distinct(one => one.id) }
  placed.sorted_by(one => one.place)
}

proof fn fewer_are_ahead_of_more(listed: [Standing], more: Int, fewer: Int) {
  require more > fewer
  claim ahead_of(listed, more) + listed.count(one => one.points == more) <= ahead_of(listed, fewer)
}

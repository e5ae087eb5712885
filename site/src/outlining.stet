// Which patterns are outlined. A good quilt has so many that outlining them all would hide it.
import ../../share/patterns { Pattern }

const handful = 5

pub table Outlining | label: Str {
  newest            | "Newest"
  best              | "Best"
  every_one         | "All"
  off               | "Off"
}

// `patterns` has the oldest first.
pub fn Outlining.pick(self, patterns: [Pattern]) -> List<Pattern> {
  first = max(patterns.size - handful, 0)
  match self {
    :newest => patterns[first..]
    :best => patterns.sorted_by(pattern => pattern.points())[first..]
    :every_one => patterns
    :off => []
  }
}

pub view OutliningChoice(edit chosen: Outlining) {
  <div class="row" style.--gap=".5rem">
    <span class="muted">"Outlines"</span>
    <div class="segmented" role="group" aria-label="Outlines">
      for outlining in Outlining.all {
        <button aria-pressed={outlining == @chosen} on.click={@chosen = outlining}>
          {outlining.label}
        </button>
      }
    </div>
  </div>
}

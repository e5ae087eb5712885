// Hints about where the reader could score.
import ../../share/grids { Space }
import ./cloth { unit }
import ./wording

pub view HintSwitch(edit is_on: Bool, hints: [Space]) {
  <label>
    <input type="checkbox" role="switch" checked={edit @is_on}/>"Show where I could score"
  </label>
  <p role="status" class="muted" class.sr-only={not @is_on or not hints.is_empty()}>
    if @is_on and hints.is_empty() {
      "Nowhere yet, so set something up for a colleague."
    } else {
      {hints.map(space => wording.place(space)).join(". ")}
    }
  </p>
}

// This is drawn on the quilt.
pub view Sparkles(hints: [Space]) {
  for space in hints key space {
    <path
      class="sparkle"
      transform="translate({space.column * unit} {space.row * unit})"
      d="M20 9q1.5 9.5 11 11q-9.5 1.5-11 11q-1.5-9.5-11-11q9.5-1.5 11-11z"
    />
  }
}

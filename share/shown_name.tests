// A character of each kind that matters to Unicode's bidirectional algorithm (UAX #9). Arabic's
// digits count as right to left, since they turn round the spaces and commas between them.
type Kind =
  | left_to_right
  | neutral
  | right_to_left
  | isolate
  | end_of_isolate
  | embedding
  | paragraph

const samples: [(Char, Kind)] = [
  ('B', :left_to_right),
  ('李', :left_to_right),
  ('\u{200e}', :left_to_right),
  ('1', :neutral),
  (' ', :neutral),
  ('(', :neutral),
  ('\u{200d}', :neutral),
  ('ש', :right_to_left),
  ('م', :right_to_left),
  ('٣', :right_to_left),
  ('\u{61c}', :right_to_left),    // the Arabic letter mark
  ('\u{7ca}', :right_to_left),    // N'Ko
  ('\u{8a0}', :right_to_left),    // extended Arabic
  ('\u{200f}', :right_to_left),   // the right-to-left mark
  ('\u{fb1d}', :right_to_left),   // Hebrew's presentation forms
  ('\u{fefc}', :right_to_left),   // Arabic's
  ('\u{10900}', :right_to_left),  // Phoenician
  ('\u{1e900}', :right_to_left),  // Adlam
  ('\u{2066}', :isolate),
  ('\u{2067}', :isolate),
  ('\u{2068}', :isolate),
  ('\u{2069}', :end_of_isolate),
  ('\u{202a}', :embedding),
  ('\u{202b}', :embedding),
  ('\u{202d}', :embedding),
  ('\u{202e}', :embedding),
  ('\n', :paragraph),
  ('\r', :paragraph),
  ('\u{1c}', :paragraph),
  ('\u{1e}', :paragraph),
  ('\u{85}', :paragraph),
  ('\u{2029}', :paragraph),
]

fn kind_of(c: Char) -> Kind { (samples.first_where(it => it.0 == c) else never).1 }

// Whether the rest of a left-to-right line is laid out as it would be round a Latin word.
fn keeps_to_itself(text: Str) -> Bool {
  var depth = 0
  for c in text.chars {
    match kind_of(c) {
      :left_to_right | :neutral => {}
      :right_to_left | :embedding => if depth == 0 { return false }
      :isolate => depth += 1
      :end_of_isolate => depth = max(depth - 1, 0)
      :paragraph => if depth > 0 { return false }
    }
  }

  depth == 0
}

fn letters(text: Str) -> List<Char> {
  text.chars.list()
    .filter(c => c != ' ' and kind_of(c) is :left_to_right | :neutral | :right_to_left)
}

fn check_shown(picks: [Int]) {
  spelling = picks.map(pick => "{samples[pick % samples.size].0}").join("")
  shown: Text = "{ShownName(spelling)}"
  expect keeps_to_itself(shown) and letters(shown) == letters(spelling)
}

test "a name is shown whole, and can't reorder its line" (picks: List<u8>) {
  check_shown(picks.map(pick => Int(pick)))
}

test "nor can any name of two characters" {
  for first in 0..samples.size {
    for second in 0..samples.size { check_shown([first, second]) }
  }
}

test "a name that's all left to right is shown just as it's spelled" {
  spelling: Text = each("Ann", "Bo 1", "Zoë (HR)", "李明", "रानी")
  expect "{ShownName(spelling)}" == spelling
}

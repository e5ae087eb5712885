// How a person's name is shown without disturbing what's beside it. src/names.stet says which names
// are accepted, and when a name has which type.

// Writing one in a string or in markup goes through `text`. `Text(name)` is its spelling, which is
// for comparing or editing it.
pub type ShownName = distinct Text

// A browser lays out what's between these in its own direction, as if it were one word of the line.
// They're characters and not a <bdi>, so that they also work in a question, a toast or a refusal.
const isolate = "\u{2068}"
const end_of_isolate = "\u{2069}"

pub ShownName is Shown {
  fn text(self) -> Text {
    // Whatever could end the isolate early, or keep it from ending, goes first.
    var tamed = ""
    for c in Str(self).chars {
      if not is_direction_control(c) {
        tamed.push_char(if ends_a_paragraph(c) { ' ' } else { c })
      }
    }

    if tamed.chars.any(is_right_to_left) { "{isolate}{tamed}{end_of_isolate}" } else { tamed }
  }
}

// Unicode's embeddings, overrides and isolates, whose effect on the direction of writing runs on
// past a name's end.
pub fn is_direction_control(c: Char) -> Bool {
  c is '\u{202a}'..='\u{202e}' | '\u{2066}'..='\u{2069}'
}

fn ends_a_paragraph(c: Char) -> Bool {
  c is '\n' | '\r' | '\u{1c}'..='\u{1e}' | '\u{85}' | '\u{2029}'
}

// These are whole ranges that Unicode keeps for such scripts, so they cover its later versions too.
table is_right_to_left(c: Char) -> Bool {
  '\u{590}'..='\u{8ff}'     => true  // Hebrew, Arabic, Syriac and their neighbors
  '\u{200f}'                => true  // the right-to-left mark
  '\u{fb1d}'..='\u{fdff}'   => true  // presentation forms
  '\u{fe70}'..='\u{feff}'   => true  // more of those
  '\u{10800}'..='\u{10fff}' => true  // mostly ancient scripts
  '\u{1e800}'..='\u{1efff}' => true  // Adlam and others
  else                      => false
}

// What makes a name readable, and when two spellings are the same name.
import unicode

// An admin who is added as the server starts is called this, even if someone else is.
pub const for_new_admin = "Admin"

// Nobody can choose this. It's kept for people whose names have been cleared.
pub const cleared = "Former quilter"

// Two names are the same if their keys are. Case, spaces and invisible characters don't count, and
// accents and vowel signs do.
pub fn key(name: Str) -> Text {
  // These go first, since one between a letter and its accent would keep the two from combining.
  var visible = ""
  for c in name.chars {
    if not is_invisible(c) { visible.push_char(c) }
  }

  unicode.name_key(visible)
}

pub fn is_readable(name: Str) -> Bool {
  name.chars.any(c => (unicode.is_letter(c) or unicode.is_digit(c)) and not is_invisible(c))
}

fn is_invisible(c: Char) -> Bool {
  c.is_space()
    or unicode.is_default_ignorable(c)
    or unicode.category(c) is :control | :format
    or is_drawn_blank(c)
}

// Unicode counts these as ordinary symbols, letters or marks, though they have no ink.
table is_drawn_blank(c: Char) -> Bool {
  '\u{2800}'  => true  // Braille's blank pattern
  '\u{fffc}'  => true  // the stand-in for an embedded object
  '\u{13441}' => true  // the full blank of Egyptian hieroglyphs
  '\u{13442}' => true  // their half blank
  '\u{16fe4}' => true  // Khitan's filler
  '\u{1d159}' => true  // music's null notehead
  else        => false
}

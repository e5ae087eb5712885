// All that makes a name acceptable, and when two spellings are the same name.
//
// A name has one of three types:
// - UserName, as it's typed into a form and saved.
// - ShownName, from share/shown_name.stet, wherever it's sent to be shown or is put in a message.
//   `account.name_of` makes one.
// - Str or Text, where only its spelling matters, as when it's checked or compared.
import calls
import unicode
import ../share/shown_name { is_direction_control }
import ./state { State }

// The rest of the conditions are in `check`, and not in this `where`, so that a name that an
// earlier release saved can still be read and changed.
pub type UserName = Text
  where not it.is_blank() and it.char_count() <= 100, "Enter a name of up to 100 characters."

// An admin who is added as the server starts is called this, even if someone else is.
pub const for_new_admin = "Admin"

// Nobody can choose this. It's kept for people whose names have been cleared.
pub const cleared = "Former quilter"

// Refuses a name that this account may not be given. Keeping the one that it has, letter for
// letter, takes nothing from anyone, even if an earlier release let someone else have it too.
pub fn check(db: State, user_id: Str, name: Str) {
  spec is_free = every id: Text {
    if id != user_id and db.names.row(id) is some(theirs) { key(theirs) != key(name) }
  }

  claim succeeds
    == (not has_direction_control(name)
      and is_readable(name)
      and key(name) != key(cleared)
      and (is_free or db.names.row(user_id) == name))

  if has_direction_control(name) {
    fail calls.invalid("That name has a hidden character. Type it afresh.", field: "name")
  }

  if not is_readable(name) {
    fail calls.invalid("A name needs a letter or a digit that people can see.", field: "name")
  }

  if key(name) == key(cleared) {
    fail calls.invalid("That name is kept for people who have left.", field: "name")
  }

  if db.names.get(user_id) != name and db.is_anothers_name(user_id, name) {
    fail calls.invalid("Someone else already has that name.", field: "name")
  }
}

// Two names are the same if their keys are. Case, spaces and invisible characters don't count, and
// accents and vowel signs do.
pub fn key(name: Str) -> Text {
  // These go first, since one between a letter and its accent would keep the two from combining.
  var visible = ""
  for c in name.chars {
    if not is_invisible(c) { visible.push_char(c) }
  }

  unicode.name_key(visible)
}

pub fn is_readable(name: Str) -> Bool {
  name.chars.any(c => (unicode.is_letter(c) or unicode.is_digit(c)) and not is_invisible(c))
}

// A ShownName leaves these out, so a name that had one wouldn't be shown as it's spelled.
pub fn has_direction_control(name: Str) -> Bool { name.chars.any(is_direction_control) }

fn is_invisible(c: Char) -> Bool {
  c.is_space()
    or unicode.is_default_ignorable(c)
    or unicode.category(c) is :control | :format
    or is_drawn_blank(c)
}

// Unicode counts these as ordinary symbols, letters or marks, though they have no ink.
table is_drawn_blank(c: Char) -> Bool {
  '\u{2800}'  => true  // Braille's blank pattern
  '\u{fffc}'  => true  // the stand-in for an embedded object
  '\u{13441}' => true  // the full blank of Egyptian hieroglyphs
  '\u{13442}' => true  // their half blank
  '\u{16fe4}' => true  // Khitan's filler
  '\u{1d159}' => true  // music's null notehead
  else        => false
}

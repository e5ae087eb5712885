// A person's name, as it's shown.

// A name is only put in a sentence or on the page through `text`. `Text(name)` is its spelling,
// which is for comparing or editing it.
pub type Name = distinct Text

pub Name is Shown {
  fn text(self) -> Text { Text(self) }
}

// The colors that quilts are made of. Each has a name, so that people can talk about it and a
// screen reader can say it.
pub table Fabric | label: Str | color: Literal {
  linen          | "Linen"    | "#f5ead3"
  marigold       | "Marigold" | "#e9b040"
  rust           | "Rust"     | "#cf6a32"
  cherry         | "Cherry"   | "#ab2f3c"
  rose           | "Rose"     | "#eba9a4"
  plum           | "Plum"     | "#6d3a68"
  indigo         | "Indigo"   | "#293f73"
  sky            | "Sky"      | "#9dc5e0"
  teal           | "Teal"     | "#25848a"
  sage           | "Sage"     | "#aec29a"
  forest         | "Forest"   | "#35603f"
  charcoal       | "Charcoal" | "#36333a"
}

pub type Palette = List<Fabric>
  where 2 <= it.size <= 6 and has_no_repeats(it), "Choose from 2 to 6 different colors."

pub fn has_no_repeats(fabrics: [Fabric]) -> Bool {
  fabrics.all(fabric => fabrics.count(other => other == fabric) == 1)
}

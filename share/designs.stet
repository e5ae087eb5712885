// What one patch looks like.
import ./fabrics { Fabric }

// A rising seam runs from the bottom left corner to the top right, and a falling one the other way.
pub type Cut = plain | rising | falling

// `upper` is the fabric along the top edge, and `lower` the one along the bottom. The `where`
// leaves just one way to write each look, so two designs look the same only if they're equal.
pub data Design { cut: Cut, upper: Fabric, lower: Fabric }
  where (cut == :plain) == (upper == lower), "A square has one color, and triangles have two."

pub type Edge = top | right | bottom | left

pub fn plain(fabric: Fabric) -> Design { Design { cut: :plain, upper: fabric, lower: fabric } }

// Two triangles of the same fabric make a plain square.
pub fn pieced(cut: Cut, upper: Fabric, lower: Fabric) -> Design {
  if cut == :plain or upper == lower { plain(upper) } else { Design { cut, upper, lower } }
}

// Each edge belongs wholly to one triangle.
pub fn Design.along(self, edge: Edge) -> Fabric {
  match (edge, @cut) {
    (:top, _) | (:left, :rising) | (:right, :falling) => @upper
    else => @lower
  }
}

// This is why comparing edges is enough to tell whether two patches look the same.
pub proof fn edges_tell_designs_apart(a: Design, b: Design) {
  claim (a == b) == (every edge: Edge { a.along(edge) == b.along(edge) })
}

pub fn Design.is_made_of(self, palette: [Fabric]) -> Bool {
  claim result == (every edge: Edge { palette.has(@along(edge)) })

  palette.has(@upper) and palette.has(@lower)
}

pub fn Design.description(self) -> Text {
  match @cut {
    :plain => "plain {@upper.name}"
    :rising => "{@upper.name} top left, {@lower.name} bottom right"
    :falling => "{@upper.name} top right, {@lower.name} bottom left"
  }
}

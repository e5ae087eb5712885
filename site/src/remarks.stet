// What a screen reader hears of a space, apart from what's sewn there.
import ../../share/designs { Design }
import ../../share/drawings { Drawing }
import ../../share/grids { Space }
import ./draft { Ground }

// `scraps` are the sketched patches that are on show. The reader's own drawing lies over them.
pub fn remarks_for(
  scraps: Map<Space, Design>,
  drawing: Drawing?,
  ground: Ground,
) -> Map<Space, Text> {
  var remarks = if drawing is some(own) { remarks_on(own, ground) } else { Map<Space, Text>() }
  for space, design in scraps {
    if not remarks.has(space) { remarks[space] = "sketched as {design.description()}" }
  }

  remarks
}

fn remarks_on(drawing: Drawing, ground: Ground) -> Map<Space, Text> {
  Map.of(drawing.block.spaces(), space => {
    design = drawing.designs.get(space) else return (space, "blank in your drawing")
    if ground.get(space) is some(there) and there != design {
      return (space, "drawn as {design.description()}, but has to be {there.description()}")
    }

    (space, "drawn as {design.description()}")
  })
}

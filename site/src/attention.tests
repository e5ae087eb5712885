import ../../share/grids { at }

fn after(events: [Event]) -> Attention {
  var attention = Attention()
  for event in events { attention.follow(event) }
  attention
}

const bo = Spotlight.quilter("bo")

test "a patch that's saved late only ends the aim at its own space" {
  expect after([:aim(at(1, 1)), :sewn(at(1, 1))]).activity == Activity.looking(at(1, 1))
  expect after([:aim(at(1, 1)), :aim(at(2, 2)), :sewn(at(1, 1))]).target() == at(2, 2)
  expect after([:aim(at(1, 1)), :draw, :sewn(at(1, 1))]).activity == Activity.drawing(none)
}

test "showing something leaves the reader's aim or drawing as it was" {
  start: Event = each(:aim(at(1, 1)), :draw, :point_out(at(1, 1)))
  expect after([start, :pick(bo)]).activity == after([start]).activity
  expect after([start, :pick(bo), each(Event.pick(bo), :lose_row)]) == after([start])
}

test "the spotlight outlasts a saved patch and a closed drawing, but not a press on the quilt" {
  expect after([:pick(bo), each(Event.sewn(at(1, 1)), :stop_drawing)]).spotlight == bo
  press: Event = each(:aim(at(1, 1)), :draw, :point_out(at(1, 1)))
  expect after([:pick(bo), press]).spotlight is none
}

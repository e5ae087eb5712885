// What the reader of a quilt is doing, and what they've asked to be shown. Views only report an
// Event, and the two functions at the end say what each one changes.
import ../../share/grids { Space }
import ./spotlight { Spotlight }

// Any activity can go with any spotlight, or with none.
pub type Attention {
  pub readonly activity: Activity = :looking(none),
  pub readonly spotlight: Spotlight? = none,
}

// The space that they're aiming at was empty when they chose it, but may have been filled since.
// The reader of a bound quilt is always looking.
pub type Activity = looking(pointed_out: Space?) | aiming(Space) | drawing(pointed_out: Space?)

pub type Event =
  | point_out(Space)  // They find a patch from the journal, or press a space that they can't sew.
  | aim(Space)        // They press a space that they can sew.
  | sewn(Space)       // Their patch has been saved, perhaps after they've moved on.
  | draw              // They open their drawing, or press the quilt while it's open.
  | stop_drawing      // They close it or pin it.
  | pick(Spotlight)   // They press a sketch, a pattern or a quilter in a list.
  | lose_row          // They change tab, or what's shown leaves its list.

pub fn Attention.new() -> Attention { Attention {} }

pub fn Attention.follow(edit self, event: Event) {
  @activity = activity_after(@activity, event)
  @spotlight = spotlight_after(@spotlight, event)
}

pub fn Attention.is_drawing(self) -> Bool { @activity is :drawing(_) }

// The space that's marked on the quilt.
pub fn Attention.chosen(self) -> Space? {
  match @activity {
    :looking(pointed_out) | :drawing(pointed_out) => pointed_out
    :aiming(space) => space
  }
}

// Where they mean to sew.
pub fn Attention.target(self) -> Space? {
  if @activity is :aiming(space) { space } else { none }
}

fn activity_after(activity: Activity, event: Event) -> Activity {
  match event {
    :point_out(space) => if activity is :drawing(_) { :drawing(space) } else { :looking(space) }
    :aim(space) => :aiming(space)
    :sewn(space) => if activity == Activity.aiming(space) { :looking(space) } else { activity }
    :draw => :drawing(none)
    :stop_drawing => :looking(none)
    :pick(_) | :lose_row => activity
  }
}

fn spotlight_after(lit: Spotlight?, event: Event) -> Spotlight? {
  match event {
    :pick(picked) => if lit == picked { none } else { picked }
    :point_out(_) | :aim(_) | :draw | :lose_row => none
    :sewn(_) | :stop_drawing => lit
  }
}

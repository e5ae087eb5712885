// What a curator chooses for a quilt. A form shows the message that follows each `where`.
import ./fabrics { Palette }

pub const max_side = 16

pub type Title = Text
  where not it.is_blank() and it.char_count() <= 60, "Enter a title of up to 60 characters."

pub type Dedication = Text where it.char_count() <= 200, "Keep it to 200 characters."
pub type Side = Int where 4 <= it <= max_side, "Choose a number from 4 to 16."
pub type Allowance = Int where 1 <= it <= 12, "Choose a number from 1 to 12."

// The terms of play. `allowance` is how many patches each person may sew in a day, which ends at
// midnight in `time_zone`.
pub data Plan { rows: Side, columns: Side, palette: Palette, allowance: Allowance, time_zone: Text }

pub fn Plan.space_count(self) -> Int { @rows * @columns }

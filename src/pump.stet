// What the motor's load says about the pump, going by its data sheet and the affinity laws.
import ./hardware { Reading }

// The watts that the pump takes at 50 Hz when it's full of water but moving none.
pub type Shutoff = Int where 600 <= it <= 1000
pub const data_sheet_shutoff: Shutoff = 800

// The power rises with the flow. Spinning in air takes about 45% of the shutoff power for that
// speed, and lifting water at a working speed takes at least 150%.
pub type Load = air | no_flow | flow

pub fn classify(reading: Reading, shutoff: Shutoff) -> Load {
  // Power goes with the cube of the speed. Both sides are multiplied by 50³ to stay whole.
  actual = reading.watts * 125_000
  at_shutoff = shutoff * reading.hertz * reading.hertz * reading.hertz
  if 100 * actual < 70 * at_shutoff { return :air }
  if 100 * actual < 125 * at_shutoff { :no_flow } else { :flow }
}

test classify {
  Reading { hertz: 50, watts: 559 }, 800  => :air
  Reading { hertz: 50, watts: 560 }, 800  => :no_flow
  Reading { hertz: 50, watts: 999 }, 800  => :no_flow
  Reading { hertz: 50, watts: 1000 }, 800 => :flow
  Reading { hertz: 50, watts: 1000 }, 900 => :no_flow
  Reading { hertz: 30, watts: 120 }, 800  => :air
  Reading { hertz: 30, watts: 173 }, 800  => :no_flow
}

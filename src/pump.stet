// What the motor's load says about the pump, going by its data sheet and the affinity laws.
import ./hardware { Reading, Speed }

// The data sheet's curves at 50 Hz, for a flow in litres a minute.
const shutoff_head_metres = 110.0
const metres_lost_per_flow_squared = 0.0172
const flow_that_doubles_the_power = 75.0

// How high above the ground the pipe empties into the tank.
const outlet_metres = 8.0

pub type Deciwatts = Int where 0 <= it <= 100_000

// Depths are in centimetres below the ground. The pump can't lift from deeper than this.
const deepest = 10_200
pub type Depth = Int where 0 <= it <= deepest

// The watts that the pump takes at 50 Hz when it's full of water but moving none.
pub type Shutoff = Int where 600 <= it <= 1000
pub const data_sheet_shutoff: Shutoff = 800

// The power rises with the flow. Spinning in air takes about 45% of the shutoff power for that
// speed, and lifting water at a working speed takes at least 135%.
pub type Load = air | no_flow | flow

// The heaviest motor takes up to 57% of the data sheet's shutoff power in air. So anything under
// 60% is air, even if the shutoff was learned from a much lighter motor.
const surely_air_percent = 60

pub fn classify(reading: Reading, shutoff: Shutoff) -> Load {
  // Power goes with the cube of the speed. Both sides are multiplied by 50³ to stay whole.
  actual = reading.watts * 125_000
  cubed = reading.hertz * reading.hertz * reading.hertz
  at_shutoff = shutoff * cubed
  if 100 * actual < surely_air_percent * data_sheet_shutoff * cubed { return :air }
  if 100 * actual < 70 * at_shutoff { return :air }
  if 100 * actual < 125 * at_shutoff { :no_flow } else { :flow }
}

// Whether this speed lifts water briskly from as deep as the pump's own intake.
pub fn is_working_speed(speed: Speed) -> Bool { speed.hertz >= 45 }

// Down to this depth, lifting water at 45 Hz takes 150% of the shutoff power, so the data sheet
// tells it from a closed valve on any motor. At 70 m, the lightest motor takes no more to lift
// water than the heaviest does against a closed valve. At 50 Hz they're always far apart.
pub const longest_short_lift_metres = 60

// Lifting water at 50 Hz takes at least 155% of the shutoff power, even from 70 m. Returns none if
// no motor has the limit that this gives.
pub fn highest_shutoff(full_speed_power: Deciwatts) -> Shutoff? {
  Shutoff.of(10 * full_speed_power / 155)
}

pub fn is_lifting(speed: Speed, power: Deciwatts, shutoff: Shutoff) -> Bool {
  classify(Reading { hertz: speed.hertz, watts: power / 10 }, shutoff) is :flow
}

// Scales a power that was measured with no flow up to 50 Hz. Returns none if it isn't this pump's.
pub fn shutoff_from(speed: Speed, power: Deciwatts) -> Shutoff? {
  Shutoff.of(try (F64(power) / 10.0 / speed_ratio(speed.hertz).powi(3)).round().to_int())
}

// The depth of the water that gives this power. With no flow, it's the deepest that the speed could
// lift from.
pub fn depth(speed: Speed, power: Deciwatts, shutoff: Shutoff) -> Depth {
  flow = litres_a_minute(speed.hertz, F64(power) / 10.0, shutoff)
  head = shutoff_head_metres * speed_ratio(speed.hertz).powi(2)
    - metres_lost_per_flow_squared * flow * flow

  nearest_depth(head - outlet_metres)
}

// The water can't stand above the ground or out of the pump's reach, whatever an estimate suggests.
pub fn nearest_depth(metres: F64) -> Depth { (100.0 * metres).round().to_int_clamped(0, deepest) }

pub fn reach(speed: Speed) -> Depth { depth(speed, 0, data_sheet_shutoff) }

// What the pump lifted in the second of this reading. Noise around the shutoff power isn't counted.
pub fn millilitres(reading: Reading, shutoff: Shutoff) -> Size {
  if reading.hertz == 0 or classify(reading, shutoff) is not :flow { return 0 }
  flow = litres_a_minute(reading.hertz, F64(reading.watts), shutoff)
  (flow * 1000.0 / 60.0).round().to_int(0, 1 << 40) else panic("the flow is finite")
}

fn litres_a_minute(hertz: Int, watts: F64, shutoff: Shutoff) -> F64 {
  ratio = speed_ratio(hertz)
  excess = watts / (F64(shutoff) * ratio.powi(3)) - 1.0
  flow_that_doubles_the_power * ratio * max(excess, 0.0)
}

fn speed_ratio(hertz: Int) -> F64 { F64(hertz) / 50.0 }

expect depth(:hz50, 14_400, 800) == 4008
expect millilitres(Reading { hertz: 50, watts: 1440 }, 800) == 1000
expect millilitres(Reading { hertz: 50, watts: 808 }, 800) == 0
expect reach(:hz30) == 3160

test classify {
  Reading { hertz: 50, watts: 559 }, 800  => :air
  Reading { hertz: 50, watts: 560 }, 800  => :no_flow
  Reading { hertz: 50, watts: 479 }, 600  => :air
  Reading { hertz: 50, watts: 480 }, 600  => :no_flow
  Reading { hertz: 50, watts: 999 }, 800  => :no_flow
  Reading { hertz: 50, watts: 1000 }, 800 => :flow
  Reading { hertz: 50, watts: 1000 }, 900 => :no_flow
  Reading { hertz: 30, watts: 120 }, 800  => :air
  Reading { hertz: 30, watts: 173 }, 800  => :no_flow
}

// One run of the pump, from a start to a stop. It turns noisy readings into measurements, and
// follows the water down.
import ./hardware { Reading, Speed, Watts }
import ./interlock { Wish }
import ./pump { Deciwatts, Depth, Load }
import ./reason { Reason }

// Long enough to fill an empty pipe, after which the load depends only on the water's depth.
const priming_seconds = 40
const readings_per_measurement = 16

// Noise keeps a steady reading within 2% of the median.
const stray_percent = 3

// The first few readings are kept apart, since they show whether the pipe was full.
const early_readings = 4

// This many bad readings before the next measurement end the run, so it never goes on blind.
const closed_valve_readings = 5
const off_speed_readings = 10

// Near the pump, it slows down, which is gentler on the well and makes the depth easier to read.
const slow_above_rest: Depth = 800

// How a run began: the power in its first seconds, and at its first measurement.
pub data Opening { speed: Speed, early: Deciwatts, settled: Deciwatts }

// The steady power at one speed, and how the run that it comes from began.
pub data Measurement { speed: Speed, power: Deciwatts, opening: Opening }

pub type Finding = nothing_yet | measured(Measurement) | fault(Reason)

// The mean of the readings that are near the median. At a slow speed, a valve that closes can't be
// told from water that's too deep to lift, and a blend of the two would pass for another depth.
fn steady_power(readings: [Watts]) -> Deciwatts {
  median = readings.sorted()[readings.size / 2]
  near = readings.filter(watts => 100 * (watts - median).abs() <= stray_percent * median)
  mean_power(near)
}

fn mean_power(readings: [Watts]) -> Deciwatts { 10 * readings.sum() / readings.size }

// The readings since the last measurement.
data Window { good: List<Watts> = [], no_flow: Int = 0, off_speed: Int = 0 }

pub type Run {
  pub speed: Speed,
  pub readonly seconds: Int = 0,
  pub millilitres: Size = 0,
  window: Window = Window {},
  early: List<Watts> = [],
  opening: Opening? = none,

  // The latest depth, and whether any has been above the one at which the well is rested.
  pub readonly depth: Depth? = none,
  pub readonly has_found_water: Bool = false,
  has_slowed: Bool = false,
}

pub fn Run.new(speed: Speed) -> Run { Run { speed } }

// Takes one second's reading. Only change the speed right after a measurement.
pub fn Run.observe(edit self, reading: Reading, load: Load) -> Finding {
  @seconds += 1
  if reading.hertz != @speed.hertz {
    @window.off_speed += 1
    return if @window.off_speed >= off_speed_readings { :fault(:too_slow) } else { :nothing_yet }
  }

  if load is :no_flow and pump.is_working_speed(@speed) {
    @window.no_flow += 1
    is_closed = @window.no_flow >= closed_valve_readings
    return if is_closed { :fault(:closed_valve) } else { :nothing_yet }
  }

  if load is :air { return :nothing_yet }
  if @early.size < early_readings { @early.push(reading.watts) }
  if @seconds <= priming_seconds { return :nothing_yet }

  @window.good.push(reading.watts)
  if @window.good.size < readings_per_measurement { return :nothing_yet }
  power = steady_power(replace(edit @window, Window {}).good)
  opening = @opening else Opening { speed: @speed, early: mean_power(@early), settled: power }
  @opening = opening
  :measured(Measurement { speed: @speed, power, opening })
}

pub fn Run.follow_depth(edit self, depth: Depth, rest_depth: Depth) -> Wish {
  @depth = depth
  if depth >= rest_depth { return :stop(:low_water) }
  @has_found_water = true

  // A run doesn't speed up again after this, so that noise can't make it hunt.
  if depth >= rest_depth - slow_above_rest { @has_slowed = true }
  :run(if @has_slowed { :hz45 } else { :hz50 })
}

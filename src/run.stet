// One run of the pump, from a start to a stop. It turns noisy readings into measurements.
import ./hardware { Reading, Speed, Watts }
import ./pump { Deciwatts, Load, Shutoff }
import ./reason { Reason }

// Long enough to fill an empty pipe, after which the load depends only on the water's depth.
const priming_seconds = 40
const readings_per_measurement = 16

// Noise keeps a steady reading within 2% of the median.
const stray_percent = 3

// A pipe that has drained is easier to pump into, so the flow and the power start out high. In the
// same time, noise and the falling water account for at most 2.5%.
const early_readings = 4
const leak_surge_percent = 3

// This many bad readings before the next measurement end the run, so it never goes on blind.
const closed_valve_readings = 5
const off_speed_readings = 10

pub type Finding = nothing_yet | measured(Deciwatts) | fault(Reason)

// The mean of the readings that are near the median. At a slow speed, a valve that closes can't be
// told from water that's too deep to lift, and a blend of the two would pass for another depth.
fn steady_power(readings: [Watts]) -> Deciwatts {
  median = readings.sorted()[readings.size / 2]
  near = readings.filter(watts => 100 * (watts - median).abs() <= stray_percent * median)
  mean_power(near)
}

fn mean_power(readings: [Watts]) -> Deciwatts { 10 * readings.sum() / readings.size }

// The readings since the last measurement.
data Window { good: List<Watts> = [], no_flow: Int = 0, off_speed: Int = 0 }

pub type Run {
  pub speed: Speed,
  pub readonly seconds: Int = 0,
  window: Window = Window {},
  early: List<Watts> = [],
}

pub fn Run.new(speed: Speed) -> Run { Run { speed } }

// Takes one second's reading. Only change the speed right after a measurement.
pub fn Run.observe(edit self, reading: Reading, load: Load) -> Finding {
  @seconds += 1
  if reading.hertz != @speed.hertz {
    @window.off_speed += 1
    return if @window.off_speed >= off_speed_readings { :fault(:too_slow) } else { :nothing_yet }
  }

  if load is :no_flow and pump.is_working_speed(@speed) {
    @window.no_flow += 1
    is_closed = @window.no_flow >= closed_valve_readings
    return if is_closed { :fault(:closed_valve) } else { :nothing_yet }
  }

  if load is :air { return :nothing_yet }
  if @early.size < early_readings { @early.push(reading.watts) }
  if @seconds <= priming_seconds { return :nothing_yet }

  @window.good.push(reading.watts)
  if @window.good.size < readings_per_measurement { return :nothing_yet }
  :measured(steady_power(replace(edit @window, Window {}).good))
}

// How a run began: the power in its first seconds, and at its first measurement.
pub data Opening { speed: Speed, early: Deciwatts, settled: Deciwatts }

// Call this with the run's first measurement.
pub fn Run.opening(self, settled: Deciwatts) -> Opening {
  Opening { speed: @speed, early: mean_power(@early), settled }
}

pub fn Opening.has_surge(self) -> Bool { 100 * @early > (100 + leak_surge_percent) * @settled }

// Water that falls quickly gives a surge too. But the well's water is always too deep to lift at
// 30 Hz, so only a drained pipe makes the first lift easier than that.
pub fn Opening.shows_drained_pipe(self, shutoff: Shutoff) -> Bool {
  @has_surge() and pump.depth(@speed, @early, shutoff) < pump.reach(:hz30)
}

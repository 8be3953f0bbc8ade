// One run of the pump, from a start to a stop. It turns noisy readings into measurements.
import ./hardware { Reading, Speed }
import ./pump { Deciwatts, Load }
import ./reason { Reason }

// Long enough to fill an empty pipe, after which the load depends only on the water's depth.
const priming_seconds = 40
const readings_per_measurement = 16

// A pipe that has drained is easier to pump into, so the flow and the power start out high. In the
// same time, noise and the falling water account for at most 2.5%.
const early_readings = 4
const leak_surge_percent = 3

// This many bad readings before the next measurement end the run, so it never goes on blind.
const closed_valve_readings = 5
const off_speed_readings = 10

pub type Finding = nothing_yet | measured(Deciwatts) | fault(Reason)

data Mean { count: Int = 0, total_watts: Int = 0 }

fn Mean.add(edit self, reading: Reading) {
  @count += 1
  @total_watts += reading.watts
}

fn Mean.power(self) -> Deciwatts { 10 * @total_watts / @count }

// The readings since the last measurement.
data Window { good: Mean = Mean {}, no_flow: Int = 0, off_speed: Int = 0 }

pub type Run {
  pub speed: Speed,
  pub readonly seconds: Int = 0,
  window: Window = Window {},
  early: Mean = Mean {},
}

pub fn Run.new(speed: Speed) -> Run { Run { speed } }

// Takes one second's reading. Only change the speed right after a measurement.
pub fn Run.observe(edit self, reading: Reading, load: Load) -> Finding {
  @seconds += 1
  if reading.hertz != @speed.hertz {
    @window.off_speed += 1
    return if @window.off_speed >= off_speed_readings { :fault(:too_slow) } else { :nothing_yet }
  }

  if load is :no_flow and pump.is_working_speed(@speed) {
    @window.no_flow += 1
    is_closed = @window.no_flow >= closed_valve_readings
    return if is_closed { :fault(:closed_valve) } else { :nothing_yet }
  }

  if load is :air { return :nothing_yet }
  if @early.count < early_readings { @early.add(reading) }
  if @seconds <= priming_seconds { return :nothing_yet }

  @window.good.add(reading)
  if @window.good.count < readings_per_measurement { return :nothing_yet }
  :measured(replace(edit @window, Window {}).good.power())
}

// Whether the pipe had drained before this run, given the run's first measurement.
pub fn Run.began_with_surge(self, settled: Deciwatts) -> Bool {
  100 * @early.power() > (100 + leak_surge_percent) * settled
}

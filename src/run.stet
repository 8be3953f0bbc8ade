// One run of the pump, from a start to a stop.
import ./hardware { Reading, Speed }
import ./pump { Load }
import ./reason { Reason }

const closed_valve_readings = 5

pub type Run {
  pub readonly speed: Speed = :hz50,
  pub readonly seconds: Int = 0,
  no_flow_readings: Int = 0,
}

pub fn Run.new() -> Run { Run {} }

// Takes one second's reading, and returns a reason if it shows that the run should end.
pub fn Run.observe(edit self, reading: Reading, load: Load) -> Reason? {
  @seconds += 1
  if reading.hertz != @speed.hertz { return none }

  @no_flow_readings = if load is :no_flow { @no_flow_readings + 1 } else { 0 }
  if @no_flow_readings >= closed_valve_readings { :closed_valve } else { none }
}

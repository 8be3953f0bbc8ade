// What the controller tells the people who look after the pump.
import ./curve { Curve }
import ./pump { Depth }
import ./reason { Reason }
import ./refill { Fit }

// There's no depth if the run ended before it was measured.
pub data RunSummary { reason: Reason, seconds: Int, millilitres: Size, depth: Depth? }

pub type Event =
  | started
  | stopped(RunSummary)
  | surveyed(Curve)
  | fitted(Fit)
  | check_valve_leaks
  | check_valve_holds
  | resting(seconds: Int)
  | held_by_start_limit(seconds: Int, limit: Int)
  | start_not_saved
  | reset
  | record_damaged

pub port Panel {
  show(event: Event)
}

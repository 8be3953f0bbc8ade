// What the controller tells the people who look after the pump.
import ./reason { Reason }

pub type Event =
  | started
  | stopped(Reason)
  | resting(seconds: Int)
  | held_by_start_limit(seconds: Int)
  | start_not_saved
  | reset
  | record_damaged

pub port Panel {
  show(event: Event)
}

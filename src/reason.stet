// Why the pump was stopped.
pub table Reason | description: Str {
  tank_full      | "the tank is full"
  low_water      | "the water is low"
  air            | "the pump is drawing air"
  closed_valve   | "no water is moving, so a valve is closed"
  odd_load       | "the load doesn't fit the pump's data sheet"
  too_slow       | "the motor can't hold its speed"
  no_answer      | "the drive doesn't answer"
  switched_off   | "the controller was switched off"
}

// Watches the simulated motor, and panics if the controller ever breaks one of its rules. It shares
// no code with the controller, and no numbers but the settings. No reset makes it forget.

// What happened in one second.
pub data Observed { now: Int, is_powered: Bool, hertz: Int, is_dry: Bool, was_tank_full: Bool }

pub type Referee {
  max_starts: Int,
  backspin_seconds: Int,
  starts_this_hour: List<Int> = [],
  last_powered: Int? = none,
  slow_seconds: Int = 0,
  has_shown_dry: Bool = false,
}

pub fn Referee.new(max_starts: Int, backspin_seconds: Int) -> Referee {
  Referee { max_starts, backspin_seconds }
}

pub fn Referee.watch(edit self, second: Observed) {
  if @broken_rule(second) is some(rule) { panic("at second {second.now}, {rule}") }
}

fn Referee.broken_rule(edit self, second: Observed) -> Literal? {
  if not second.is_powered { return none }
  previous = replace(edit @last_powered, second.now)
  if second.was_tank_full { return "the pump ran with the tank full" }

  if previous != second.now - 1 {
    if previous is some(last) and second.now - last <= @backspin_seconds {
      return "it started during backspin"
    }

    @starts_this_hour.retain(start => second.now - start <= 3600)
    @starts_this_hour.push(second.now)
    if @starts_this_hour.size > @max_starts { return "it started too often" }
    @slow_seconds = 0
    @has_shown_dry = false
  }

  if @has_shown_dry { return "the pump went on running dry" }
  @has_shown_dry = second.is_dry and second.hertz >= 30

  if second.hertz < 30 { @slow_seconds += 1 }
  if @slow_seconds > 3 { return "the motor lingered below its minimum speed" }
  none
}

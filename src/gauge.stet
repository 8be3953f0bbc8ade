// Turns the motor's power into the water's depth. That takes a curve that can be trusted, so the
// gauge also checks the motor after a reset, and surveys it when that's due.
import ./curve { Curve, Survey }
import ./hardware { Speed }
import ./pump { Depth, Shutoff }
import ./reason { Reason }
import ./record { Knowledge, runs_per_survey }
import ./refill { Refill }
import ./run { Measurement }
import ./settings { Settings }

// A depth, and the curve that gave it.
pub data Sounding { depth: Depth, curve: Curve, source: Source }

// A survey gives the curve that it replaced, unless there was none or that was another motor's.
pub type Source = known_curve | survey(replaced: Curve?)

pub type Step = sounded(Sounding) | go_to(Speed) | rejected

pub type Gauge {
  settings: Settings,
  survey: Survey = Survey.new(),

  // Whether the curve has been compared with the motor since the last reset.
  is_motor_checked: Bool = false,
}

pub fn Gauge.new(settings: Settings) -> Gauge { Gauge { settings } }

// The pump may have been repaired or replaced while the controller was off, so the saved curve is
// checked, and only trusted for one more run. A motor that's a little different passes the check.
pub fn after_reset(saved: Knowledge) -> Knowledge {
  Knowledge { ..saved, runs_until_survey: min(saved.runs_until_survey, 1) }
}

fn Gauge.has_long_lift(self) -> Bool { @settings.pump_metres > pump.longest_short_lift_metres }

// The data sheet tells the faults apart on any motor, and another motor's curve doesn't. But on a
// long lift it only does so at full speed, so a survey's slower steps allow for a light motor.
pub fn Gauge.shutoff(self, known: Knowledge) -> Shutoff {
  if @is_motor_checked and known.trusted_curve() is some(trusted) {
    trusted.shutoff
  } else if @has_long_lift() and @survey.highest_shutoff() is some(highest) {
    min(highest, pump.data_sheet_shutoff)
  } else {
    pump.data_sheet_shutoff
  }
}

// A run begins at the speed at which a low well ends it, so that the depths on either side of a
// rest have the same error. A survey begins at full speed, and so does a long lift by a motor that
// hasn't been checked.
pub fn Gauge.starting_speed(self, known: Knowledge) -> Speed {
  if known.trusted_curve() is none or (@has_long_lift() and not @is_motor_checked) {
    :hz50
  } else {
    :hz45
  }
}

// Once this has given a depth, it gives one for each of the run's later measurements.
pub fn Gauge.sound(edit self, edit known: Knowledge, measurement: Measurement) -> Step {
  curve = known.trusted_curve() else return @continue_survey(edit known, measurement)
  if not @is_motor_checked { return @check_motor(edit known, curve, measurement) }
  depth = curve.depth_at(measurement.speed, measurement.power)
  :sounded(Sounding { depth, curve, source: :known_curve })
}

// A heavier motor looks like higher water, and a lighter one like lower. The slowest speed lifts no
// water, so it tells them apart without drawing on the well. If the motor is the same, the run's
// first measurement gives the depth. Otherwise the run goes on as a survey.
fn Gauge.check_motor(
  edit self,
  edit known: Knowledge,
  curve: Curve,
  measurement: Measurement,
) -> Step {
  if measurement.speed is not :hz30 { return :go_to(:hz30) }
  @is_motor_checked = true
  if not curve.is_same_motor(measurement.power, @settings.is_tight()) {
    known.runs_until_survey = 0
    return :go_to(@starting_speed(known))
  }

  depth = curve.depth_at(measurement.opening.speed, measurement.opening.settled)
  :sounded(Sounding { depth, curve, source: :known_curve })
}

fn Gauge.continue_survey(edit self, edit known: Knowledge, measurement: Measurement) -> Step {
  match @survey.add(measurement.speed, measurement.power) {
    :go_to(slower) => :go_to(slower)
    :rejected => :rejected
    :learned(curve) => :sounded(@adopt(edit known, curve))
  }
}

fn Gauge.adopt(edit self, edit known: Knowledge, curve: Curve) -> Sounding {
  var replaced = replace(edit known.curve, curve)
  if replaced is some(previous) and not curve.agrees_with(previous) {
    // If the old curve was wrong, so were the depths that it gave.
    known.refill = Refill.new()
    replaced = none
  }

  known.runs_until_survey = runs_per_survey
  @is_motor_checked = true
  Sounding { depth: curve.depth, curve, source: :survey(replaced) }
}

pub fn Gauge.note_stop(edit self, edit known: Knowledge, reason: Reason, has_found_water: Bool) {
  // A worn or replaced motor can look like any of these.
  is_in_doubt = reason is :air | :closed_valve or (reason is :low_water and not has_found_water)
  known.runs_until_survey = if is_in_doubt { 0 } else { max(known.runs_until_survey - 1, 0) }
  @survey = Survey.new()
}

// Decides what the pump should be doing, from what it has learned. The interlock may overrule it.
import ./check_valve
import ./curve { Curve, Survey }
import ./hardware { Reading, Speed }
import ./interlock { Wish, is_under }
import ./panel { Panel, RunSummary }
import ./pump { Deciwatts, Depth, Shutoff }
import ./reason { Reason }
import ./record { Knowledge, runs_per_survey }
import ./refill { Recovery, Refill }
import ./run { Measurement, Opening, Run }
import ./settings { Settings }

// Near the pump, it slows down, which is gentler on the well and makes the depth easier to read.
const slow_above_rest: Depth = 800

pub type Pilot {
  pub readonly settings: Settings,
  pub readonly knowledge: Knowledge,
  run: Run? = none,
  progress: Progress = Progress {},

  // These aren't saved, since after a reset there's no telling how long the pump has been off.
  depth_at_stop: Depth? = none,
  seconds_off: Size = 0,

  // Whether the curve has been compared with the motor since the last reset.
  is_motor_checked: Bool = false,
}

// What the pilot has found out in the current run.
data Progress {
  survey: Survey = Survey.new(),
  depth: Depth? = none,
  millilitres: Size = 0,
  has_found_water: Bool = false,
  has_slowed: Bool = false,
  first_depth: Depth? = none,
  has_fitted_rest: Bool = false,
}

// The pump may have been repaired or replaced while the controller was off, so the saved curve is
// checked, and only trusted for one more run. A motor that's a little different passes the check.
pub fn Pilot.new(settings: Settings, saved: Knowledge) -> Pilot {
  runs_until_survey = min(saved.runs_until_survey, 1)
  Pilot { settings, knowledge: Knowledge { ..saved, runs_until_survey } }
}

fn Pilot.rest_depth(self) -> Depth { 100 * @settings.rest_metres() }

// A curve that's due to be surveyed again isn't used, since a wrong one could misjudge the very run
// that would mend it.
fn Pilot.trusted_curve(self) -> Curve? {
  if @knowledge.runs_until_survey > 0 { @knowledge.curve } else { none }
}

fn Pilot.has_long_lift(self) -> Bool { @settings.pump_metres > pump.longest_short_lift_metres }

// The data sheet tells the faults apart on any motor, and another motor's curve doesn't. But on a
// long lift it only does so at full speed, so a survey's slower steps allow for a light motor.
pub fn Pilot.shutoff(self) -> Shutoff {
  if @is_motor_checked and @trusted_curve() is some(trusted) {
    trusted.shutoff
  } else if @has_long_lift() and @progress.survey.highest_shutoff() is some(highest) {
    min(highest, pump.data_sheet_shutoff)
  } else {
    pump.data_sheet_shutoff
  }
}

// A run begins at the speed at which a low well ends it, so that the depths on either side of a
// rest have the same error. A survey begins at full speed, and so does a long lift by a motor that
// hasn't been checked.
fn Pilot.starting_speed(self) -> Speed {
  if @trusted_curve() is none or (@has_long_lift() and not @is_motor_checked) {
    :hz50
  } else {
    :hz45
  }
}

// These are saved as soon as they change, since a run that a reset ends has no stop to save them.
pub fn Pilot.milestones(self) -> (Curve?, Int, Bool) {
  (@knowledge.curve, @knowledge.rest.doublings, @knowledge.is_check_valve_leaking)
}

pub spec fn Pilot.speed(self) -> Speed? { @run?.speed }

// Call this once a second.
pub fn Pilot.wish(edit self, reading: Reading?) -> Wish {
  // With the pump off, it asks to run as soon as the rest is over, and no sooner.
  claim @knowledge.rest.seconds_left() == max(old @knowledge.rest.seconds_left() - 1, 0)
  claim if @speed() is none { (result is :run(_)) == (@knowledge.rest.seconds_left() == 0) }

  // It never goes on once it has measured the water within the margin of the pump, or deeper.
  spec low = 100 * (old @settings.pump_metres - old @settings.margin_metres)
  claim if @progress.depth != old @progress.depth and @progress.depth is some(depth) {
    (result == :stop(:low_water)) == (depth >= low)
  }

  // It only ends a run for something that it has seen.
  claim if old @run is some(run) and old @knowledge.rest.pause is none and result is :stop(reason) {
    match reason {
      :low_water => @progress.depth is some(depth) and depth >= low
      :closed_valve =>
        reading is some(motor) and motor.hertz >= 45 and is_under(125, motor, (old self).shutoff())
      :odd_load => (old self).trusted_curve() is none and run.speed is :hz30
      :too_slow => reading is some(motor) and motor.hertz != run.speed.hertz
      :no_answer => reading is none
      :tank_full | :air | :switched_off => false
    }
  }

  if @run is none { @seconds_off += 1 }
  @knowledge.rest.pass_second()
  if @knowledge.rest.pause is some(pause) { return :stop(pause.reason) }

  var current = @run else return :run(@starting_speed())
  motor = reading else return :stop(:no_answer)
  @count_water(motor)
  wish: Wish = match current.observe(motor, pump.classify(motor, @shutoff())) {
    :nothing_yet => :run(current.speed)
    :fault(reason) => :stop(reason)
    :measured(measurement) => @steer(measurement)
  }

  if wish is :run(speed) { current.speed = speed }
  @run = current
  wish
}

fn Pilot.count_water(edit self, reading: Reading) {
  lifted = pump.millilitres(reading, @knowledge.curve?.shutoff else pump.data_sheet_shutoff)
  @progress.millilitres += lifted
  @knowledge.millilitres += lifted
}

fn Pilot.steer(edit self, measurement: Measurement) -> Wish {
  Measurement { speed, power, opening } = measurement
  trusted = @trusted_curve() else return @continue_survey(measurement)
  if not @is_motor_checked {
    return if speed is :hz30 { @check_motor(trusted, power, opening) } else { :run(:hz30) }
  }

  depth = trusted.depth_at(speed, power)
  @learn_from_rest(trusted, depth)
  @follow_depth(depth, opening)
}

// Fits the rest before this run. The depths on either side of it have to come from the same curve.
fn Pilot.learn_from_rest(edit self, measured_by: Curve, depth: Depth) {
  from = @depth_at_stop.take() else return
  recovery = Recovery { from, to: depth, seconds: @seconds_off }
  @knowledge.rest.note_recovery(recovery.seconds, @knowledge.refill)
  @progress.has_fitted_rest = true
  Panel.show(:fitted(@knowledge.refill.learn(recovery, measured_by.depth)))
}

// A heavier motor looks like higher water, and a lighter one like lower. The slowest speed lifts no
// water, so it tells them apart without drawing on the well. If the motor is the same, the run's
// first measurement gives the depth. Otherwise the run goes on as a survey.
fn Pilot.check_motor(edit self, saved: Curve, power: Deciwatts, opening: Opening) -> Wish {
  @is_motor_checked = true
  if not saved.is_same_motor(power, @settings.is_tight()) {
    @knowledge.runs_until_survey = 0
    return :run(@starting_speed())
  }

  @follow_depth(saved.depth_at(opening.speed, opening.settled), opening)
}

fn Pilot.follow_depth(edit self, depth: Depth, opening: Opening) -> Wish {
  // By the run's first depth the motor's power is known, which the check valve is judged by.
  if @progress.depth is none {
    shutoff = @shutoff()
    check_valve.judge(edit @knowledge.is_check_valve_leaking, opening, shutoff, @seconds_off)
    @progress.first_depth = depth
  }

  @progress.depth = depth
  if depth >= @rest_depth() { return :stop(:low_water) }
  @progress.has_found_water = true
  @knowledge.rest.note_water_found()

  // A run doesn't speed up again after this, so that noise can't make it hunt.
  if depth >= @rest_depth() - slow_above_rest { @progress.has_slowed = true }
  :run(if @progress.has_slowed { :hz45 } else { :hz50 })
}

fn Pilot.continue_survey(edit self, measurement: Measurement) -> Wish {
  match @progress.survey.add(measurement.speed, measurement.power) {
    :go_to(slower) => :run(slower)
    :rejected => :stop(:odd_load)
    :learned(learned) => {
      if @knowledge.curve is some(previous) { @carry_over_refill(previous, learned) }
      @knowledge.curve = learned
      @is_motor_checked = true
      @knowledge.runs_until_survey = runs_per_survey
      Panel.show(:surveyed(learned))
      @follow_depth(learned.depth, measurement.opening)
    }
  }
}

fn Pilot.carry_over_refill(edit self, previous: Curve, learned: Curve) {
  if not learned.agrees_with(previous) {
    // If the old curve was wrong, so were the depths that it gave.
    @knowledge.refill = Refill.new()
    @depth_at_stop = none
  } else if learned.depth < @rest_depth() {
    // If the well is still low, the survey drew about as much as the rest brought back, and any
    // well would look slow.
    @learn_from_rest(previous, previous.depth_at(:hz45, learned.normal[Int(Speed.hz45)]))
  }
}

pub fn Pilot.note_start(edit self) {
  @run = Run.new(@starting_speed())
  @progress = Progress {}
  Panel.show(:started)
}

pub fn Pilot.note_stop(edit self, reason: Reason) {
  // After air, a closed valve or water that was already low, the next run is a survey.
  claim if reason is :air | :closed_valve { @trusted_curve() is none }
  claim if reason is :low_water and not old @progress.has_found_water { @trusted_curve() is none }

  ended = @run.take() else panic("a stop follows a start")
  @knowledge.stops[Int(reason)] += 1
  @depth_at_stop = @progress.depth
  @seconds_off = 0
  if reason is :low_water { @note_untimed_rest() }
  @knowledge.rest.begin(reason, @knowledge.refill, @settings)
  @knowledge.runs_until_survey = if @casts_doubt_on_curve(reason) {
    0
  } else {
    max(@knowledge.runs_until_survey - 1, 0)
  }

  Panel.show(:stopped(RunSummary {
    reason,
    seconds: ended.seconds,
    millilitres: @progress.millilitres,
    depth: @progress.depth,
  }))

  if @knowledge.rest.pause is some(pause) { Panel.show(:resting(pause.seconds_left)) }
}

// This waits until a run has drawn the well down, so that a spate of resets only counts once.
fn Pilot.note_untimed_rest(edit self) {
  if @progress.has_fitted_rest or not @progress.has_found_water { return }
  depth = @progress.first_depth else return
  if @knowledge.refill.note_untimed_rest(depth) is some(fit) { Panel.show(:fitted(fit)) }
}

// A worn or replaced motor can look like any of these.
fn Pilot.casts_doubt_on_curve(self, reason: Reason) -> Bool {
  reason is :air | :closed_valve or (reason is :low_water and not @progress.has_found_water)
}

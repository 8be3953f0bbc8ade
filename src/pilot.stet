// Decides what the pump should be doing, from what it has learned. The interlock may overrule it.
import ./curve { Curve, Survey }
import ./hardware { Reading, Speed }
import ./interlock { Wish }
import ./panel { Panel, RunSummary }
import ./pump { Deciwatts, Depth, Shutoff }
import ./reason { Reason }
import ./record { Knowledge, runs_per_survey }
import ./run { Run }

// Near the pump, it slows down, which is gentler on the well and makes the depth easier to read.
const slow_depth = pump.intake_depth - 1200

// This leaves room for the error in a depth, and for what's drawn before a run's first measurement.
const rest_depth = pump.intake_depth - 400

pub type Pilot {
  pub readonly knowledge: Knowledge,
  run: Run? = none,
  progress: Progress = Progress {},
}

// What the pilot has found out in the current run.
data Progress { survey: Survey = Survey.new(), depth: Depth? = none, has_found_water: Bool = false }

pub fn Pilot.new(knowledge: Knowledge) -> Pilot { Pilot { knowledge } }

// A curve that's due to be surveyed again isn't used, since a wrong one could misjudge the very run
// that would mend it.
fn Pilot.trusted_curve(self) -> Curve? {
  if @knowledge.runs_until_survey > 0 { @knowledge.curve } else { none }
}

pub fn Pilot.shutoff(self) -> Shutoff { @trusted_curve()?.shutoff else pump.data_sheet_shutoff }

// Call this once a second.
pub fn Pilot.wish(edit self, reading: Reading?) -> Wish {
  @knowledge.rest.pass_second()
  if @knowledge.rest.pause is some(pause) { return :stop(pause.reason) }

  var current = @run else return :run(:hz50)
  motor = reading else return :stop(:no_answer)
  wish: Wish = match current.observe(motor, pump.classify(motor, @shutoff())) {
    :nothing_yet => :run(current.speed)
    :fault(reason) => :stop(reason)
    :measured(power) => @steer(current.speed, power)
  }

  if wish is :run(speed) { current.speed = speed }
  @run = current
  wish
}

fn Pilot.steer(edit self, speed: Speed, power: Deciwatts) -> Wish {
  trusted = @trusted_curve() else return @continue_survey(speed, power)
  @follow_depth(speed, trusted.depth_at(speed, power))
}

fn Pilot.follow_depth(edit self, speed: Speed, depth: Depth) -> Wish {
  @progress.depth = depth
  wish = wish_at_depth(speed, depth)
  if wish is :run(_) { @progress.has_found_water = true }
  wish
}

// A run never speeds up again once it has slowed, so that noise can't make it hunt.
fn wish_at_depth(speed: Speed, depth: Depth) -> Wish {
  if depth >= rest_depth { return :stop(:low_water) }
  :run(if speed is :hz45 or depth >= slow_depth { :hz45 } else { :hz50 })
}

fn Pilot.continue_survey(edit self, speed: Speed, power: Deciwatts) -> Wish {
  match @progress.survey.add(speed, power) {
    :go_to(slower) => :run(slower)
    :rejected => :stop(:odd_load)
    :learned(learned) => {
      @knowledge.curve = learned
      @knowledge.runs_until_survey = runs_per_survey
      Panel.show(:surveyed(learned))
      @follow_depth(speed, learned.depth)
    }
  }
}

pub fn Pilot.note_start(edit self) {
  @run = Run.new()
  @progress = Progress {}
  Panel.show(:started)
}

pub fn Pilot.note_stop(edit self, reason: Reason) {
  @run = none
  @knowledge.rest.begin(reason, was_useful: @progress.has_found_water)
  @knowledge.runs_until_survey = if @casts_doubt_on_curve(reason) {
    0
  } else {
    max(@knowledge.runs_until_survey - 1, 0)
  }

  Panel.show(:stopped(RunSummary { reason, depth: @progress.depth }))
  if @knowledge.rest.pause is some(pause) { Panel.show(:resting(pause.seconds_left)) }
}

// A worn or replaced motor can look like any of these.
fn Pilot.casts_doubt_on_curve(self, reason: Reason) -> Bool {
  reason is :air | :closed_valve or (reason is :low_water and not @progress.has_found_water)
}

// Decides what the pump should be doing, from what it has learned. The interlock may overrule it.
import ./check_valve
import ./curve { Curve }
import ./downtime { Downtime }
import ./gauge { Gauge, Sounding }
import ./hardware { Reading, Speed }
import ./interlock { Wish, is_under }
import ./panel { Panel, RunSummary }
import ./pump { Deciwatts, Depth, Shutoff }
import ./reason { Reason }
import ./record { Knowledge }
import ./run { Measurement, Opening, Run }
import ./settings { Settings }

// Near the pump, it slows down, which is gentler on the well and makes the depth easier to read.
const slow_above_rest: Depth = 800

pub type Pilot {
  pub readonly settings: Settings,
  pub readonly knowledge: Knowledge,
  gauge: Gauge,
  run: Run? = none,
  progress: Progress = Progress {},
  downtime: Downtime = Downtime.new(depth_before: none),
}

// What the pilot has found out in the current run.
data Progress {
  depth: Depth? = none,
  millilitres: Size = 0,
  has_found_water: Bool = false,
  has_slowed: Bool = false,
}

pub fn Pilot.new(settings: Settings, saved: Knowledge) -> Pilot {
  Pilot { settings, knowledge: gauge.after_reset(saved), gauge: Gauge.new(settings) }
}

fn Pilot.rest_depth(self) -> Depth { 100 * @settings.rest_metres() }

// What the motor is taken to draw with no flow, which air and a closed valve are judged by.
pub fn Pilot.shutoff(self) -> Shutoff { @gauge.shutoff(@knowledge) }

// These are saved as soon as they change, since a run that a reset ends has no stop to save them.
pub fn Pilot.milestones(self) -> (Curve?, Int, Bool) {
  (@knowledge.curve, @knowledge.rest.doublings, @knowledge.is_check_valve_leaking)
}

pub spec fn Pilot.speed(self) -> Speed? { @run?.speed }

// Call this once a second.
pub fn Pilot.wish(edit self, reading: Reading?) -> Wish {
  // With the pump off, it asks to run as soon as the rest is over, and no sooner.
  claim @knowledge.rest.seconds_left() == max(old @knowledge.rest.seconds_left() - 1, 0)
  claim if @speed() is none { (result is :run(_)) == (@knowledge.rest.seconds_left() == 0) }

  // It never goes on once it has measured the water within the margin of the pump, or deeper.
  spec low = 100 * (old @settings.pump_metres - old @settings.margin_metres)
  claim if @progress.depth != old @progress.depth and @progress.depth is some(depth) {
    (result == :stop(:low_water)) == (depth >= low)
  }

  // It only ends a run for something that it has seen.
  claim if old @run is some(run) and old @knowledge.rest.pause is none and result is :stop(reason) {
    match reason {
      :low_water => @progress.depth is some(depth) and depth >= low
      :closed_valve =>
        reading is some(motor) and motor.hertz >= 45 and is_under(125, motor, (old self).shutoff())
      :odd_load => (old @knowledge).trusted_curve() is none and run.speed is :hz30
      :too_slow => reading is some(motor) and motor.hertz != run.speed.hertz
      :no_answer => reading is none
      :tank_full | :air | :switched_off => false
    }
  }

  if @run is none { @downtime.pass_second() }
  @knowledge.rest.pass_second()
  if @knowledge.rest.pause is some(pause) { return :stop(pause.reason) }

  var current = @run else return :run(@gauge.starting_speed(@knowledge))
  motor = reading else return :stop(:no_answer)
  @count_water(motor)
  wish: Wish = match current.observe(motor, pump.classify(motor, @shutoff())) {
    :nothing_yet => :run(current.speed)
    :fault(reason) => :stop(reason)
    :measured(measurement) => @steer(measurement)
  }

  if wish is :run(speed) { current.speed = speed }
  @run = current
  wish
}

fn Pilot.count_water(edit self, reading: Reading) {
  lifted = pump.millilitres(reading, @knowledge.curve?.shutoff else pump.data_sheet_shutoff)
  @progress.millilitres += lifted
  @knowledge.millilitres += lifted
}

fn Pilot.steer(edit self, measurement: Measurement) -> Wish {
  sounding = match @gauge.sound(edit @knowledge, measurement) {
    :sounded(sounding) => sounding
    :go_to(speed) => return :run(speed)
    :rejected => return :stop(:odd_load)
  }

  if @progress.depth is none { @learn_from_first_depth(sounding, measurement.opening) }
  @follow_depth(sounding.depth)
}

// By now the motor's power is known too, which the check valve is judged by.
fn Pilot.learn_from_first_depth(edit self, first: Sounding, opening: Opening) {
  @downtime.finish(edit @knowledge, first, has_found_water: first.depth < @rest_depth())
  if first.source is :survey(_) { Panel.show(:surveyed(first.curve)) }
  edit is_leaking = @knowledge.is_check_valve_leaking
  check_valve.judge(edit is_leaking, opening, first.curve.shutoff, @downtime.seconds)
}

fn Pilot.follow_depth(edit self, depth: Depth) -> Wish {
  @progress.depth = depth
  if depth >= @rest_depth() { return :stop(:low_water) }
  @progress.has_found_water = true
  @knowledge.rest.note_water_found()

  // A run doesn't speed up again after this, so that noise can't make it hunt.
  if depth >= @rest_depth() - slow_above_rest { @progress.has_slowed = true }
  :run(if @progress.has_slowed { :hz45 } else { :hz50 })
}

pub fn Pilot.note_start(edit self) {
  @run = Run.new(@gauge.starting_speed(@knowledge))
  @progress = Progress {}
  Panel.show(:started)
}

pub fn Pilot.note_stop(edit self, reason: Reason) {
  // After air, a closed valve or water that was already low, the next run is a survey.
  claim if reason is :air | :closed_valve { @knowledge.trusted_curve() is none }
  claim if reason is :low_water and not old @progress.has_found_water {
    @knowledge.trusted_curve() is none
  }

  ended = @run.take() else panic("a stop follows a start")
  @knowledge.stops[Int(reason)] += 1
  if reason is :low_water { @downtime.note_drawn_down(edit @knowledge.refill) }
  @downtime = Downtime.new(depth_before: @progress.depth)
  @knowledge.rest.begin(reason, @knowledge.refill, @settings)
  @gauge.note_stop(edit @knowledge, reason, @progress.has_found_water)
  Panel.show(:stopped(RunSummary {
    reason,
    seconds: ended.seconds,
    millilitres: @progress.millilitres,
    depth: @progress.depth,
  }))

  if @knowledge.rest.pause is some(pause) { Panel.show(:resting(pause.seconds_left)) }
}

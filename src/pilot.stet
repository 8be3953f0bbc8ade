// Decides what the pump should be doing, from what it has learned. The interlock may overrule it.
//
// The run turns readings into measurements, and the gauge turns those into depths. A run's first
// depth also ends the downtime before it, which feeds the refill's fit.
import ./check_valve
import ./downtime { Downtime }
import ./gauge { Gauge, Sounding }
import ./hardware { Reading, Speed }
import ./interlock { Wish, is_under }
import ./panel { Panel, RunSummary }
import ./pump { Depth, Shutoff }
import ./reason { Reason }
import ./record { Knowledge }
import ./run { Measurement, Opening, Run }
import ./settings { Settings }

pub type Pilot {
  pub readonly settings: Settings,
  pub readonly knowledge: Knowledge,
  gauge: Gauge,
  run: Run? = none,
  downtime: Downtime = Downtime.new(depth_before: none),
}

pub fn Pilot.new(settings: Settings, saved: Knowledge) -> Pilot {
  Pilot { settings, knowledge: gauge.after_reset(saved), gauge: Gauge.new(settings) }
}

// What the motor is taken to draw with no flow, which air and a closed valve are judged by.
pub fn Pilot.shutoff(self) -> Shutoff { @gauge.shutoff(@knowledge) }

pub spec fn Pilot.speed(self) -> Speed? { @run?.speed }

spec fn Pilot.depth(self) -> Depth? { @run?.depth }

// Call this once a second.
pub fn Pilot.wish(edit self, reading: Reading?) -> Wish {
  // With the pump off, it asks to run as soon as the rest is over, and no sooner.
  claim @knowledge.rest.seconds_left() == max(old @knowledge.rest.seconds_left() - 1, 0)
  claim if @speed() is none { (result is :run(_)) == (@knowledge.rest.seconds_left() == 0) }

  // It never goes on once it has measured the water within the margin of the pump, or deeper.
  spec low = 100 * (old @settings.pump_metres - old @settings.margin_metres)
  claim if @depth() != (old self).depth() and @depth() is some(depth) {
    (result == :stop(:low_water)) == (depth >= low)
  }

  // It only ends a run for something that it has seen.
  claim if old @run is some(run) and old @knowledge.rest.pause is none and result is :stop(reason) {
    match reason {
      :low_water => @depth() is some(depth) and depth >= low
      :closed_valve =>
        reading is some(motor) and motor.hertz >= 45 and is_under(125, motor, (old self).shutoff())
      :odd_load => (old @knowledge).trusted_curve() is none and run.speed is :hz30
      :too_slow => reading is some(motor) and motor.hertz != run.speed.hertz
      :no_answer => reading is none
      :tank_full | :air | :switched_off => false
    }
  }

  if @run is none { @downtime.pass_second() }
  @knowledge.rest.pass_second()
  if @knowledge.rest.pause is some(pause) { return :stop(pause.reason) }

  var run = @run.take() else return :run(@gauge.starting_speed(@knowledge))
  wish: Wish = if reading is some(motor) { @observe(edit run, motor) } else { :stop(:no_answer) }
  if wish is :run(speed) { run.speed = speed }
  @run = run
  wish
}

// This runs in every second of pumping, and the whole simulation is slower if it's a call.
inline fn Pilot.observe(edit self, edit run: Run, reading: Reading) -> Wish {
  @count_water(edit run, reading)
  match run.observe(reading, pump.classify(reading, @shutoff())) {
    :nothing_yet => :run(run.speed)
    :fault(reason) => :stop(reason)
    :measured(measurement) => @steer(edit run, measurement)
  }
}

fn Pilot.count_water(edit self, edit run: Run, reading: Reading) {
  lifted = pump.millilitres(reading, @knowledge.curve?.shutoff else pump.data_sheet_shutoff)
  run.millilitres += lifted
  @knowledge.millilitres += lifted
}

fn Pilot.steer(edit self, edit run: Run, measurement: Measurement) -> Wish {
  sounding = match @gauge.sound(edit @knowledge, measurement) {
    :sounded(sounding) => sounding
    :go_to(speed) => return :run(speed)
    :rejected => return :stop(:odd_load)
  }

  is_first = run.depth is none
  wish = run.follow_depth(sounding.depth, rest_depth: 100 * @settings.rest_metres())
  if is_first {
    @learn_from_first_depth(sounding, measurement.opening, run.has_found_water)
  }

  if wish is :run(_) { @knowledge.rest.note_water_found() }
  wish
}

// By now the motor's power is known too, which the check valve is judged by.
fn Pilot.learn_from_first_depth(
  edit self,
  first: Sounding,
  opening: Opening,
  has_found_water: Bool,
) {
  @downtime.finish(edit @knowledge, first, has_found_water)
  if first.source is :survey(_) { Panel.show(:surveyed(first.curve)) }
  edit is_leaking = @knowledge.is_check_valve_leaking
  check_valve.judge(edit is_leaking, opening, first.curve.shutoff, @downtime.seconds)
}

pub fn Pilot.note_start(edit self) {
  @run = Run.new(@gauge.starting_speed(@knowledge))
  Panel.show(:started)
}

pub fn Pilot.note_stop(edit self, reason: Reason) {
  // After air, a closed valve or water that was already low, the next run is a survey.
  claim if reason is :air | :closed_valve { @knowledge.trusted_curve() is none }
  claim if reason is :low_water and old @run?.has_found_water == false {
    @knowledge.trusted_curve() is none
  }

  ended = @run.take() else panic("a stop follows a start")
  @knowledge.stops[Int(reason)] += 1
  if reason is :low_water { @downtime.note_drawn_down(edit @knowledge.refill) }
  @downtime = Downtime.new(depth_before: ended.depth)
  @knowledge.rest.begin(reason, @knowledge.refill, @settings)
  @gauge.note_stop(edit @knowledge, reason, ended.has_found_water)
  Panel.show(:stopped(RunSummary {
    reason,
    seconds: ended.seconds,
    millilitres: ended.millilitres,
    depth: ended.depth,
  }))

  if @knowledge.rest.pause is some(pause) { Panel.show(:resting(pause.seconds_left)) }
}

// The last word on whether the motor runs. Other code only wishes for a speed, so a mistake in it
// can't break the rules here.
import ./hardware { Reading, Speed }
import ./pump { Shutoff }
import ./reason { Reason }
import ./settings { Settings }
import ./starts { Starts }

// Below this speed, the motor's thrust bearing loses its film of water.
pub const min_hertz = 30
const ramp_seconds = 3

// One second's inputs. There's no reading if the drive didn't answer.
pub data Sensed { is_tank_full: Bool, reading: Reading? }

pub type Wish = run(Speed) | stop(Reason)
pub type Change = unchanged | started | stopped(Reason) | held_by_start_limit

type RampSeconds = Int where 0 <= it <= ramp_seconds

pub type Interlock {
  pub readonly settings: Settings,
  pub readonly starts: Starts,

  // What the drive is to be told, where none means to stop.
  pub readonly speed: Speed? = none,

  // How much longer the motor may take to reach its minimum speed.
  pub readonly ramp_left: RampSeconds = 0,

  // How many readings in a row have shown the motor switched off and still.
  pub readonly still_readings: Size = 0,
}

// The motor may have been running just before a reset, so a new interlock waits out the backspin.
pub fn Interlock.new(settings: Settings, starts: Starts) -> Interlock {
  Interlock { settings, starts }
}

// Whether the power is under this percentage of what the pump takes at that speed with no flow.
pub spec fn is_under(percent: Int, motor: Reading, shutoff: Int) -> Bool {
  100 * motor.watts * 50 * 50 * 50 < percent * shutoff * motor.hertz * motor.hertz * motor.hertz
}

// Whether a motor that's up to speed reads as air, against this shutoff or against the data sheet.
pub spec fn is_air(motor: Reading, shutoff: Int) -> Bool {
  is_under(70, motor, shutoff) or is_under(60, motor, 800)
}

// Whether the backspin wait and the start limit's have at most a second to go.
pub spec fn Interlock.is_wait_ending(self) -> Bool {
  @still_readings >= @settings.backspin_seconds
    and @starts.ages[@settings.starts_per_hour - 1] >= 3600
}

// Decides the motor's speed for the next second. Call it once a second.
pub fn Interlock.step(edit self, sensed: Sensed, shutoff: Shutoff, wish: Wish) -> Change {
  // A full tank stops the motor, and so does a wish to stop or a drive that doesn't answer.
  claim if sensed.is_tank_full or wish is :stop(_) or sensed.reading is none { @speed is none }

  // So does a reading of air. Neither that nor the wish's reason is put down to anything else.
  claim if old @speed is not none and sensed.reading is some(motor) and motor.hertz >= 30 {
    if is_air(motor, shutoff) {
      @speed is none and result == :stopped(:air)
    } else if wish is :stop(reason) {
      result == :stopped(reason)
    }
  }

  // Once the motor has reached its minimum speed, it's stopped if it falls back.
  claim if old @speed is not none and sensed.reading is some(motor) {
    if motor.hertz >= 30 { @ramp_left == 0 } else if old @ramp_left == 0 { @speed is none }
  }

  // The motor is never kept from starting, or stopped, without one of the rules' reasons.
  claim if wish is :run(speed) and not sensed.is_tank_full and sensed.reading is some(motor) {
    if old @speed is none {
      if motor.hertz == 0 and (old self).is_wait_ending() { @speed == speed }
    } else if motor.hertz >= 30 {
      is_air(motor, shutoff) or @speed == speed
    } else {
      old @ramp_left <= 1 or @speed == speed
    }
  }

  @starts.pass_second()
  @watch_motor(sensed.reading)

  // A full tank comes last, since it earns no rest and mustn't hide a reason that does.
  if @danger(sensed.reading, shutoff) is some(reason) { return @stop(reason) }
  match wish {
    :stop(reason) => @stop(reason)
    :run(_) if sensed.is_tank_full => @stop(:tank_full)
    :run(speed) => @run(speed)
  }
}

pub fn Interlock.stop(edit self, reason: Reason) -> Change {
  if @speed is none { return :unchanged }
  @speed = none
  :stopped(reason)
}

// Takes back a start that the drive wasn't told of. It still counts toward the limit.
pub fn Interlock.cancel_start(edit self) { @speed = none }

fn Interlock.run(edit self, speed: Speed) -> Change {
  if @speed is not none {
    @speed = speed
    return :unchanged
  }

  // It takes one more reading than there are seconds to span the wait.
  if @still_readings <= @settings.backspin_seconds { return :unchanged }
  if @starts.seconds_until_allowed(@settings.starts_per_hour) > 0 { return :held_by_start_limit }

  @starts.count_start()
  @speed = speed
  @ramp_left = ramp_seconds
  @still_readings = 0
  :started
}

fn Interlock.watch_motor(edit self, reading: Reading?) {
  is_still = @speed is none and reading is some(motor) and motor.hertz == 0
  @still_readings = if is_still { min(@still_readings, @settings.backspin_seconds) + 1 } else { 0 }

  is_up_to_speed = reading is some(motor) and motor.hertz >= min_hertz
  @ramp_left = if is_up_to_speed { 0 } else { max(@ramp_left - 1, 0) }
}

// Returns why this reading means that the motor mustn't run, whatever is wished.
fn Interlock.danger(self, reading: Reading?, shutoff: Shutoff) -> Reason? {
  motor = reading else return :no_answer
  if @speed is none { return none }
  if motor.hertz < min_hertz {
    return if @ramp_left == 0 { :too_slow } else { none }
  }

  if pump.classify(motor, shutoff) is :air { :air } else { none }
}

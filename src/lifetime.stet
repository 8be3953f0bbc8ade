// Proves the rules that span the controller's whole life, resets included. The program doesn't use
// this module.
//
// A Lifetime runs the real controller, and keeps the true history beside it. Its claims hold after
// any series of seconds, resets, clears and changes of settings, with any inputs. A reset in the
// middle of a tick is covered too, since it leaves the same state as a tick whose save fails,
// followed by a reset.
import ./controller { Controller }
import ./hardware { Drive, Float, Speed }
import ./interlock { Sensed, is_under }
import ./panel { Event, Panel }
import ./reason { Reason }
import ./record { Memory, Record, Stored }
import ./settings { Settings }
import ./starts { Starts }

// What becomes of a save. One that fails may still have been written, or may spoil the record.
pub type SaveFate = works | fails_unwritten | fails_written | fails_damaged

// The hardware during one second. Its first save meets one fate, and any others a second.
type Board {
  sensed: Sensed,
  stored: Stored,
  next_save: SaveFate = :works,
  later_saves: SaveFate = :works,
  is_powered: Bool = false,

  // What the panel showed.
  stop: Reason? = none,
  rest_seconds: Int = 0,
  is_start_unsaved: Bool = false,
}

Board is Drive {
  fn read(self) -> hardware.Reading? { @sensed.reading }
  fn command(edit self, speed: Speed?) { @is_powered = speed is not none }
}

Board is Float {
  fn is_tank_full(self) -> Bool { @sensed.is_tank_full }
}

Board is Panel {
  fn show(edit self, event: Event) {
    if event is :stopped(run) { @stop = run.reason }
    if event is :start_not_saved { @is_start_unsaved = true }
    if event is :resting(seconds) { @rest_seconds = seconds }
  }
}

Board is Memory {
  fn load(self) -> Stored { @stored }

  fn save(edit self, latest: Record) -> Memory.save {
    fate = replace(edit @next_save, @later_saves)
    match fate {
      :works | :fails_written => @stored = :found(latest)
      :fails_damaged => @stored = :damaged
      :fails_unwritten => {}
    }

    if fate is :works { :saved } else { :failed }
  }
}

// None of the ages is more than the true age of the start that it stands for.
spec fn is_cautious(remembered: Starts, starts: [Int], now: Int) -> Bool {
  every back in 0..20 {
    if back < starts.size {
      remembered.ages[back] <= now - starts[starts.size - 1 - back]
    }
  }
}

// None of the ages is less than the time since that start, or since the setback if that was later.
spec fn is_prompt(remembered: Starts, starts: [Int], now: Int, setback: Int) -> Bool {
  every back in 0..20 {
    since = if back < starts.size { max(starts[starts.size - 1 - back], setback) } else { setback }
    remembered.ages[back] >= min(now - since, 3601)
  }
}

// Whether every start is remembered as having been made since this time, if there is one.
spec fn is_used_up(remembered: Starts, since: Int?, now: Int) -> Bool {
  if since is some(time) {
    every back in 0..20 { remembered.ages[back] <= now - time }
  }
}

// Whether this many starts in an hour leaves room for another now.
spec fn has_room(limit: Int, starts: [Int], now: Int) -> Bool {
  starts.size < limit or now - starts[starts.size - limit] > 3600
}

// Whether a controller that boots from this would rest for at least this many seconds.
spec fn holds_rest(stored: Stored, seconds: Int) -> Bool {
  stored is :found(saved) and saved.knowledge.rest.seconds_left() >= seconds
}

// This is true of a second in which the controller didn't try to save, too.
spec fn no_save_failed() -> Bool {
  every Controller.save returned is_saved { is_saved }
}

pub type Lifetime {
  controller: Controller,
  settings: Settings,
  stored: Stored,

  // The true time of the latest tick, in seconds, and of every start.
  now: Int,
  pub readonly starts: List<Int>,
  is_powered: Bool,

  // The latest second at which the motor had power, or wasn't seen to be still.
  last_moving: Int,

  // The latest reset, or start that couldn't be saved. The controller errs toward waiting after
  // one.
  last_setback: Int,

  // When the controller, or a clear, last found the record damaged.
  last_damage: Int? = none,

  // The reason that the panel gave for the latest stop, and when the rest that it showed is over.
  last_stop: Reason?,
  rest_end: Int,
}
  // **After damage, the pump stays off for an hour,** whatever the limit is or becomes.
  claim if @is_powered and @last_damage is some(time) { @now - time > 3600 }

  // **The pump stays off for the whole of a rest, which is never over six hours.**
  claim if @now < @rest_end { not @is_powered }
  claim @rest_end <= @now + 6 * 3600

  // The others are what the proofs have to know between one second and the next.
  claim every at in 1..@starts.size { @starts[at - 1] <= @starts[at] }
  claim every start in @starts { start <= @now }
  claim is_cautious(@controller.interlock.starts, @starts, @now)
  claim is_used_up(@controller.interlock.starts, @last_damage, @now)
  claim match @stored {
    :blank => @starts.is_empty() and @last_damage is none
    :found(saved) =>
      is_cautious(saved.starts, @starts, @now) and is_used_up(saved.starts, @last_damage, @now)
    :damaged => true
  }

  claim @controller.interlock.settings == @settings and @controller.pilot.settings == @settings
  claim @is_powered == (@controller.interlock.speed is not none)
  claim @controller.pilot.speed() == @controller.interlock.speed
  claim @controller.pilot.knowledge.rest.seconds_left() == max(@rest_end - @now, 0)
  claim if @now < @rest_end and @controller.last_saved is not none {
    holds_rest(@stored, @rest_end - @now)
  }

  claim if @controller.pilot.knowledge.rest.pause is some(pause) { @last_stop == pause.reason }
  claim if @stored is :found(saved) and saved.knowledge.rest.pause is some(pause) {
    @last_stop == pause.reason and not @is_powered
  }

  claim @last_setback <= @now
  claim is_prompt(@controller.interlock.starts, @starts, @now, @last_setback)
  claim @controller.interlock.still_readings <= @now - @last_moving
  claim @controller.interlock.still_readings
    >= min(@now - max(@last_moving, @last_setback), @settings.backspin_seconds + 1)
  claim if @is_powered { @last_moving == @now }
  claim if @is_powered {
    @starts.last() is some(start) and @controller.interlock.ramp_left <= max(start + 3 - @now, 0)
  }

const unplugged = Sensed { is_tank_full: false, reading: none }

fn boot(settings: Settings, stored: Stored) -> Controller {
  var board = Board { sensed: unplugged, stored }
  with Memory, Panel = edit board { Controller.boot(settings) }
}

pub fn Lifetime.new(settings: Settings = Settings {}) -> Lifetime {
  Lifetime {
    controller: boot(settings, :blank),
    settings,
    stored: :blank,
    now: 0,
    starts: [],
    is_powered: false,
    last_moving: 0,
    last_setback: 0,
    last_stop: none,
    rest_end: 0,
  }
}

pub fn Lifetime.pass_second(
  edit self,
  sensed: Sensed,
  first_save: SaveFate,
  later_saves: SaveFate,
) {
  // Every start is in the history.
  claim @starts
    == if @is_powered and not old @is_powered { old @starts + [@now] } else { old @starts }

  // **No start puts more in the last hour than the limit that's now set.**
  claim @settings == old @settings
  claim if @is_powered and not old @is_powered {
    has_room(@settings.starts_per_hour, old @starts, @now)
  }

  // **No start comes until the motor has been still for the backspin wait that's now set.**
  spec backspin = old @settings.backspin_seconds
  claim if @is_powered and not old @is_powered { @now - old @last_moving > backspin }

  // **Three seconds after a start, a motor that's below 30 Hz gets no more power.**
  claim if @is_powered {
    sensed.reading is some(motor)
      and (motor.hertz >= 30 or (@starts.last() is some(start) and @now - start < 3))
  }

  // **Nor does one that gets there, and falls back.**
  claim if old @is_powered and sensed.reading is some(motor) {
    if motor.hertz >= 30 {
      @controller.interlock.ramp_left == 0
    } else {
      old @controller.interlock.ramp_left > 0 or not @is_powered
    }
  }

  // **Air earns a rest of at least 20 minutes, and low water at least 10.**
  spec was_powered = old @is_powered
  claim if was_powered and sensed.reading is some(motor) and motor.hertz >= 30 {
    if is_under(60, motor, 800) { @last_stop == :air and @rest_end >= @now + 20 * 60 }
  }

  claim if was_powered and not @is_powered {
    match @last_stop {
      some(:air) => @rest_end >= @now + 20 * 60
      some(:low_water) => @rest_end >= @now + 10 * 60
      some(:closed_valve | :odd_load | :too_slow) => @now < @rest_end <= @now + 80 * 60
      some(:tank_full | :no_answer) => @rest_end == old @rest_end
      some(:switched_off) | none => false
    }
  }

  // Nothing but a stop begins a rest, or changes one.
  claim if @is_powered or not was_powered { @rest_end == old @rest_end }

  // **A rest is in the record from the second of the stop,** or as soon as the memory works. Only
  // damage takes it out again.
  claim if @now < @rest_end and no_save_failed() { holds_rest(@stored, @rest_end - @now) }
  claim if @now < old @rest_end and holds_rest(old @stored, old @rest_end - old @now) {
    holds_rest(@stored, @rest_end - @now) or @stored is :damaged
  }

  // **The pump starts in the first second that no rule forbids it.** In the hour after a setback,
  // that's by the controller's own counts, which may be behind the true ones.
  spec is_ready = not sensed.is_tank_full and sensed.reading?.hertz == 0
  claim if is_ready
      and no_save_failed()
      and @now >= @rest_end
      and @now - old @last_moving > backspin {
    if has_room(@settings.starts_per_hour, old @starts, @now) {
      @is_powered or @now - old @last_setback <= 3600
    }
  }

  claim if no_save_failed() { @last_setback == old @last_setback }

  claim if is_ready and no_save_failed() and @now >= @rest_end and not was_powered {
    if (old @controller.interlock).is_wait_ending() { @is_powered }
  }

  // **A pump that's lifting water goes on until the tank is full or the water is low,** unless its
  // survey makes no sense.
  claim if old @controller.interlock.speed is some(speed)
      and sensed.reading is some(motor)
      and not sensed.is_tank_full {
    if motor.hertz == speed.hertz and not is_under(125, motor, (old @controller.pilot).shutoff()) {
      @is_powered or @last_stop is some(:low_water | :odd_load)
    }
  }

  var board = Board { sensed, stored: @stored, next_save: first_save, later_saves }
  with Drive, Float, Memory, Panel = edit board { @controller.tick() }

  @now += 1
  @stored = board.stored
  if board.is_powered and not @is_powered { @starts.push(@now) }
  if @is_powered or board.is_powered or sensed.reading?.hertz != 0 { @last_moving = @now }
  @is_powered = board.is_powered
  if board.is_start_unsaved { @last_setback = @now }
  if board.stop is some(reason) { @last_stop = reason }
  if board.rest_seconds > 0 { @rest_end = @now + board.rest_seconds }
}

pub fn Lifetime.switch_off(edit self, save: SaveFate) {
  claim @starts == old @starts and @rest_end == old @rest_end and not @is_powered
  claim if @now < @rest_end and no_save_failed() { holds_rest(@stored, @rest_end - @now) }

  var board = Board { sensed: unplugged, stored: @stored, next_save: save, is_powered: true }
  with Drive, Memory, Panel = edit board { @controller.switch_off() }
  @stored = board.stored
  @is_powered = board.is_powered
}

// The controller is off for any time, and boots from its record, which may be damaged meanwhile.
// The settings can only change while it's off.
pub fn Lifetime.reset(
  edit self,
  seconds_off: Size,
  is_record_damaged: Bool,
  new_settings: Settings? = none,
) {
  claim @starts == old @starts and @settings == (new_settings else old @settings)

  // **A reset doesn't shorten a rest that's in the record,** and the time without power is added.
  spec left = old @rest_end - old @now
  claim if holds_rest(old @stored, left) and not is_record_damaged { @rest_end - @now >= left }

  // **Nor does it make up a rest, or a start, that isn't in the record.**
  claim match @stored {
    :found(saved) => @rest_end - @now == saved.knowledge.rest.seconds_left()
      and @controller.interlock.starts == saved.starts
    :blank => @rest_end == @now and every age in @controller.interlock.starts.ages { age > 3600 }
    :damaged => @rest_end == @now and @last_damage == @now
  }

  claim @now == old @now + seconds_off
  claim @stored == if is_record_damaged { :damaged } else { old @stored }

  if is_record_damaged { @stored = :damaged }
  if new_settings is some(changed) { @settings = changed }
  @controller = boot(@settings, @stored)
  @now += seconds_off
  if @stored is :damaged { @last_damage = @now }
  @is_powered = false
  @last_moving = @now
  @last_setback = @now
  @rest_end = @now + (@controller.pilot.knowledge.rest.pause?.seconds_left else 0)
}

// The record is cleared while the controller is off, and it then boots. A clear that's killed, or
// can't save, either comes to the same or is just a reset.
pub fn Lifetime.clear(edit self) {
  claim @starts == old @starts and @settings == old @settings and @now == old @now

  // **A clear doesn't shorten a rest for low water or air that's in the record.**
  spec left = old @rest_end - old @now
  claim if old @last_stop is some(:low_water | :air) and holds_rest(old @stored, left) {
    @rest_end - @now >= left and holds_rest(@stored, left)
  }

  // **It ends a rest for the valve or the motor.**
  claim if old @last_stop is some(:closed_valve | :odd_load | :too_slow) { @rest_end == @now }

  // **It adds no wait to a sound record, and mends a damaged one,** whose hour is still waited.
  claim match old @stored {
    :found(saved) => @rest_end - @now <= saved.knowledge.rest.seconds_left()
      and @controller.interlock.starts == saved.starts
    :blank => @stored is :blank
    :damaged => @stored is :found(_) and @last_damage == @now
  }

  @reset(0, is_record_damaged: false)
  if @stored.cleared() is some(cleared) { @stored = :found(cleared) }
  @controller = boot(@settings, @stored)
  @rest_end = @now + (@controller.pilot.knowledge.rest.pause?.seconds_left else 0)
}

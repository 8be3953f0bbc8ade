// Proves the rules that span the controller's whole life, resets included. The program doesn't use
// this module.
//
// A Lifetime runs the real controller, and keeps the true history beside it. Its claims hold after
// any series of seconds and resets, with any inputs. A reset in the middle of a tick is covered
// too, since it leaves the same state as a tick whose save fails, followed by a reset.
import ./controller { Controller }
import ./hardware { Drive, Float, Speed }
import ./interlock { Sensed }
import ./panel { Event, Panel }
import ./record { Memory, Record, Stored }
import ./starts { Starts }

// What becomes of a save. One that fails may still have been written, or may spoil the record.
pub type SaveFate = works | fails_unwritten | fails_written | fails_damaged

// The hardware during one second. Its first save meets one fate, and any others a second.
type Board {
  sensed: Sensed,
  stored: Stored,
  next_save: SaveFate = :works,
  later_saves: SaveFate = :works,
  is_powered: Bool = false,
}

Board is Drive {
  fn read(self) -> hardware.Reading? { @sensed.reading }
  fn command(edit self, speed: Speed?) { @is_powered = speed is not none }
}

Board is Float {
  fn is_tank_full(self) -> Bool { @sensed.is_tank_full }
}

Board is Panel {
  fn show(self, _event: Event) {}
}

Board is Memory {
  fn load(self) -> Stored { @stored }

  fn save(edit self, latest: Record) -> Memory.save {
    fate = replace(edit @next_save, @later_saves)
    match fate {
      :works | :fails_written => @stored = :found(latest)
      :fails_damaged => @stored = :damaged
      :fails_unwritten => {}
    }

    if fate is :works { :saved } else { :failed }
  }
}

// None of the ages is more than the true age of the start that it stands for.
spec fn is_cautious(remembered: Starts, starts: [Int], now: Int) -> Bool {
  every back in 0..6 {
    if back < starts.size {
      remembered.ages[back] <= now - starts[starts.size - 1 - back]
    }
  }
}

pub type Lifetime {
  controller: Controller,
  stored: Stored,

  // The true time of the latest tick, in seconds, and of every start.
  now: Int,
  pub readonly starts: List<Int>,
  is_powered: Bool,

  // The latest second at which the motor had power, or wasn't seen to be still.
  last_moving: Int,
}
  // **No hour has more than six starts.**
  claim every at in 6..@starts.size { @starts[at] - @starts[at - 6] > 3600 }

  // The rest are what the proofs have to know between one second and the next.
  claim every at in 1..@starts.size { @starts[at - 1] <= @starts[at] }
  claim every start in @starts { start <= @now }
  claim is_cautious(@controller.interlock.starts, @starts, @now)
  claim match @stored {
    :blank => @starts.is_empty()
    :found(saved) => is_cautious(saved.starts, @starts, @now)
    :damaged => true
  }

  claim @is_powered == (@controller.interlock.speed is not none)
  claim @controller.interlock.still_readings <= @now - @last_moving
  claim if @is_powered {
    @starts.last() is some(start) and @controller.interlock.ramp_left <= max(start + 3 - @now, 0)
  }

const unplugged = Sensed { is_tank_full: false, reading: none }

fn boot(stored: Stored) -> Controller {
  var board = Board { sensed: unplugged, stored }
  with Memory, Panel = edit board { Controller.boot() }
}

pub fn Lifetime.new() -> Lifetime {
  Lifetime {
    controller: boot(:blank),
    stored: :blank,
    now: 0,
    starts: [],
    is_powered: false,
    last_moving: 0,
  }
}

pub fn Lifetime.pass_second(
  edit self,
  sensed: Sensed,
  first_save: SaveFate,
  later_saves: SaveFate,
) {
  // Every start is in the history.
  claim @starts
    == if @is_powered and not old @is_powered { old @starts + [@now] } else { old @starts }

  // **No start comes until the motor has been still for two minutes.**
  claim if @is_powered and not old @is_powered { @now - old @last_moving > 120 }

  // **Three seconds after a start, a motor that's below 30 Hz gets no more power.**
  claim if @is_powered {
    sensed.reading is some(motor)
      and (motor.hertz >= 30 or (@starts.last() is some(start) and @now - start < 3))
  }

  var board = Board { sensed, stored: @stored, next_save: first_save, later_saves }
  with Drive, Float, Memory, Panel = edit board { @controller.tick() }

  @now += 1
  @stored = board.stored
  if board.is_powered and not @is_powered { @starts.push(@now) }
  @is_powered = board.is_powered
  if @is_powered or sensed.reading?.hertz != 0 { @last_moving = @now }
}

pub fn Lifetime.switch_off(edit self, save: SaveFate) {
  claim @starts == old @starts and not @is_powered

  var board = Board { sensed: unplugged, stored: @stored, next_save: save, is_powered: true }
  with Drive, Memory, Panel = edit board { @controller.switch_off() }
  @stored = board.stored
  @is_powered = board.is_powered
}

// The controller is off for any time, and boots from its record, which may be damaged meanwhile.
pub fn Lifetime.reset(edit self, seconds_off: Size, is_record_damaged: Bool) {
  claim @starts == old @starts

  if is_record_damaged { @stored = :damaged }
  @controller = boot(@stored)
  @now += seconds_off
  @is_powered = false
  @last_moving = @now
}

// The pump's controller: once a second it reads its inputs, decides, and commands the drive.
import ./curve { Curve }
import ./hardware { Drive, Float }
import ./interlock { Change, Interlock, Sensed, is_air }
import ./panel { Panel }
import ./pilot { Pilot }
import ./record { Memory, Record }
import ./settings { Settings }
import ./starts { Starts }

// Time that has passed is lost at a reset unless it was saved. The first checkpoints come quickly,
// so that frequent resets can't keep a wait from ending, and later ones seldom, to spare the
// memory.
const first_checkpoint = 30
const longest_checkpoint_gap = 15 * 60

pub type Controller {
  pub readonly interlock: Interlock,
  pub readonly pilot: Pilot,

  // What the memory is known to hold. It's none until a save works, and after one that fails.
  pub readonly last_saved: Record? = none,
  seconds_awake: Int = 0,
  next_checkpoint: Int = first_checkpoint,
  was_held: Bool = false,
}

pub fn Controller.boot(settings: Settings) -> Controller {
  record = match Memory.load() {
    :found(saved) => saved
    :blank => Record { starts: Starts.never_started() }
    :damaged => {
      Panel.show(:record_damaged)
      Record { starts: Starts.used_up() }
    }
  }

  Controller {
    interlock: Interlock.new(settings, record.starts),
    pilot: Pilot.new(settings, record.knowledge),
  }
}

// Call this once a second.
pub fn Controller.tick(edit self) {
  claim Drive.command.calls.size == 1
  claim Drive.command(@interlock.speed) called

  // The motor is only told to run if the float has just said that the tank isn't full.
  claim before Drive.command(speed) { speed is none or last Float.is_tank_full returned false }

  // Air stops the pump. Whatever has been learned, that includes all under 480 W at 50 Hz.
  claim before Drive.command(speed) {
    last Drive.read returned reading
      and if reading is some(motor) and motor.hertz >= 30 {
        if is_air(motor, (old @pilot).shutoff()) { speed is none }
      }
  }

  // Whenever the pilot asks for a stop, as it does for low water, the drive is told to stop.
  claim before Drive.command(speed) {
    last Pilot.wish returned asked and if asked is :stop(_) { speed is none }
  }

  sensed = Sensed { is_tank_full: Float.is_tank_full(), reading: Drive.read() }
  earlier = @milestones()
  shutoff = @pilot.shutoff()
  wish = @pilot.wish(sensed.reading)
  var change = @interlock.step(sensed, shutoff, wish)

  // A start is saved before it happens, so that no reset can make the controller forget it.
  if change is :started and not @save() {
    @interlock.cancel_start()
    change = :unchanged
    Panel.show(:start_not_saved)
  }

  Drive.command(@interlock.speed)
  @note(change)
  if @milestones() != earlier { @save_changes() }
  @retry_saving_rest()
  @checkpoint()
}

pub fn Controller.switch_off(edit self) {
  change = @interlock.stop(:switched_off)
  Drive.command(none)
  @note(change)
  @save_changes()
}

pub fn Controller.record(self) -> Record {
  Record { starts: @interlock.starts, knowledge: @pilot.knowledge }
}

// These are saved as soon as they change, since a run that a reset ends has no stop to save them.
data Milestones { curve: Curve?, rest_doublings: Int, is_check_valve_leaking: Bool }

fn Controller.milestones(self) -> Milestones {
  Milestones {
    curve: @pilot.knowledge.curve,
    rest_doublings: @pilot.knowledge.rest.doublings,
    is_check_valve_leaking: @pilot.knowledge.is_check_valve_leaking,
  }
}

fn Controller.note(edit self, change: Change) {
  match change {
    :unchanged => {}
    :started => @pilot.note_start()
    :stopped(reason) => {
      @pilot.note_stop(reason)
      _ = @save()
    }
    :held_by_start_limit => if not @was_held {
      limit = @interlock.settings.starts_per_hour
      Panel.show(:held_by_start_limit(@interlock.starts.seconds_until_allowed(limit), limit))
    }
  }

  @was_held = change is :held_by_start_limit
}

// If a rest isn't in the record, a reset could restart the pump on a well that has just drawn air.
// So a save that failed during one is tried again every second.
fn Controller.retry_saving_rest(edit self) {
  if @last_saved is none and @pilot.knowledge.rest.pause is not none { _ = @save() }
}

fn Controller.checkpoint(edit self) {
  @seconds_awake += 1
  if @seconds_awake < @next_checkpoint { return }
  @next_checkpoint += min(@seconds_awake, longest_checkpoint_gap)
  @save_changes()
}

// If this save fails outside a rest, it's just tried again at the next checkpoint.
fn Controller.save_changes(edit self) {
  if @last_saved != @record() { _ = @save() }
}

fn Controller.save(edit self) -> Bool {
  // The proofs in lifetime.stet take a false result to mean that the memory failed.
  claim Memory.save.calls.size == 1 and result == (Memory.save returned :saved)

  record = @record()
  is_saved = Memory.save(record) is :saved
  @last_saved = if is_saved { record } else { none }
  is_saved
}

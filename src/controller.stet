// The pump's controller: once a second it reads its inputs, decides, and commands the drive.
import ./hardware { Drive, Float }
import ./interlock { Change, Interlock, Sensed }
import ./panel { Panel }
import ./starts { Starts }

pub type Controller { pub readonly interlock: Interlock, was_held: Bool = false }

pub fn Controller.boot() -> Controller {
  Controller { interlock: Interlock.new(Starts.never_started()) }
}

// Call this once a second.
pub fn Controller.tick(edit self) {
  sensed = Sensed { is_tank_full: Float.is_tank_full(), reading: Drive.read() }
  change = @interlock.step(sensed, :run(:hz50))
  Drive.command(@interlock.speed)
  @note(change)
}

pub fn Controller.switch_off(edit self) {
  change = @interlock.stop(:switched_off)
  Drive.command(none)
  @note(change)
}

fn Controller.note(edit self, change: Change) {
  match change {
    :unchanged => {}
    :started => Panel.show(:started)
    :stopped(reason) => Panel.show(:stopped(reason))
    :held_by_start_limit => if not @was_held {
      Panel.show(:held_by_start_limit(@interlock.starts.seconds_until_allowed()))
    }
  }

  @was_held = change is :held_by_start_limit
}

// Decides what the pump should be doing, from what it has learned. The interlock may overrule it.
import ./hardware { Reading }
import ./interlock { Wish }
import ./panel { Panel }
import ./pump { Shutoff }
import ./reason { Reason }
import ./record { Knowledge }
import ./run { Run }

pub type Pilot { pub readonly knowledge: Knowledge, run: Run? = none }

pub fn Pilot.new(knowledge: Knowledge) -> Pilot { Pilot { knowledge } }

pub fn Pilot.shutoff(self) -> Shutoff { pump.data_sheet_shutoff }

// Call this once a second.
pub fn Pilot.wish(edit self, reading: Reading?) -> Wish {
  @knowledge.rest.pass_second()
  if @knowledge.rest.pause is some(pause) { return :stop(pause.reason) }

  shutoff = @shutoff()
  edit current = @run else return :run(:hz50)
  motor = reading else return :stop(:no_answer)
  if current.observe(motor, pump.classify(motor, shutoff)) is some(reason) { return :stop(reason) }
  :run(current.speed)
}

pub fn Pilot.note_start(edit self) {
  @run = Run.new()
  Panel.show(:started)
}

pub fn Pilot.note_stop(edit self, reason: Reason) {
  ended = @run.take() else panic("a stop follows a start")
  @knowledge.rest.begin(reason, ended.seconds)
  Panel.show(:stopped(reason))
  if @knowledge.rest.pause is some(pause) { Panel.show(:resting(pause.seconds_left)) }
}

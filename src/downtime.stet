// The time that the pump was last off for, and what that teaches the refill's fit.
import ./curve { Curve }
import ./gauge { Sounding }
import ./hardware { Speed }
import ./panel { Panel }
import ./pump { Depth }
import ./record { Knowledge }
import ./refill { Recovery, Refill }

// This isn't saved, since after a reset there's no telling how long the pump has been off.
pub type Downtime {
  pub readonly seconds: Size = 0,

  // Where the last run left the water. It's none after a reset, or if that run measured no depth.
  depth_before: Depth?,

  // Where the next run found water, if there was no recovery to fit.
  unfitted_depth: Depth? = none,
}

pub fn Downtime.new(depth_before: Depth?) -> Downtime { Downtime { depth_before } }

pub fn Downtime.pass_second(edit self) { @seconds += 1 }

// Takes the next run's first depth, and fits the rest if it can. This is the only place that does.
pub fn Downtime.finish(edit self, edit known: Knowledge, first: Sounding, has_found_water: Bool) {
  if @depth_before is some(from) and by_same_curve(first, has_found_water) is some((curve, to)) {
    known.rest.note_recovery(@seconds, known.refill)
    Panel.show(:fitted(known.refill.learn(Recovery { from, to, seconds: @seconds }, curve.depth)))
  } else if has_found_water {
    @unfitted_depth = first.depth
  }
}

// The depths on either side of a rest have to come from the same curve. Returns the one that gave
// the depth before it, and the depth that it gives now.
fn by_same_curve(first: Sounding, has_found_water: Bool) -> (Curve, Depth)? {
  match first.source {
    :known_curve => (first.curve, first.depth)
    :survey(none) => none
    :survey(some(replaced)) => {
      // If the well is still low, the survey drew about as much as the rest brought back, and any
      // well would look slow.
      if not has_found_water { return none }
      (replaced, replaced.depth_at(:hz45, first.curve.normal[Int(Speed.hz45)]))
    }
  }
}

// A rest that wasn't fitted only counts once the next run has drawn the well down, so that a spate
// of resets only counts once.
pub fn Downtime.note_drawn_down(self, edit refill: Refill) {
  depth = @unfitted_depth else return
  if refill.note_untimed_rest(depth) is :refitted(fit) { Panel.show(:fitted(fit)) }
}

// These tests give the pilot exact readings, so that they can pin its thresholds.
import ./panel { Event }

type NoPanel {}

NoPanel is Panel {
  fn show(self, _event: Event) {}
}

with Panel = NoPanel {}

// What the data sheet's pump reads with the water at this depth, if its motor has this load.
fn reading_at(speed: Speed, metres: F64, load: F64) -> Reading {
  ratio = F64(speed.hertz) / 50.0
  flow = (max(110.0 * ratio * ratio - metres - 8.0, 0.0) / 0.0172).sqrt()
  watts = load * 800.0 * ratio * ratio * (ratio + flow / 75.0)
  Reading { hertz: speed.hertz, watts: watts.round().to_int(0, 10_000) else panic("out of range") }
}

// Waits out any rest, and starts a run.
fn Pilot.start(edit self) {
  while @wish(Reading { hertz: 0, watts: 0 }) is :stop(_) {}
  @note_start()
}

// Goes on with the run, and returns the pilot's last wish. The run ends if that's to stop.
fn Pilot.pump_for(edit self, time: Duration, metres: F64, load: F64 = 1.0) -> Wish {
  var speed = @run?.speed else panic("the pump is off")
  for _ in 0..time.seconds() {
    match @wish(reading_at(speed, metres, load)) {
      :run(next) => speed = next
      :stop(reason) => {
        @note_stop(reason)
        return :stop(reason)
      }
    }
  }

  :run(speed)
}

// A pilot in its first run, which has just surveyed the pump with the water at 40 m.
fn surveyed(settings: Settings = Settings {}) -> Pilot {
  var pilot = Pilot.new(settings, Knowledge {})
  pilot.start()
  expect pilot.pump_for(2m, 40.0) == :run(:hz50) and pilot.knowledge.trusted_curve() is not none
  pilot
}

test "low water calls for a survey only if the run never found it any higher" {
  var pilot = surveyed()
  expect pilot.pump_for(1m, 57.0) == :stop(:low_water)
  expect pilot.knowledge.trusted_curve() is not none

  pilot.start()
  expect pilot.pump_for(1m, 57.0) == :stop(:low_water)
  expect pilot.knowledge.trusted_curve() is none
}

test "after a reset, it checks the motor at 30 Hz, and surveys at once if that's over 1% out" {
  (load, is_same) = each((0.98, false), (0.995, true), (1.005, true), (1.02, false))
  var pilot = Pilot.new(Settings {}, surveyed().knowledge)
  pilot.start()
  expect pilot.pump_for(56s, 40.0, load) == :run(:hz30)
  expect pilot.pump_for(16s, 40.0, load) == :run(:hz50)
  expect (pilot.knowledge.trusted_curve() is not none) == is_same

  // Either way, it's soon at full speed with a curve that it trusts, and stays there.
  expect pilot.pump_for(80s, 40.0, load) == :run(:hz50)
    and pilot.knowledge.trusted_curve() is not none
  for _ in 0..10 { expect pilot.pump_for(16s, 40.0, load) == :run(:hz50) }
}

test "with a raised pump or the smallest margin, the motor has to be within half a percent" {
  (load, is_same) = each((0.99, false), (1.0, true), (1.006, false))
  settings = each(Settings { pump_metres: 59 }, Settings { margin_metres: 3 })
  var pilot = Pilot.new(settings, surveyed().knowledge)
  pilot.start()
  _ = pilot.pump_for(72s, 40.0, load)
  expect (pilot.knowledge.trusted_curve() is not none) == is_same
}

test "after a reset, a well that's already low gives no more water once it has been measured" {
  var pilot = Pilot.new(Settings {}, surveyed().knowledge)
  pilot.start()
  expect pilot.pump_for(56s, 57.0) == :run(:hz30)
  expect pilot.pump_for(16s, 57.0) == :stop(:low_water)
}

test "it slows at 48 m, doesn't speed up again in that run, and rests at 56 m" {
  var pilot = surveyed()
  expect pilot.pump_for(32s, 47.7) == :run(:hz50)
  expect pilot.pump_for(32s, 48.3) == :run(:hz45)
  expect pilot.pump_for(32s, 44.0) == :run(:hz45)
  expect pilot.pump_for(32s, 55.7) == :run(:hz45)
  expect pilot.pump_for(16s, 56.3) == :stop(:low_water)

  pilot.start()
  expect pilot.pump_for(56s, 44.0) == :run(:hz50)
}

test "it rests at the pump's depth less the margin, and slows 8 m above that" {
  (pump_metres, margin_metres, slows, rests) =
    each((70, 3, 59.0, 67.0), (70, 10, 52.0, 60.0), (53, 3, 42.0, 50.0))
  var pilot = surveyed(Settings { pump_metres, margin_metres })
  expect pilot.pump_for(32s, slows - 0.3) == :run(:hz50)
  expect pilot.pump_for(32s, slows + 0.3) == :run(:hz45)
  expect pilot.pump_for(32s, rests - 0.3) == :run(:hz45)
  expect pilot.pump_for(16s, rests + 0.3) == :stop(:low_water)
}

// Ends the run, and starts another after this long.
fn Pilot.restart(edit self, reason: Reason, time_off: Duration = 1h) {
  @note_stop(reason)
  for _ in 0..time_off.seconds() { _ = @wish(Reading { hertz: 0, watts: 0 }) }
  @start()
}

test "a survey keeps the refill's fit only if the motor is within 2% of the last" {
  (load, is_kept) = each((0.97, false), (0.99, true), (1.01, true), (1.03, false))
  var pilot = surveyed()
  pilot.restart(:tank_full)
  _ = pilot.pump_for(56s, 40.0)
  fit = pilot.knowledge.refill.fit else panic("nothing was fitted")

  // The run before the survey measures no depth, so there's no new rest to fit.
  pilot.restart(:tank_full)
  pilot.restart(:closed_valve)
  expect pilot.pump_for(3m, 42.0, load) == :run(:hz50)
  expect pilot.knowledge.refill.fit == if is_kept { fit } else { none }
}

test "the rest before a survey is fitted, unless the motor has changed or the well is still low" {
  (load, metres, is_fitted) = each((1.0, 42.0, true), (1.03, 42.0, false), (1.0, 57.0, false))
  var pilot = surveyed()
  pilot.restart(:closed_valve)
  _ = pilot.pump_for(3m, metres, load)
  expect (pilot.knowledge.refill.fit is not none) == is_fitted
}

test "20 resets only drop the fit if each run went on to draw the well down" {
  (first, last, is_kept) = each((42.0, 42.0, true), (57.0, 57.0, true), (42.0, 57.0, false))
  var pilot = surveyed()
  pilot.restart(:tank_full)
  _ = pilot.pump_for(56s, 40.0)
  for _ in 0..20 {
    pilot = Pilot.new(Settings {}, pilot.knowledge)
    pilot.start()
    if pilot.pump_for(3m, first) is :run(_) { _ = pilot.pump_for(1m, last) }
  }

  expect (pilot.knowledge.refill.fit is not none) == is_kept
}

test "a full pipe clears a leak's warning only after ten minutes off" {
  (time_off, is_cleared) = each((9m + 58s, false), (10m, true))
  var pilot = surveyed()
  pilot.knowledge.is_check_valve_leaking = true
  pilot.restart(:tank_full, time_off)
  _ = pilot.pump_for(56s, 40.0)
  expect pilot.knowledge.is_check_valve_leaking == not is_cleared
}

test "each stop is counted under its reason" {
  var pilot = surveyed()
  for reason in [Reason.tank_full, :air, :tank_full] { pilot.restart(reason) }
  expect pilot.knowledge.stops == [2, 0, 1, 0, 0, 0, 0, 0]
}

test "a curve lasts for 50 runs however they end, or for one after a reset" {
  (is_reset, runs) = each((false, 50), (true, 1))
  reason = each(Reason.tank_full, Reason.low_water)
  var pilot = surveyed()
  if is_reset {
    pilot = Pilot.new(Settings {}, pilot.knowledge)
    pilot.start()
  }

  for _ in 0..runs {
    expect pilot.knowledge.trusted_curve() is not none
    expect pilot.pump_for(2m, 40.0) == :run(:hz50)
    pilot.restart(reason)
  }

  expect pilot.knowledge.trusted_curve() is none
}

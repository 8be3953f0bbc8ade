// Each stop gives the true reason, on any motor, at any depth and from any record.
import ../../reason { Reason }
import ../../record { Stored }
import ../../settings { PumpMetres, Settings }
import ../fault { Fault }
import ../simulation { run_site }
import ../site { SitePlan }
import ./plans { HealthyMetres, Percent, Village, ample, deepest, with_fault }

// The record of a motor with this load, or else a blank one.
fn learned_with(load: Percent?) -> Stored {
  percent = load else return :blank
  :found(run_site(SitePlan { load: F64(percent) / 100.0 }, 5m).record())
}

test "a closed valve is told from air, and is tried less and less often until it's opened" {
  plan = with_fault(Fault { kind: :closed_valve, start: 10m, length: 1h })
  trial = run_site(SitePlan { ..plan, load: each(0.85, 1.0, 1.15) }, 3h)
  expect trial.stops()[0] == (10m + 5s, :closed_valve)
  expect trial.reasons() == [:closed_valve, :closed_valve, :closed_valve]
  expect trial.starts().map(start => start.seconds() / 60) == [2, 20, 40, 80]
}

test "a well that has gone dry is told from a closed valve, and a reset doesn't cut its rest" {
  plan = SitePlan { ..ample, water_table: 65.0, load: each(0.85, 1.0, 1.15), resets: [30m] }
  trial = run_site(plan, 4h)
  expect trial.reasons() == [:air, :air, :air]
  expect trial.starts()[1] > 1h
  expect trial.site().seconds_dry == 6
}

test "a lighter motor on an old record isn't taken for low water or a closed valve" {
  learned = run_site(SitePlan { ..ample, load: each(0.95, 1.15) }, 5m).record()
  plan = SitePlan { ..ample, water_table: 48.0, load: 0.85 }
  expect run_site(plan, 10m, stored: :found(learned)).stops() == []
}

test "a closed valve under a heavier motor on an old record isn't taken for low water" {
  learned = run_site(SitePlan { ..ample, load: 0.85 }, 5m).record()
  plan = SitePlan { ..with_fault(Fault { kind: :closed_valve, start: 0s }), load: 1.15 }
  expect run_site(plan, 10m, stored: :found(learned)).stops() == [(2m + 7s, :closed_valve)]
}

test "a light motor on a long lift isn't taken for a closed valve, in a survey or after a reset" {
  plan = SitePlan { ..ample, settings: deepest, water_table: 63.0, half_life: 1m, load: 0.85 }
  trial = run_site(SitePlan { ..plan, resets: [10m] }, 20m)
  expect trial.stops() == [] and trial.starts().size == 2 and trial.surveys() == 1
}

test "at every depth and load, a valve that closes at 45 Hz in a survey stops the pump in 5 s" (
  village: Village,
  pump_metres: PumpMetres,
) {
  var plan = village.plan(pump_metres - each(2, 10))
  plan.settings = Settings { pump_metres }
  plan.faults = [Fault { kind: :closed_valve, start: 3m }]
  expect run_site(plan, 4m).stops() == [(3m + 5s, :closed_valve)]
}

test "at every depth and load, on any record, air, low water and a closed valve are told apart" (
  seed: Int,
) {
  set_time_limit(120s)
  settings = Settings { pump_metres: each(45, 60, 61, 65, 70), margin_metres: 3 }
  load = each(0.85, 1.0, 1.15)
  stored = learned_with(each(none, some(85), some(115)))
  for (above_pump, reason) in [
    (-1.0, Reason.air),
    (1.5, Reason.low_water),
    (0.5, Reason.closed_valve),
    (10.0, Reason.closed_valve),
  ] {
    water_table = F64(settings.pump_metres) - above_pump
    var plan = SitePlan { ..ample, settings, water_table, half_life: 1m, load, seed }
    if reason is :closed_valve { plan.faults.push(Fault { kind: :closed_valve, start: 0s }) }
    expect run_site(plan, 8m, stored).reasons() == [reason]
  }
}

test "with nothing wrong, a well never runs dry, and only a full tank or low water stops it" (
  village: Village,
  water_table: HealthyMetres,
  settings: Settings,
) {
  trial = run_site(village.installed(water_table, settings), 10h)
  expect trial.site().seconds_dry == 0 and trial.site().litres_delivered > 200.0
  expect trial.stops().all(stop => stop.1 is :tank_full | :low_water)
}

test "whichever motor the record came from, each stop gives the true reason" (
  village: Village,
  water_table: HealthyMetres,
  earlier: (Village, HealthyMetres),
  is_valve_closed: Bool,
  settings: Settings,
) {
  learned = run_site(earlier.0.plan(earlier.1), 5m).record()
  var plan = village.installed(water_table, settings)
  if is_valve_closed { plan.faults.push(Fault { kind: :closed_valve, start: 0s }) }

  for entry in run_site(plan, 2h, stored: :found(learned)).entries {
    :stopped(run) = entry.event else continue
    expect (run.reason is :closed_valve) == is_valve_closed
    expect run.reason is :closed_valve | :tank_full | :low_water

    // A motor that's within 1% passes as the same, which adds to the usual error in a depth.
    if run.reason is :low_water { expect entry.depth > F64(plan.settings.rest_metres()) - 4.5 }
  }
}

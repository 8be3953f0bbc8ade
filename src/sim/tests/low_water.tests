// The well is rested before it runs dry.
import ../../settings { Settings }
import ../fault { Fault }
import ../simulation { Trial, is_near, run_site }
import ../site { SitePlan }
import ./plans {
  HealthyMetres, Metres, Mishaps, Resets, Village, add_mishaps, ample, deepest, regular_times,
  thirsty,
}

type Hours = Int where 0 <= it <= 6

// The most runs in a row that were stopped or reset before they had lasted two minutes, not
// counting those that found the water low.
fn Trial.most_runs_cut_short(self) -> Int {
  var most = 0, in_a_row = 0, start: Duration? = none
  for entry in @entries {
    if entry.event is :started { start = entry.time }
    if entry.event is not :stopped(_) | :reset { continue }
    began = start.take() else continue
    is_low = entry.event is :stopped(run) and run.reason is :low_water
    in_a_row = if is_low or entry.time - began > 2m { 0 } else { in_a_row + 1 }
    most = max(most, in_a_row)
  }

  most
}

test "the well is rested before it runs dry, at the depth that the controller reports" (seed: Int) {
  trial = run_site(SitePlan { ..thirsty, load: each(0.85, 1.15), seed }, 3h)
  expect trial.stops().size >= 2
  for entry in trial.entries {
    :stopped(run) = entry.event else continue
    expect run.reason == :low_water
    expect run.depth is some(depth) and is_near(depth, entry.depth)
  }

  expect trial.site().well.deepest < 58.0 and trial.site().seconds_dry == 0
}

test "a well that keeps up is never rested" { expect run_site(ample, 6h).stops() == [] }

test "at any depth, even with a drained pipe, a well is rested near the depth that was set" (
  seed: Int,
) {
  settings = Settings { pump_metres: each(45, 70), margin_metres: 3 }
  plan = SitePlan {
    ..thirsty,
    settings,
    water_table: F64(settings.pump_metres - 7),
    load: each(0.85, 1.15),
    seed,
    faults: [Fault { kind: :leak, start: 0s }],
  }

  trial = run_site(plan, 3h)
  expect trial.stops().size >= 2
  for entry in trial.entries {
    :stopped(run) = entry.event else continue
    expect run.reason == :low_water and is_near(100 * settings.rest_metres(), entry.depth)
  }
}

test "a motor that has become even a little heavier doesn't run the well dry" (seed: Int) {
  learned = run_site(SitePlan { ..thirsty, seed }, 5m).record()
  plan = SitePlan { ..thirsty, load: each(1.01, 1.02, 1.03, 1.05), seed }
  expect run_site(plan, 2h, stored: :found(learned)).site().well.deepest < 59.0
}

test "at the smallest margin, a motor that's 1% heavier still leaves room below the water" (
  seed: Int,
) {
  pump_metres = each(45, 60, 70)
  settings = Settings { pump_metres, margin_metres: 3 }
  plan = SitePlan { ..thirsty, settings, water_table: F64(pump_metres - 10), half_life: 12h, seed }
  learned = run_site(plan, 5m).record()
  trial = run_site(SitePlan { ..plan, load: 1.01, seed: ~seed }, 1h, stored: :found(learned))
  expect trial.site().well.deepest < F64(pump_metres - 1)
}

test "a well that has become far slower than its fit isn't drawn down a little at a time" {
  settings = each(Settings {}, Settings { pump_metres: 45, margin_metres: 3 }, deepest)
  pump = F64(settings.pump_metres)
  quick = SitePlan {
    settings,
    water_table: pump - 6.0,
    half_life: 5m,
    tank_litres: 500.0,
    daily_demand: 60_000.0,
  }

  learned = run_site(quick, 24h).record()
  slow = SitePlan { settings, water_table: pump - each(7.0, 5.0), half_life: 12h }
  expect run_site(slow, 48h, stored: :found(learned)).site().seconds_dry == 0
}

test "a slow well that's 3 m above the pump doesn't run dry, however high the pump hangs" {
  pump_metres = each(45, 52, 60, 70)
  settings = Settings { pump_metres }
  plan = SitePlan { settings, water_table: F64(pump_metres - 3), half_life: 12h }
  expect run_site(plan, 48h).site().seconds_dry == 0
}

test "through resets and faults, on any old record, a healthy well is rested before it runs dry" (
  village: Village,
  water_table: HealthyMetres,
  earlier: (Village, Metres, Hours, Settings),
  settings: Settings,
  mishaps: Mishaps,
  resets: Resets,
) {
  set_time_limit(300s)
  (earlier_village, earlier_table, hours, earlier_settings) = earlier
  learned = run_site(
    SitePlan { ..earlier_village.plan(earlier_table), settings: earlier_settings },
    1h * hours + 5m,
  ).record()

  // A healthy well's water table stays 8 m above the pump, even in a dry season.
  var plan = village.installed(water_table, settings)
  is_high = plan.water_table <= F64(plan.settings.pump_metres - 16)
  mild = mishaps.filter(
    mishap => mishap.kind is not :drought and (mishap.kind is not :dry_season or is_high)
  )
  add_mishaps(edit plan, mild, resets)

  // Three runs in a row that are cut short can use up the room below the rest mark.
  trial = run_site(plan, 24h, stored: :found(learned))
  expect trial.site().seconds_dry == 0 or trial.most_runs_cut_short() >= 3
}

test "when every run is cut short, the well does run dry, and the stop for air saves the pump" {
  resets = regular_times(200s, 100)
  trial = run_site(SitePlan { ..thirsty, water_table: 55.0, half_life: 12h, resets }, 3h)
  expect trial.most_runs_cut_short() >= 3 and trial.site().seconds_dry == 1
  expect trial.reasons() == [:air]
}

// The survey learns the motor's power, and is repeated when that's in doubt.
import ../../reason { Reason }
import ../../settings { PumpMetres, Settings }
import ../fault { Fault, Kind }
import ../simulation { is_near, run_site }
import ../site { SitePlan }
import ./plans { HealthyMetres, Village, ample, thirsty, with_fault }

type BriefSeconds = Int where 1 <= it <= 20

test "the first run learns the motor's power and the water's depth" (seed: Int) {
  water_table = each(35.0, 45.0, 55.0)
  load = each(0.85, 1.15)
  trial = run_site(SitePlan { ..ample, water_table, load, seed }, 5m)
  curve = trial.record().knowledge.curve else panic("nothing was learned")
  expect (F64(curve.shutoff) / 800.0 - load).abs() < 0.01
  expect is_near(curve.depth, trial.site().well.depth)
}

test "a survey that a closed valve spoils is thrown away, and done again" {
  trial = run_site(with_fault(Fault { kind: :closed_valve, start: 195s, length: 1m }), 20m)
  expect trial.stops() == [(4m, :odd_load)]
  expect trial.surveys() == 1
}

test "a valve that's shut for a moment in a survey doesn't cost the village water" {
  usual = SitePlan { water_table: 50.0 }
  plan = SitePlan { ..usual, faults: [Fault { kind: :closed_valve, start: 205s, length: 2s }] }
  expect run_site(plan, 24h).site().litres_delivered
    > 0.9 * run_site(usual, 24h).site().litres_delivered
}

test "whenever a valve closes in a survey, a curve that's kept has the true depth" (
  village: Village,
  water_table: HealthyMetres,
  length: BriefSeconds,
  pump_metres: PumpMetres,
) {
  var plan = village.installed(water_table, Settings { pump_metres })
  for second in 0..120 {
    plan.faults = [Fault { kind: :closed_valve, start: 2m + 1s * second, length: 1s * length }]
    for entry in run_site(plan, 5m).entries {
      if entry.event is :surveyed(curve) { expect is_near(curve.depth, entry.depth) }
    }
  }
}

test "the survey is repeated every 50 runs" {
  trial = run_site(SitePlan { ..ample, tank_litres: 1000.0 }, 36h)
  expect 50 < trial.starts().size <= 100
  expect trial.surveys() == 2
}

test "the run after air or a closed valve is a survey, and the run after other faults isn't" {
  (kind, reason, surveys) = each(
    (Kind.drought, Reason.air, 2),
    (Kind.closed_valve, Reason.closed_valve, 2),
    (Kind.weak_supply, Reason.too_slow, 1),
    (Kind.silent_drive, Reason.no_answer, 1),
  )

  plan = with_fault(Fault { kind, start: 10m, length: 4m })
  trial = run_site(SitePlan { ..plan, half_life: 1m }, 90m)
  expect trial.reasons() == [reason]
  expect trial.starts().size == 2 and trial.surveys() == surveys
}

test "a reset just after a survey doesn't lose it" {
  expect run_site(SitePlan { ..ample, resets: [4m + 1s] }, 15m).surveys() == 1
}

test "a record from a motor with a different load is soon corrected" {
  (before, after) = each((0.85, 1.15), (1.15, 0.85), (1.0, 0.93))
  learned = run_site(SitePlan { ..thirsty, load: before }, 5m).record()
  trial = run_site(SitePlan { ..thirsty, load: after }, 6h, stored: :found(learned))
  expect trial.surveys() == 1 and trial.site().seconds_dry == 0
  expect trial.stops().last()?.1 == :low_water
  expect trial.site().litres_delivered > 5000.0
}

// A leaking check valve is reported, and a sound one never is.
import ../../record { Stored }
import ../../settings { PumpMetres, Settings }
import ../fault { Fault, Kind }
import ../simulation { run_site }
import ../site { SitePlan }
import ./plans { HealthyMetres, QuickMinutes, Village, ample, thirsty, with_fault }

test "a leaking check valve is reported once, doesn't stop the pump, and is cleared when mended" {
  leak = Fault { kind: :leak, start: 30m, length: 4h }
  trial = run_site(SitePlan { ..thirsty, load: each(0.85, 1.15), faults: [leak] }, 8h)
  expect trial.times_of(:check_valve_leaks) == [trial.starts()[1] + 56s]
  expect trial.times_of(:check_valve_holds) is [mended] and mended > 270m
  expect trial.stops().all(stop => stop.1 == :low_water)
}

test "a reset just after a leak's warning doesn't lose it" {
  plan = SitePlan { tank_litres: 500.0, faults: [Fault { kind: :leak, start: 0s }] }
  warned = run_site(plan, 6h).times_of(:check_valve_leaks)[0]
  trial = run_site(SitePlan { ..plan, resets: [warned + 1s] }, warned + 2s)
  expect trial.record().knowledge.is_check_valve_leaking
}

test "a short stop doesn't clear a leak" {
  faults: List<Fault> = [
    Fault { kind: :leak, start: 0s, length: 10m },
    Fault { kind: :power_cut, start: 1s, length: 5m },
  ]

  trial = run_site(SitePlan { ..ample, faults, resets: [20m] }, 30m)
  expect trial.starts().size == 2 and trial.record().knowledge.is_check_valve_leaking
}

test "a sound check valve is never reported" (seed: Int) {
  expect run_site(SitePlan { tank_litres: 500.0, seed }, 7h).times_of(:check_valve_leaks) == []
}

test "water that falls quickly as a run begins isn't taken for a leak" {
  plan = SitePlan { ..with_fault(Fault { kind: :drought, start: 2m, length: 5m }), half_life: 1m }
  expect run_site(plan, 10m).times_of(:check_valve_leaks) == []
}

test "however a run's first minute goes, a leak is only reported if there is one" (
  village: Village,
  water_table: HealthyMetres,
  half_life: QuickMinutes,
  has_record: Bool,
  length: u8,
  pump_metres: PumpMetres,
) {
  var plan = SitePlan {
    ..village.installed(water_table, Settings { pump_metres }),
    half_life: 1m * half_life,
  }

  stored: Stored = if has_record { :found(run_site(plan, 5m).record()) } else { :blank }
  for kind in Kind.all.filter(kind => kind is not :leak) {
    for second in 90..180 by 5 {
      plan.faults = [Fault { kind, start: 1s * second, length: 1s * Int(length) }]
      expect run_site(plan, 6m, stored).times_of(:check_valve_leaks) == []
    }
  }
}

test "a pipe that has drained is reported, whatever the well, the motor and the record" (
  village: Village,
  water_table: HealthyMetres,
  earlier: Village?,
  pump_metres: PumpMetres,
) {
  stored: Stored =
    earlier.map(other => Stored.found(run_site(other.plan(40), 5m).record())) else :blank

  var plan = village.installed(water_table, Settings { pump_metres })
  plan.faults = [
    Fault { kind: :leak, start: 0s },
    Fault { kind: :power_cut, start: 0s, length: 8m },
  ]
  expect run_site(plan, 15m, stored).times_of(:check_valve_leaks).size == 1
}

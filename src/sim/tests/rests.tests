// Rests double while tries get nowhere, and one in twenty is long.
import ../../record { Stored }
import ../fault { Fault, Kind }
import ../simulation { Trial, run_site }
import ../site { SitePlan }
import ./plans { HealthyMetres, QuickMinutes, Village, ample, regular_times }

type Interruption = fault(Kind) | reset | end_of_run
type PeriodMinutes = Int where 30 <= it <= 240
type MiddlingMinutes = Int where 10 <= it <= 60

// A rest after a run that found water, and the half-life that the controller then went by.
data Rested { seconds: Int, half_life: Int }

// Runs the site `runs` times on one record, as that many commands would.
fn rests_in(plan: SitePlan, time: Duration, runs: Int = 1) -> List<Rested> {
  var rests = List<Rested>(), stored = Stored.blank
  for _ in 0..runs {
    var trial = Trial.new(plan, stored)
    while trial.site().now < time.seconds() {
      trial.entries.clear()
      trial.run_for(1m)
      seconds = trial.rests().last() else continue
      known = trial.record().knowledge
      if known.rest.doublings == 1 {
        rests.push(Rested { seconds, half_life: known.refill.half_life() })
      }
    }

    stored = trial.switch_off()
  }

  rests
}

// How many short rests came before each long one.
fn gaps_in(rests: [Rested]) -> List<Int> {
  var gaps = List<Int>(), short = 0
  for rest in rests {
    if rest.seconds <= max(rest.half_life, 10 * 60) {
      short += 1
    } else {
      expect rest.seconds == min(3 * rest.half_life, 6 * 3600)
      gaps.push(replace(edit short, 0))
    }
  }

  gaps
}

test "a run that finds water starts the rests over, even if a reset ends it" {
  faults: List<Fault> = [
    Fault { kind: :closed_valve, start: 10m, length: 1h },
    Fault { kind: :closed_valve, start: 85m },
  ]

  trial = run_site(SitePlan { ..ample, faults, resets: [85m] }, 2h)
  expect trial.starts().map(start => start.seconds() / 60) == [2, 20, 40, 80, 87, 97, 117]
}

test "however a run that found water ends, the rests that follow it start over" (
  village: Village,
  water_table: HealthyMetres,
  minutes: QuickMinutes,
) {
  // Three failed tries are followed by a run that begins after 72 minutes.
  var plan = SitePlan { ..village.plan(water_table), half_life: 1m, tank_litres: 1.0e9 }
  end = 75m + 1m * minutes
  plan.faults = [
    Fault { kind: :closed_valve, start: 0s, length: 1h },
    Fault { kind: :closed_valve, start: end },
  ]

  match each(Kind.all.map(kind => some(kind)) + [none]) {
    some(kind) => plan.faults.push(Fault { kind, start: end, length: 10s })
    none => plan.resets.push(end)
  }

  rests = run_site(plan, end + 5m).rests().map(seconds => seconds / 60)
  expect rests is [10, 20, 40, 5 | 10]
}

test "a reset every four hours doesn't triple every rest" {
  resets = regular_times(4h, 179)
  gaps = gaps_in(rests_in(SitePlan { half_life: 1h, resets }, 24h * 30))
  expect gaps.size > 5 and gaps.all(gap => gap >= 19)
}

test "sixty runs of two hours don't triple every rest" {
  gaps = gaps_in(rests_in(SitePlan { tank_litres: 50_000.0 }, 2h, runs: 60))
  expect gaps.size > 1 and gaps.all(gap => gap >= 19)
}

test "however often rests are interrupted, and by what, 19 short ones come before each long one" (
  village: Village,
  water_table: HealthyMetres,
  half_life: MiddlingMinutes,
  interruption: Interruption,
  period: PeriodMinutes,
) {
  set_time_limit(120s)
  var plan = SitePlan { ..village.plan(water_table), half_life: 1m * half_life, tank_litres: 1.0e9 }
  times = regular_times(1m * period, 72 * 60 / period)
  match interruption {
    :fault(kind) => plan.faults = times.map(start => Fault { kind, start, length: 1m })
    :reset => plan.resets = times
    :end_of_run => {}
  }

  runs = if interruption is :end_of_run { times.size } else { 1 }
  expect gaps_in(rests_in(plan, 72h / runs, runs)).all(gap => gap >= 19)
}

test "a well that stands all night with a full tank needs no long rest" {
  rests = rests_in(SitePlan {}, 96h)
  expect rests.size > 20 and gaps_in(rests) == []
}

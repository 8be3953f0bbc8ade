// Runs the real controller on the simulated site, whose referee checks every second. The tests that
// use this are in tests/, by subject.
import codec
import ../reason { Reason }
import ../record { Memory, Record, Stored }
import ../refill { Refill }
import ../settings { Settings }
import ./fault { Fault, Kind, Offset }
import ./tests/plans {
  HealthyMetres, Mishaps, QuickMinutes, Resets, Village, add_mishaps, ample, regular_times, thirsty,
}

type FakeMemory { stored: Stored }

FakeMemory is Memory {
  fn load(self) -> Stored { @stored }

  fn save(edit self, latest: Record) -> Memory.save {
    @stored = :found(latest)
    :saved
  }
}

// An event, with the time and the true depth of the water.
pub data Entry { time: Duration, depth: F64, event: Event }

// A simulation, with the controller's memory and all that has happened so far.
pub type Trial { simulation: Simulation, memory: FakeMemory, pub entries: List<Entry> = [] }

pub fn Trial.new(plan: SitePlan, stored: Stored) -> Trial {
  var memory = FakeMemory { stored }
  simulation = with Memory = edit memory { Simulation.new(plan) }
  Trial { simulation, memory }
}

pub fn Trial.run_for(edit self, time: Duration) {
  end = @simulation.site.now + time.seconds()
  with Memory = edit @memory {
    @simulation.run_until(end, (site, event) => {
      @entries.push(Entry { time: Duration.from_seconds(site.now), depth: site.well.depth, event })
    })
  }
}

// Ends the trial as the command would, and returns what the next one would find.
pub fn Trial.switch_off(edit self) -> Stored {
  with Memory = edit @memory {
    @simulation.switch_off((_, _) => {})
  }

  @memory.stored
}

pub fn run_site(plan: SitePlan, time: Duration, stored: Stored = :blank) -> Trial {
  var trial = Trial.new(plan, stored)
  trial.run_for(time)
  trial
}

pub fn Trial.site(self) -> read Site { @simulation.site }

// What the controller knows now, whether or not it has been saved.
pub fn Trial.record(self) -> Record { @simulation.controller.record() }

// The length in seconds of each rest.
pub fn Trial.rests(self) -> List<Int> {
  @entries.filter_map(entry => if entry.event is :resting(seconds) { seconds } else { none })
}

pub fn Trial.starts(self) -> List<Duration> {
  @entries.filter(entry => entry.event is :started).map(entry => entry.time)
}

pub fn Trial.stops(self) -> List<(Duration, Reason)> {
  @entries.filter_map(entry => {
    :stopped(run) = entry.event else return none
    (entry.time, run.reason)
  })
}

pub fn Trial.reasons(self) -> List<Reason> { @stops().map(stop => stop.1) }

pub fn Trial.surveys(self) -> Int { @entries.count(entry => entry.event is :surveyed(_)) }

pub fn Trial.times_of(self, event: Event) -> List<Duration> {
  @entries.filter(entry => entry.event == event).map(entry => entry.time)
}

// The simulated pump is a little weaker than its data sheet, which makes the water seem about a
// metre deeper than it is. The meter's noise adds up to two metres either way.
pub fn is_near(centimetres: Int, true_depth: F64) -> Bool {
  -1.0 < F64(centimetres) / 100.0 - true_depth < 3.0
}

test "a run that finds water starts the rests over, even if a reset ends it" {
  faults: List<Fault> = [
    Fault { kind: :closed_valve, start: 10m, length: 1h },
    Fault { kind: :closed_valve, start: 85m },
  ]

  trial = run_site(SitePlan { ..ample, faults, resets: [85m] }, 2h)
  expect trial.starts().map(start => start.seconds() / 60) == [2, 20, 40, 80, 87, 97, 117]
}

fn Trial.has_fitted(self, half_life: Duration, water_table: F64) -> Bool {
  fit = @record().knowledge.refill.fit else return false
  0.75 < F64(fit.half_life) / half_life.float_seconds() < 1.25
    and is_near(fit.water_table, water_table)
}

test "two days are enough to fit how quickly the well refills" {
  half_life = each(30m, 90m, 4h)
  trial = run_site(SitePlan { half_life }, 48h)
  expect trial.has_fitted(half_life, 40.0)
  expect trial.site().seconds_dry == 0
}

test "a slow well that's often found low still has its refill fitted" {
  fit = run_site(SitePlan { water_table: 52.0, half_life: 12h }, 120h).record().knowledge.refill.fit
  expect fit is some(found) and found.half_life > 4 * 3600
}

test "a dry season is seen as a lower water table, and not as a slower well" {
  trial = run_site(SitePlan { ..thirsty, faults: [Fault { kind: :dry_season, start: 12h }] }, 72h)
  expect trial.has_fitted(45m, 48.0)
  expect trial.site().seconds_dry == 0
}

test "the water that's reported is within 4% of what reached the tank" (seed: Int) {
  trial = run_site(SitePlan { ..thirsty, load: each(0.85, 1.15), seed }, 3h)
  reported = F64(trial.record().knowledge.millilitres) / 1000.0
  expect (reported / trial.site().litres_delivered - 1.0).abs() < 0.04
}

test "whatever ended the run before it, a rest that brings back the water teaches the fit" (
  village: Village,
  water_table: HealthyMetres,
  mishaps: Mishaps,
) {
  var plan = village.plan(water_table), is_fit_owed = false
  add_mishaps(edit plan, mishaps, [])
  for entry in run_site(plan, 12h).entries {
    match entry.event {
      :stopped(run) => {
        // No run lasts for five minutes unless it has found water.
        expect not (is_fit_owed and run.seconds > 300)
        is_fit_owed = run.depth is not none
      }
      :fitted(_) | :reset => is_fit_owed = false
      else => {}
    }
  }
}

test "however a run that found water ends, the rests that follow it start over" (
  village: Village,
  water_table: HealthyMetres,
  minutes: QuickMinutes,
) {
  // Three failed tries are followed by a run that begins after 72 minutes.
  var plan = SitePlan { ..village.plan(water_table), half_life: 1m, tank_litres: 1.0e9 }
  end = 75m + 1m * minutes
  plan.faults = [
    Fault { kind: :closed_valve, start: 0s, length: 1h },
    Fault { kind: :closed_valve, start: end },
  ]

  match each(Kind.all.map(kind => some(kind)) + [none]) {
    some(kind) => plan.faults.push(Fault { kind, start: end, length: 10s })
    none => plan.resets.push(end)
  }

  rests = run_site(plan, end + 5m).rests().map(seconds => seconds / 60)
  expect rests is [10, 20, 40, 5 | 10]
}

test "whatever went wrong, the village gets water again once it's over" (
  village: Village,
  water_table: HealthyMetres,
  mishaps: Mishaps,
  resets: Resets,
  settings: Settings,
) {
  set_time_limit(300s)

  // A well only has water to spare if it stands 4 m above where it's rested, as 52 m is above 56.
  var plan = SitePlan { ..village.installed(water_table, settings), tank_litres: 1.0e9 }
  plan.water_table = min(plan.water_table, F64(plan.settings.rest_metres() - 4))
  if plan.water_table < 35.0 { return }

  // The mishaps are over in 12 hours, and the well recovers from a drought in the next 12.
  plan.half_life = min(plan.half_life, 2h)
  add_mishaps(edit plan, mishaps, resets)
  before = run_site(plan, 24h).site().litres_delivered
  trial = run_site(plan, 32h)
  expect trial.site().litres_delivered > before + 200.0
  expect trial.stops().all(stop => stop.0 < 24h or stop.1 is :low_water)
}

test "an ordinary village gets all the water that it wants for three days" {
  expect run_site(SitePlan {}, 72h).site().tank.litres_short == 0.0
}

// This runs out of steps if each second looks through them all.
test "a day with 50,000 faults of any kind, or resets, is quick to simulate" {
  times = [Offset(0s)] + regular_times(3s, 49_999)
  plan = match each(Kind.all.map(kind => some(kind)) + [none]) {
    some(kind) => SitePlan { faults: times.map(start => Fault { kind, start, length: 1s }) }
    none => SitePlan { resets: times }
  }

  expect run_site(plan, 24h).site().now == 86_400
}

// A rest after a run that found water, and the half-life that the controller then went by.
data Rested { seconds: Int, half_life: Int }

// Runs the site `runs` times on one record, as that many commands would.
fn rests_in(plan: SitePlan, time: Duration, runs: Int = 1) -> List<Rested> {
  var rests = List<Rested>(), stored = Stored.blank
  for _ in 0..runs {
    var trial = Trial.new(plan, stored)
    while trial.site().now < time.seconds() {
      trial.entries.clear()
      trial.run_for(1m)
      seconds = trial.rests().last() else continue
      known = trial.record().knowledge
      if known.rest.doublings == 1 {
        rests.push(Rested { seconds, half_life: known.refill.half_life() })
      }
    }

    stored = trial.switch_off()
  }

  rests
}

// How many short rests came before each long one.
fn gaps_in(rests: [Rested]) -> List<Int> {
  var gaps = List<Int>(), short = 0
  for rest in rests {
    if rest.seconds <= max(rest.half_life, 10 * 60) {
      short += 1
    } else {
      expect rest.seconds == min(3 * rest.half_life, 6 * 3600)
      gaps.push(replace(edit short, 0))
    }
  }

  gaps
}

test "a reset every four hours doesn't triple every rest" {
  resets = regular_times(4h, 179)
  gaps = gaps_in(rests_in(SitePlan { half_life: 1h, resets }, 24h * 30))
  expect gaps.size > 5 and gaps.all(gap => gap >= 19)
}

test "sixty runs of two hours don't triple every rest" {
  gaps = gaps_in(rests_in(SitePlan { tank_litres: 50_000.0 }, 2h, runs: 60))
  expect gaps.size > 1 and gaps.all(gap => gap >= 19)
}

type Interruption = fault(Kind) | reset | end_of_run
type PeriodMinutes = Int where 30 <= it <= 240
type MiddlingMinutes = Int where 10 <= it <= 60

test "however often rests are interrupted, and by what, 19 short ones come before each long one" (
  village: Village,
  water_table: HealthyMetres,
  half_life: MiddlingMinutes,
  interruption: Interruption,
  period: PeriodMinutes,
) {
  set_time_limit(120s)
  var plan = SitePlan { ..village.plan(water_table), half_life: 1m * half_life, tank_litres: 1.0e9 }
  times = regular_times(1m * period, 72 * 60 / period)
  match interruption {
    :fault(kind) => plan.faults = times.map(start => Fault { kind, start, length: 1m })
    :reset => plan.resets = times
    :end_of_run => {}
  }

  runs = if interruption is :end_of_run { times.size } else { 1 }
  expect gaps_in(rests_in(plan, 72h / runs, runs)).all(gap => gap >= 19)
}

test "a well that stands all night with a full tank needs no long rest" {
  rests = rests_in(SitePlan {}, 96h)
  expect rests.size > 20 and gaps_in(rests) == []
}

// The litres that reach the tank in the three days after the first week. The well mustn't run dry.
fn litres_after_a_week(plan: SitePlan, stored: Stored = :blank) -> F64 {
  var trial = run_site(plan, 24h * 7, stored)
  before = trial.site().litres_delivered
  trial.run_for(24h * 3)
  expect trial.site().seconds_dry == 0
  trial.site().litres_delivered - before
}

const good_well = SitePlan { water_table: 47.0, half_life: 20m }

test "six dry hours don't leave a good well on six-hour rests" {
  steady = SitePlan { ..good_well, seed: each(1, 9) }
  upset = SitePlan { ..steady, faults: [Fault { kind: :dry_season, start: 0s, length: 6h }] }
  expect litres_after_a_week(upset) > 0.9 * litres_after_a_week(steady)
}

test "a water table that rises between two runs doesn't leave a well on six-hour rests" {
  set_time_limit(120s)
  risen = SitePlan { water_table: 46.0, half_life: 2h, seed: each(6, 7, 9, 14) }
  learned = run_site(SitePlan { ..risen, water_table: 52.0 }, 24h * 20).record()
  expect litres_after_a_week(risen, :found(learned)) > 0.9 * litres_after_a_week(risen)
}

// An earlier build saved this for the good well, 20 days after those six dry hours.
const stuck_record = """
  gny0XsCCAAD6+gLpFBEOEQ4RDhEOEQ4RDhEOEQ4RDhEOEQ4RDhEOEQ4RDhEOEQ4RDhEOEQ6HczMaiSyfzqOLyCrXve4Y
  HIILBMjSdINhCrgVXKsZjhIZ7BUZYFSDYQq4FVyrGaUSGfsVGWBUg2EKuBVcqxm/EhniFRlgVINhCrgVXKsZtRIZ4hUZ
  YFSDYQq4FVyrGbYSGeMVGWBUg2EKuBVcqxnCEhn3FRlgVINhCrgVXKsZtRIZ4BUZYFSDYQq4FVyrGbESGfgVGWBUg2EK
  uBVcqxnUEhnmFRlgVINhCrgVXKsZuhIZ4xUZYFSDYQq4FVyrGd4SGewVGWBUg2EKuBVcqxm9EhnoFRlgVINhCrgVXKsZ
  3hIZ9BUZYFSDYQq4FVyrGcQSGeIVGWBUg2EKuBVcqxnCEhnsFRlgVINhCrgVXKsZwhIZ9BUZYFSDYQq4FVyrGbgSGfQV
  GWBUg2EKuBVcqxmcEhngFRlgVINhCrgVXKsZ2RIZ4hUZYFSDYQq4FVyrGcISGeIVGWBUgmWCxoQZaAsZg6KDmxqfYNl6
  GR8DGewS6QW+BrcKkRdIJRk2SABLAAAAAAAAG2gJ/QWCoyQJowGCuqYM+cDUsxm7AQA8tkHx
  """

test "a record that's stuck on six-hour rests recovers, even if there's a reset in every one" {
  saved = codec.from_base64(stuck_record) else panic("not base64")
  stuck = record.decode(saved) else panic("it doesn't open")
  expect stuck.knowledge.refill.half_life() > 6 * 3600

  plan = SitePlan { ..good_well, resets: regular_times(4h, each(0, 60)) }
  expect litres_after_a_week(plan, :found(stuck)) > 0.9 * litres_after_a_week(plan)
}

// Nearer the depth at which the well is rested, the error in a survey alone can cost a fifth.
type RoomyMetres = Int where 35 <= it <= 48
type ResetHours = Int where 3 <= it <= 24

test "whatever has been fitted, a well that's steady for a week gives its water again" (
  village: Village,
  water_table: RoomyMetres,
  refill: Refill,
  reset_every: ResetHours?,
) {
  set_time_limit(120s)
  var plan = SitePlan { ..village.plan(water_table), tank_litres: 1.0e9 }
  if reset_every is some(hours) { plan.resets = regular_times(1h * hours, 240 / hours) }

  var learned = run_site(plan, 5m).record()
  learned.knowledge.refill = refill
  expect litres_after_a_week(plan, :found(learned)) > 0.8 * litres_after_a_week(plan)
}

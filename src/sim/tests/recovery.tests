// A well recovers within a week from a fit that has gone wrong.
import codec
import ../../record { Stored }
import ../../refill { Refill }
import ../fault { Fault }
import ../simulation { run_site }
import ../site { SitePlan }
import ./plans { Village, regular_times }

// Nearer the depth at which the well is rested, the error in a survey alone can cost a fifth.
type RoomyMetres = Int where 35 <= it <= 48
type ResetHours = Int where 3 <= it <= 24

const good_well = SitePlan { water_table: 47.0, half_life: 20m }

// An earlier build saved this for the good well, 20 days after those six dry hours.
const stuck_record = """
  gny0XsCCAAD6+gLpFBEOEQ4RDhEOEQ4RDhEOEQ4RDhEOEQ4RDhEOEQ4RDhEOEQ4RDhEOEQ6HczMaiSyfzqOLyCrXve4Y
  HIILBMjSdINhCrgVXKsZjhIZ7BUZYFSDYQq4FVyrGaUSGfsVGWBUg2EKuBVcqxm/EhniFRlgVINhCrgVXKsZtRIZ4hUZ
  YFSDYQq4FVyrGbYSGeMVGWBUg2EKuBVcqxnCEhn3FRlgVINhCrgVXKsZtRIZ4BUZYFSDYQq4FVyrGbESGfgVGWBUg2EK
  uBVcqxnUEhnmFRlgVINhCrgVXKsZuhIZ4xUZYFSDYQq4FVyrGd4SGewVGWBUg2EKuBVcqxm9EhnoFRlgVINhCrgVXKsZ
  3hIZ9BUZYFSDYQq4FVyrGcQSGeIVGWBUg2EKuBVcqxnCEhnsFRlgVINhCrgVXKsZwhIZ9BUZYFSDYQq4FVyrGbgSGfQV
  GWBUg2EKuBVcqxmcEhngFRlgVINhCrgVXKsZ2RIZ4hUZYFSDYQq4FVyrGcISGeIVGWBUgmWCxoQZaAsZg6KDmxqfYNl6
  GR8DGewS6QW+BrcKkRdIJRk2SABLAAAAAAAAG2gJ/QWCoyQJowGCuqYM+cDUsxm7AQA8tkHx
  """

// The litres that reach the tank in the three days after the first week. The well mustn't run dry.
fn litres_after_a_week(plan: SitePlan, stored: Stored = :blank) -> F64 {
  var trial = run_site(plan, 24h * 7, stored)
  before = trial.site().litres_delivered
  trial.run_for(24h * 3)
  expect trial.site().seconds_dry == 0
  trial.site().litres_delivered - before
}

test "six dry hours don't leave a good well on six-hour rests" {
  steady = SitePlan { ..good_well, seed: each(1, 9) }
  upset = SitePlan { ..steady, faults: [Fault { kind: :dry_season, start: 0s, length: 6h }] }
  expect litres_after_a_week(upset) > 0.9 * litres_after_a_week(steady)
}

test "a water table that rises between two runs doesn't leave a well on six-hour rests" {
  set_time_limit(120s)
  risen = SitePlan { water_table: 46.0, half_life: 2h, seed: each(6, 7, 9, 14) }
  learned = run_site(SitePlan { ..risen, water_table: 52.0 }, 24h * 20).record()
  expect litres_after_a_week(risen, :found(learned)) > 0.9 * litres_after_a_week(risen)
}

test "a record that's stuck on six-hour rests recovers, even if there's a reset in every one" {
  saved = codec.from_base64(stuck_record) else panic("not base64")
  stuck = record.decode(saved) else panic("it doesn't open")
  expect stuck.knowledge.refill.half_life() > 6 * 3600

  plan = SitePlan { ..good_well, resets: regular_times(4h, each(0, 60)) }
  expect litres_after_a_week(plan, :found(stuck)) > 0.9 * litres_after_a_week(plan)
}

test "whatever has been fitted, a well that's steady for a week gives its water again" (
  village: Village,
  water_table: RoomyMetres,
  refill: Refill,
  reset_every: ResetHours?,
) {
  set_time_limit(120s)
  var plan = SitePlan { ..village.plan(water_table), tank_litres: 1.0e9 }
  if reset_every is some(hours) { plan.resets = regular_times(1h * hours, 240 / hours) }

  var learned = run_site(plan, 5m).record()
  learned.knowledge.refill = refill
  expect litres_after_a_week(plan, :found(learned)) > 0.8 * litres_after_a_week(plan)
}

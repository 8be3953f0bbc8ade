// The fit finds how quickly the well refills.
import ../fault { Fault }
import ../simulation { Trial, is_near, run_site }
import ../site { SitePlan }
import ./plans { HealthyMetres, Mishaps, Village, add_mishaps, thirsty }

fn Trial.has_fitted(self, half_life: Duration, water_table: F64) -> Bool {
  fit = @record().knowledge.refill.fit else return false
  0.75 < F64(fit.half_life) / half_life.float_seconds() < 1.25
    and is_near(fit.water_table, water_table)
}

test "two days are enough to fit how quickly the well refills" {
  half_life = each(30m, 90m, 4h)
  trial = run_site(SitePlan { half_life }, 48h)
  expect trial.has_fitted(half_life, 40.0)
  expect trial.site().seconds_dry == 0
}

test "a slow well that's often found low still has its refill fitted" {
  fit = run_site(SitePlan { water_table: 52.0, half_life: 12h }, 120h).record().knowledge.refill.fit
  expect fit is some(found) and found.half_life > 4 * 3600
}

test "a dry season is seen as a lower water table, and not as a slower well" {
  trial = run_site(SitePlan { ..thirsty, faults: [Fault { kind: :dry_season, start: 12h }] }, 72h)
  expect trial.has_fitted(45m, 48.0)
  expect trial.site().seconds_dry == 0
}

test "whatever ended the run before it, a rest that brings back the water teaches the fit" (
  village: Village,
  water_table: HealthyMetres,
  mishaps: Mishaps,
) {
  var plan = village.plan(water_table), is_fit_owed = false
  add_mishaps(edit plan, mishaps, [])
  for entry in run_site(plan, 12h).entries {
    match entry.event {
      :stopped(run) => {
        // No run lasts for five minutes unless it has found water.
        expect not (is_fit_owed and run.seconds > 300)
        is_fit_owed = run.depth is not none
      }
      :fitted(_) | :reset => is_fit_owed = false
      else => {}
    }
  }
}

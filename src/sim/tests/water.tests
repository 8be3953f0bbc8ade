// The village gets its water, and the controller's total is right.
import ../../settings { Settings }
import ../simulation { run_site }
import ../site { SitePlan }
import ./plans { HealthyMetres, Mishaps, Resets, Village, add_mishaps, thirsty }

test "an ordinary village gets all the water that it wants for three days" {
  expect run_site(SitePlan {}, 72h).site().tank.litres_short == 0.0
}

test "whatever went wrong, the village gets water again once it's over" (
  village: Village,
  water_table: HealthyMetres,
  mishaps: Mishaps,
  resets: Resets,
  settings: Settings,
) {
  set_time_limit(300s)

  // A well only has water to spare if it stands 4 m above where it's rested, as 52 m is above 56.
  var plan = SitePlan { ..village.installed(water_table, settings), tank_litres: 1.0e9 }
  plan.water_table = min(plan.water_table, F64(plan.settings.rest_metres() - 4))
  if plan.water_table < 35.0 { return }

  // The mishaps are over in 12 hours, and the well recovers from a drought in the next 12.
  plan.half_life = min(plan.half_life, 2h)
  add_mishaps(edit plan, mishaps, resets)
  before = run_site(plan, 24h).site().litres_delivered
  trial = run_site(plan, 32h)
  expect trial.site().litres_delivered > before + 200.0
  expect trial.stops().all(stop => stop.0 < 24h or stop.1 is :low_water)
}

test "the water that's reported is within 4% of what reached the tank" (seed: Int) {
  trial = run_site(SitePlan { ..thirsty, load: each(0.85, 1.15), seed }, 3h)
  reported = F64(trial.record().knowledge.millilitres) / 1000.0
  expect (reported / trial.site().litres_delivered - 1.0).abs() < 0.04
}

// A well with its water table at 40 m and a half-life of an hour.
const exact = [
  Recovery { from: 5600, to: 4800, seconds: 3600 },
  Recovery { from: 5600, to: 4400, seconds: 7200 },
  Recovery { from: 4800, to: 4100, seconds: 10_800 },
  Recovery { from: 5000, to: 4000, seconds: 86_400 },
]

test "it finds the half-life and the water table, even from a wrong first guess" {
  var refill = Refill.new()
  surveyed_depth = each(3500, 4000, 5000)
  for recovery in exact { _ = refill.learn(recovery, surveyed_depth) }
  expect refill.fit is some(fit) and 3400 < fit.half_life < 3800 and 3980 < fit.water_table < 4020
}

test "rests that are all long enough to refill the well leave the half-life alone" {
  var refill = Refill.new()
  for _ in 0..20 { _ = refill.learn(exact[3], 4000) }
  expect 1750 < refill.half_life() < 1850
}

test "old recoveries are forgotten" {
  var refill = Refill.new()
  for _ in 0..20 {
    _ = refill.learn(Recovery { from: 5600, to: 5500, seconds: 3600 }, 4000)
  }

  for at in 0..20 { _ = refill.learn(exact[at % 4], 4000) }
  expect 3400 < refill.half_life() < 3800
}

test "any recovery gives a fit" (known: Refill, recovery: Recovery, surveyed_depth: Depth) {
  var refill = known
  fit = refill.learn(recovery, surveyed_depth)
  expect refill.fit == fit
}

import codec
import ./record

// A well with its water table at 40 m and a half-life of an hour.
const exact = [
  Recovery { from: 5600, to: 4800, seconds: 3600 },
  Recovery { from: 5600, to: 4400, seconds: 7200 },
  Recovery { from: 4800, to: 4100, seconds: 10_800 },
  Recovery { from: 5000, to: 4000, seconds: 86_400 },
]

test "it finds the half-life and the water table, even from a wrong first guess" {
  var refill = Refill.new()
  surveyed_depth = each(3500, 4000, 5000)
  for recovery in exact { _ = refill.learn(recovery, surveyed_depth) }
  expect refill.fit is some(fit) and 3400 < fit.half_life < 3800 and 3980 < fit.water_table < 4020
}

test "rests that are all long enough to refill the well leave the half-life alone" {
  var refill = Refill.new()
  for _ in 0..20 { _ = refill.learn(exact[3], 4000) }
  expect 1750 < refill.half_life() < 1850
}

test "old recoveries are forgotten" {
  var refill = Refill.new()
  for _ in 0..20 {
    _ = refill.learn(Recovery { from: 5600, to: 5500, seconds: 3600 }, 4000)
  }

  for at in 0..20 { _ = refill.learn(exact[at % 4], 4000) }
  expect 3400 < refill.half_life() < 3800
}

test "a fit outlasts 19 rests that can't be timed, and is dropped at the 20th" {
  var refill = Refill.new()
  fit = refill.learn(exact[0], 4000)
  for _ in 0..17 {
    expect refill.note_untimed_rest(4800) is :unchanged and refill.fit == fit
  }

  for _ in 0..2 {
    expect refill.note_untimed_rest(4800) is :refitted(latest) and refill.fit == latest
  }

  expect refill.fit is not none
  expect refill.note_untimed_rest(4800) is :dropped and refill.fit is none
}

test "a stop that's far shorter than the half-life doesn't keep a fit from being dropped" {
  var refill = Refill.new()
  _ = refill.learn(exact[0], 4000)
  _ = refill.learn(Recovery { from: 5600, to: 5510, seconds: 300 }, 4000)
  for _ in 0..19 { _ = refill.note_untimed_rest(4800) }
  expect refill.fit is none
}

test "high water that's forgotten stops holding the fit, even if no more rests are timed" {
  var refill = Refill.new()
  for _ in 0..10 {
    _ = refill.learn(Recovery { from: 5600, to: 3500, seconds: 86_400 }, 3500)
  }

  for _ in 0..15 { _ = refill.note_untimed_rest(4700) }
  expect refill.learn(Recovery { from: 5600, to: 4700, seconds: 6 * 3600 }, 4700).half_life
    > 4 * 3600
  for _ in 0..8 { _ = refill.note_untimed_rest(4700) }
  expect refill.fit is some(fit) and fit.half_life < 3 * 3600
}

test "any recovery gives a fit" (known: Refill, recovery: Recovery, surveyed_depth: Depth) {
  var refill = known
  fit = refill.learn(recovery, surveyed_depth)
  expect refill.fit == fit
}

test "a saved record tells the rests that were timed from those that weren't" {
  // This was saved after `run v --for 4h --tank 50000 --reset 70m`, whose reset is in a rest.
  encoded = codec.from_base64("""
    gny0XsCCAAD6+gLpFCMDEQ4RDhEOEQ4RDhEOEQ4RDhEOEQ4RDhEOEQ4RDhEOEQ4RDhEOEQ6HczMaiSyfzqOLyCrX
    ve4YMIILBMjSdINhCrgVXKsZaxMZBhYZUAmDYQq4FVyrGZMTGegVGQgHg2EKuBVcqxkoEBkoEACDYQq4FVyrGQMT
    GQMTAINhCrgVXKsZKBAZKBAA4ODg4ODg4ODg4ODg4ODggmWCxoQZNBAZKAqDmxqfYNl6GSADGREU6QXABrYKwRbE
    JLY1SAADAAAAAAABGuZGUYOjJJiUCaMAA+AAN8ZFEQ==
    """)
    else panic("not base64")

  saved = record.decode(encoded) else panic("it doesn't open")
  expect saved.knowledge.refill.recent.filter_map(slot => slot) == [
    :recovery(Recovery { from: 5638, to: 4971, seconds: 2384 }),
    :recovery(Recovery { from: 5608, to: 5011, seconds: 1800 }),
    :standing(4136),
    :standing(4867),
    :standing(4136),
  ]
  expect record.encode(saved) == encoded
}

type Metres = Int where 35 <= it <= 54
type Minutes = Int where 10 <= it <= 720

test "whatever was fitted before, a week is enough to stop resting a well for too long" (
  known: Refill,
  water_table: Metres,
  half_life: Minutes,
) {
  var refill = known, now = 0
  loop {
    // Each rest comes after an hour's pumping.
    seconds = refill.half_life().clamp(10 * 60, 6 * 3600)
    now += 3600 + seconds
    if now > 7 * 86_400 { break }
    left = F64(0.5).pow(F64(seconds) / F64(60 * half_life))
    to = 100 * water_table + (F64(5600 - 100 * water_table) * left).to_int_clamped(0, 5600)
    _ = refill.learn(Recovery { from: 5600, to, seconds }, 100 * water_table)
  }

  // A rest of two half-lives would cost a quarter of the water.
  expect refill.half_life() < 2 * 60 * half_life
}

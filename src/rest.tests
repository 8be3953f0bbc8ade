import ./refill { Recovery }

fn minutes_of_rest(
  edit rest: Rest,
  reason: Reason,
  refill: Refill,
  was_useful: Bool,
  settings: Settings = Settings {},
) -> Int {
  if was_useful { rest.note_water_found() }
  rest.begin(reason, refill, settings)
  (rest.pause?.seconds_left else 0) / 60
}

// A well that has been seen to refill halfway in this time, `count` times over.
fn refilled_in(seconds: Int, count: Int) -> Refill {
  var refill = Refill.new()
  for _ in 0..count {
    _ = refill.learn(Recovery { from: 5600, to: 4800, seconds }, 4000)
  }

  refill
}

test "rests double while runs get nowhere, and a useful run starts them over" {
  var rest = Rest.new(), minutes = List<Int>()
  for was_useful in [true, false, false, false, false, true] {
    minutes.push(minutes_of_rest(edit rest, :closed_valve, Refill.new(), was_useful))
  }

  expect minutes == [10, 20, 40, 80, 80, 10]
}

test "a low well rests for one half-life, from ten minutes to six hours" {
  (half_life, minutes) = each((60, 10), (1920, 32), (50_000, 360))
  var rest = Rest.new()
  expect minutes_of_rest(edit rest, :low_water, refilled_in(half_life, 1), true) == minutes
}

test "air earns twice the rest that low water does, up to six hours" {
  (half_life, minutes) = each((60, 20), (1920, 64), (50_000, 360))
  var rest = Rest.new()
  expect minutes_of_rest(edit rest, :air, refilled_in(half_life, 1), true) == minutes
}

test "a well that stays low gets four hours, however quick it's thought to be" {
  var rest = Rest.new(), minutes = List<Int>()
  for was_useful in [true, false, false, false, false, true] {
    minutes.push(minutes_of_rest(edit rest, :low_water, refilled_in(60, 1), was_useful))
  }

  expect minutes == [10, 20, 40, 240, 240, 10]
}

// The next rests of a well that's found low at the end of each run.
fn next_rests(edit rest: Rest, refill: Refill, count: Int) -> List<Int> {
  var minutes = List<Int>()
  for _ in 0..count {
    minutes.push(minutes_of_rest(edit rest, :low_water, refill, true))
  }

  minutes
}

test "after 19 short rests comes one that's three times as long, whether or not they're fitted" {
  var rest = Rest.new()
  refill = refilled_in(1920, each(1, 18, 19))
  for _ in 0..3 {
    expect next_rests(edit rest, refill, 20) == List.filled(19, 32) + [96]
  }
}

test "there's no long rest until a rest has been fitted" {
  var rest = Rest.new()
  expect next_rests(edit rest, Refill.new(), 30) == List.filled(30, 30)
}

test "a stop of two half-lives that's fitted stands for the long rest" {
  (seconds, minutes) = each((3839, 96), (3840, 32))
  var rest = Rest.new()
  refill = refilled_in(1920, 1)
  _ = next_rests(edit rest, refill, 19)
  rest.note_recovery(seconds, refill)
  expect next_rests(edit rest, refill, 1) == [minutes]
}

test "under a raised pump, a well that's still low rests for up to twice as long" {
  (pump_metres, expected) =
    each((45, [30, 120, 240, 360]), (57, [30, 72, 144, 288]), (70, [30, 60, 120, 240]))
  var rest = Rest.new(), minutes = List<Int>()
  for _ in 0..4 {
    minutes.push(minutes_of_rest(edit rest, :low_water, Refill.new(), false, Settings {
      pump_metres,
    }))
  }

  expect minutes == expected
}

test "a clear ends a rest for the valve or the motor, and leaves one for the well as it was" {
  (reason, seconds_left) = each(
    (Reason.closed_valve, 0),
    (Reason.odd_load, 0),
    (Reason.too_slow, 0),
    (Reason.low_water, 30 * 60 - 1),
    (Reason.air, 60 * 60 - 1),
  )

  var rest = Rest.new()
  rest.begin(reason, Refill.new(), Settings {})
  rest.pass_second()
  expect (rest.cleared().pause?.seconds_left else 0) == seconds_left
}

test "tries before a clear don't lengthen the rests after it" {
  reason = each(Reason.closed_valve, Reason.low_water, Reason.air)
  var rest = Rest.new()
  for _ in 0..4 { rest.begin(reason, Refill.new(), Settings {}) }
  rest = rest.cleared()
  expect minutes_of_rest(edit rest, :low_water, Refill.new(), false) == 30
}

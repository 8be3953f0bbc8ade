import ./hardware { Hertz }

fn at_hertz(hertz: Hertz) -> Sensed {
  Sensed { is_tank_full: false, reading: Reading { hertz, watts: 1400 } }
}

// Wishes to run until the motor starts, and returns how many seconds that took.
fn Interlock.wait_for_start(edit self) -> Int {
  var seconds = 1
  while @step(at_hertz(0), 800, :run(:hz50)) is not :started { seconds += 1 }
  seconds
}

fn just_started() -> Interlock {
  var interlock = Interlock.new(Settings {}, Starts.never_started())
  _ = interlock.wait_for_start()
  interlock
}

test "a full tank stops the motor, and keeps it from starting" {
  var interlock = just_started()
  full = Sensed { ..at_hertz(0), is_tank_full: true }
  expect interlock.step(full, 800, :run(:hz50)) == :stopped(:tank_full)
  for _ in 0..500 { expect interlock.step(full, 800, :run(:hz50)) == :unchanged }
  expect interlock.speed is none
  expect interlock.wait_for_start() == 1
}

test "one reading of air stops the motor" {
  var interlock = just_started()
  dry = Sensed { is_tank_full: false, reading: Reading { hertz: 50, watts: 360 } }
  expect interlock.step(dry, 800, :run(:hz50)) == :stopped(:air)
}

test "a float that rises in the same second doesn't hide air or low water" {
  (watts, wish, reason) =
    each((360, Wish.run(:hz50), Reason.air), (1350, Wish.stop(:low_water), Reason.low_water))

  var interlock = just_started()
  both = Sensed { is_tank_full: true, reading: Reading { hertz: 50, watts } }
  expect interlock.step(both, 800, wish) == :stopped(reason)
}

test "a running motor follows the wish" {
  var interlock = just_started()
  expect interlock.step(at_hertz(50), 800, :run(:hz45)) == :unchanged
  expect interlock.speed == :hz45
  expect interlock.step(at_hertz(45), 800, :stop(:switched_off)) == :stopped(:switched_off)
}

test "the motor has three seconds to reach its minimum speed" {
  var interlock = just_started()
  for _ in 0..2 {
    expect interlock.step(at_hertz(29), 800, :run(:hz50)) == :unchanged
  }

  expect interlock.step(at_hertz(29), 800, :run(:hz50)) == :stopped(:too_slow)
}

test "a motor that falls back below its minimum speed is stopped at once" {
  var interlock = just_started()
  expect interlock.step(at_hertz(30), 800, :run(:hz50)) == :unchanged
  expect interlock.step(at_hertz(29), 800, :run(:hz50)) == :stopped(:too_slow)
}

test "a drive that doesn't answer is told to stop" {
  var interlock = just_started()
  silent = Sensed { is_tank_full: false, reading: none }
  expect interlock.step(silent, 800, :run(:hz50)) == :stopped(:no_answer)
}

test "the backspin wait starts over whenever the motor isn't seen to be still" {
  var interlock = Interlock.new(Settings {}, Starts.never_started())
  for _ in 0..120 { _ = interlock.step(at_hertz(0), 800, :run(:hz50)) }
  _ = interlock.step(
    each(at_hertz(1), Sensed { is_tank_full: false, reading: none }),
    800,
    :run(:hz50),
  )
  expect interlock.wait_for_start() == 121
}

test "the seventh start waits until the first is over an hour old" {
  var interlock = just_started(), since_first = 0
  for _ in 0..6 {
    _ = interlock.stop(:switched_off)
    expect since_first <= 5 * 121
    since_first += interlock.wait_for_start()
  }

  expect since_first == 3601
}

test "it goes by the backspin wait and the start limit that are set" {
  limit = each(2, 20)
  backspin = each(60, 150)
  settings = Settings { starts_per_hour: limit, backspin_seconds: backspin }
  var interlock = Interlock.new(settings, Starts.never_started()), waits = List<Int>()
  for _ in 0..=limit {
    waits.push(interlock.wait_for_start())
    _ = interlock.stop(:switched_off)
  }

  expect waits[..limit].all(wait => wait == backspin + 1) and waits[1..].sum() == 3601
}

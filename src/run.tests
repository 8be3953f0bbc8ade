// Gives the run the same reading until it finds something.
fn Run.next_finding(edit self, reading: Reading, load: Load) -> Finding {
  loop {
    finding = @observe(reading, load)
    if finding is not :nothing_yet { return finding }
  }
}

fn Run.next_power(edit self, reading: Reading, load: Load) -> Deciwatts {
  :measured(measurement) = @next_finding(reading, load) else panic("the run found a fault")
  measurement.power
}

const normal = Reading { hertz: 50, watts: 1400 }

test "the first measurement waits for the pipe to fill, and then they come every 16 seconds" {
  var run = Run.new(:hz50)
  expect run.next_power(normal, :flow) == 14_000 and run.seconds == 56
  expect run.next_power(normal, :flow) == 14_000 and run.seconds == 72
}

test "a moment with no flow doesn't spoil a measurement" {
  var run = Run.new(:hz50)
  _ = run.next_finding(normal, :flow)
  for _ in 0..4 { _ = run.observe(Reading { hertz: 50, watts: 800 }, :no_flow) }
  expect run.next_power(normal, :flow) == 14_000
}

test "at a slow speed, a measurement is of the valve open or of it closed, and never a blend" {
  closed_for = each(1..16)
  open = Reading { hertz: 40, watts: 560 }
  var run = Run.new(:hz40)
  _ = run.next_finding(open, :flow)
  for _ in 0..closed_for { _ = run.observe(Reading { hertz: 40, watts: 410 }, :no_flow) }
  expect run.next_power(open, :flow) == if closed_for <= 8 { 5600 } else { 4100 }
}

test "no flow means a closed valve only at a speed that could lift the water" {
  var run = Run.new(:hz50)
  expect run.next_finding(Reading { hertz: 50, watts: 800 }, :no_flow) == :fault(:closed_valve)
  run = Run.new(:hz40)
  expect run.next_power(Reading { hertz: 40, watts: 410 }, :no_flow) == 4100
}

test "a drive that stays short of the speed it was given ends the run" {
  var run = Run.new(:hz50)
  expect run.next_finding(Reading { hertz: 42, watts: 800 }, :flow) == :fault(:too_slow)
  expect run.seconds == 10
}

test "every measurement has the run's first four readings and its first steady power" {
  watts = each(1442, 1443)
  var run = Run.new(:hz50)
  for _ in 0..4 { _ = run.observe(Reading { hertz: 50, watts }, :flow) }
  opening = Opening { speed: :hz50, early: 10 * watts, settled: 14_000 }
  expect run.next_finding(normal, :flow)
    == :measured(Measurement { speed: :hz50, power: 14_000, opening })

  run.speed = :hz45
  expect run.next_finding(Reading { hertz: 45, watts: 990 }, :flow)
    == :measured(Measurement { speed: :hz45, power: 9900, opening })
}

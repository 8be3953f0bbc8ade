// Gives the run the same reading until it finds something.
fn Run.next_finding(edit self, reading: Reading, load: Load) -> Finding {
  loop {
    finding = @observe(reading, load)
    if finding is not :nothing_yet { return finding }
  }
}

const normal = Reading { hertz: 50, watts: 1400 }

test "the first measurement waits for the pipe to fill, and then they come every 16 seconds" {
  var run = Run.new(:hz50)
  expect run.next_finding(normal, :flow) == :measured(14_000) and run.seconds == 56
  expect run.next_finding(normal, :flow) == :measured(14_000) and run.seconds == 72
}

test "a moment with no flow doesn't spoil a measurement" {
  var run = Run.new(:hz50)
  _ = run.next_finding(normal, :flow)
  for _ in 0..4 { _ = run.observe(Reading { hertz: 50, watts: 800 }, :no_flow) }
  expect run.next_finding(normal, :flow) == :measured(14_000)
}

test "at a slow speed, a measurement is of the valve open or of it closed, and never a blend" {
  closed_for = each(1..16)
  open = Reading { hertz: 40, watts: 560 }
  var run = Run.new(:hz40)
  _ = run.next_finding(open, :flow)
  for _ in 0..closed_for { _ = run.observe(Reading { hertz: 40, watts: 410 }, :no_flow) }
  expect run.next_finding(open, :flow) == :measured(if closed_for <= 8 { 5600 } else { 4100 })
}

test "no flow means a closed valve only at a speed that could lift the water" {
  var run = Run.new(:hz50)
  expect run.next_finding(Reading { hertz: 50, watts: 800 }, :no_flow) == :fault(:closed_valve)
  run = Run.new(:hz40)
  expect run.next_finding(Reading { hertz: 40, watts: 410 }, :no_flow) == :measured(4100)
}

test "a drive that stays short of the speed it was given ends the run" {
  var run = Run.new(:hz50)
  expect run.next_finding(Reading { hertz: 42, watts: 800 }, :flow) == :fault(:too_slow)
  expect run.seconds == 10
}

test "a run that begins over 3% above its settled power has a surge" {
  (watts, is_surge) = each((1442, false), (1443, true))
  var run = Run.new(:hz50)
  for _ in 0..4 { _ = run.observe(Reading { hertz: 50, watts }, :flow) }
  expect run.next_finding(normal, :flow) == :measured(14_000)
  expect run.opening(14_000).has_surge() == is_surge
}

test "a surge only shows a drained pipe if the water couldn't have stood that high" {
  // At 45 Hz, the data sheet's pump takes 1,050 W with the water at 31.6 m.
  (early, is_drained) = each((10_400, false), (10_600, true))
  expect Opening { speed: :hz45, early, settled: 9500 }.shows_drained_pipe(800) == is_drained
}

// Worked out by hand from the data sheet, for water at 40 m.
const at_40_metres: [Deciwatts; 5] = [1728, 3712, 6560, 10_055, 14_404]

fn scaled(percent: Int) -> [Deciwatts; 5] {
  var normal = at_40_metres
  for edit power in normal { power = power * percent / 100 }
  normal
}

test "a survey finds the shutoff power and the depth, whatever the motor's load" {
  percent = each(85, 100, 115)
  curve = Curve.of(scaled(percent)) else panic("rejected")
  expect curve.shutoff == 8 * percent
  expect (curve.depth - 4000).abs() <= 10
}

test "a survey is rejected if a valve was closed for one of its steps" {
  (step, no_flow) = each((1, 2744), (2, 4096), (3, 5832), (4, 8000))
  var normal = at_40_metres
  normal[step] = no_flow
  expect Curve.of(normal) is none
}

test "a survey is rejected if no water moved, or the motor is another size" {
  expect Curve.of([1728, 2744, 4096, 5832, 8000]) is none
  expect Curve.of(scaled(200)) is none
}

test "a survey needs a slowest step within a quarter of the data sheet" (normal: [Deciwatts; 5]) {
  expect Curve.of(normal) is none or 1295 <= normal[0] <= 2161
}

test "less power means deeper water" {
  curve = Curve.of(at_40_metres) else panic("rejected")
  expect curve.depth_at(:hz50, 14_404) == curve.depth
  expect (curve.depth_at(:hz50, 13_516) - 5600).abs() <= 10
  expect (curve.depth_at(:hz45, 9130) - 5600).abs() <= 10
}

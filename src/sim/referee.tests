// Powers the motor in each of these seconds, and returns the first at which a rule is broken.
fn first_foul(
  seconds: [Int],
  hertz: Int = 50,
  is_dry: Bool = false,
  was_tank_full: Bool = false,
  max_starts: Int = 6,
  backspin_seconds: Int = 120,
) -> Int? {
  var referee = Referee.new(max_starts, backspin_seconds)
  for now in seconds {
    second = Observed { now, is_powered: true, hertz, is_dry, was_tank_full }
    if referee.broken_rule(second) is not none { return now }
  }

  none
}

expect first_foul([0], was_tank_full: true) == 0
expect first_foul([0, 200, 201], is_dry: true) == 201
expect first_foul([0, 1, 122]) is none
expect first_foul([0, 1, 121]) == 121
expect first_foul([0, 1, 2, 3], hertz: 30) is none
expect first_foul([0, 1, 2, 3], hertz: 29) == 3
expect first_foul([0, 200, 400, 600, 800, 1000, 3601]) is none
expect first_foul([0, 200, 400, 600, 800, 1000, 3600]) == 3600
expect first_foul([0, 61], backspin_seconds: 60) is none
expect first_foul([0, 300], backspin_seconds: 300) == 300
expect first_foul([0, 200, 400], max_starts: 2) == 400
expect first_foul([0, 200, 400, 600, 800, 1000, 1200], max_starts: 7) is none

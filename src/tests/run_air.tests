// The `run` command on a dry well: the rests that air earns.
import server/scenarios
import ../main { blank_record, expect_output, settings_block, with_tool }

// A run that draws air at once: when it starts, when it stops, and the rest that it earns.
fn dry_try(started: Str, stopped: Str, rest: Str) -> Text {
  """
    day 1 {started}  started
    day 1 {stopped}  stopped: the pump is drawing air (0 L in 2 s)
    day 1 {stopped}  resting for {rest}
    """
}

// A well whose water is below the pump, and what a run there should print. With no depth for the
// pump, the folder isn't set up.
data DryWell {
  pump_metres: Int?,
  water_table: Int,
  hours: Int,
  tries: List<Text>,
  rest_left: Text,
  unmet: Text,
}

fn expect_only_air(well: DryWell) {
  var heading = well.tries.join("\n")
  if well.pump_metres is some(pump_at) {
    settings = settings_block(pump_at: pump_at, rests_at: pump_at - 4)
    expect_output("setup v --pump-depth {pump_at}", settings)
    heading.add("\n\n{settings}")
  }

  expect_output(
    "run v --for {well.hours}h --water-table {well.water_table}",
    """
      {heading}

      {blank_record}
        resting       {well.rest_left} more: the pump is drawing air
        stopped       {well.tries.size} times: the pump is drawing air

      The simulated site, after {well.hours} h
        delivered     0 L
        demand unmet  {well.unmet} L
        lowest water  {well.water_table}.0 m
        ran dry for   {2 * well.tries.size} s
      """,
  )
}

test "a dry well's rests double up to six hours" with scenarios {
  with_tool(() => expect_only_air(DryWell {
    pump_metres: none,
    water_table: 65,
    hours: 14,
    tries: [
      dry_try("00:02:00", "00:02:02", "1 h"),
      dry_try("01:02:02", "01:02:04", "2 h"),
      dry_try("03:02:04", "03:02:06", "4 h"),
      dry_try("07:02:06", "07:02:08", "6 h"),
      dry_try("13:02:08", "13:02:10", "6 h"),
    ],
    rest_left: "5 h 2 min",
    unmet: "8,900",
  }))
}

test "air under a pump that's raised a little earns twice the lengthened rest" with scenarios {
  with_tool(() => expect_only_air(DryWell {
    pump_metres: 54,
    water_table: 60,
    hours: 12,
    tries: [
      dry_try("00:02:00", "00:02:02", "1 h"),
      dry_try("01:02:02", "01:02:04", "2 h 48 min"),
      dry_try("03:50:04", "03:50:06", "5 h 36 min"),
      dry_try("09:26:06", "09:26:08", "6 h"),
    ],
    rest_left: "3 h 26 min",
    unmet: "7,100",
  }))
}

test "air under the highest pump earns twice the lengthened rest" with scenarios {
  with_tool(() => expect_only_air(DryWell {
    pump_metres: 45,
    water_table: 50,
    hours: 12,
    tries: [
      dry_try("00:02:00", "00:02:02", "1 h"),
      dry_try("01:02:02", "01:02:04", "4 h"),
      dry_try("05:02:04", "05:02:06", "6 h"),
      dry_try("11:02:06", "11:02:08", "6 h"),
    ],
    rest_left: "5 h 2 min",
    unmet: "7,100",
  }))
}

test "air in a quick well earns twice the four-hour least, up to six hours" with scenarios {
  with_tool(() => {
    expect_output(
      "run v --for 14h --refill 8m --water-table 52 --demand 100000 --fault drought@52m",
      """
        day 1 00:02:00  started
        day 1 00:04:00  learned the normal power: 173/275/565/924/1362 W at 30/35/40/45/50 Hz
        day 1 00:18:24  stopped: the water is low (618 L in 16 min 24 s, water at 56.0 m)
        day 1 00:18:24  resting for 30 min
        day 1 00:48:24  started
        day 1 00:49:20  the well refills halfway to 52.7 m in 16 min
        day 1 00:53:20  stopped: the water is low (192 L in 4 min 56 s, water at 56.5 m)
        day 1 00:53:20  resting for 16 min
        day 1 01:09:20  started
        day 1 01:09:22  stopped: the pump is drawing air (0 L in 2 s)
        day 1 01:09:22  resting for 1 h 4 min
        day 1 02:13:22  started
        day 1 02:13:24  stopped: the pump is drawing air (0 L in 2 s)
        day 1 02:13:24  resting for 2 h 8 min
        day 1 04:21:24  started
        day 1 04:21:26  stopped: the pump is drawing air (0 L in 2 s)
        day 1 04:21:26  resting for 6 h
        day 1 10:21:26  started
        day 1 10:21:28  stopped: the pump is drawing air (0 L in 2 s)
        day 1 10:21:28  resting for 6 h

        The controller's record, from all runs
          pumped        about 810 L
          normal power  173/275/565/924/1362 W at 30/35/40/45/50 Hz
          refills       halfway to 52.7 m in 16 min
          check valve   no leak seen
          resting       2 h 21 min more: the pump is drawing air
          stopped       2 times: the water is low
          stopped       4 times: the pump is drawing air

        The simulated site, after 14 h
          delivered     815 L
          demand unmet  53,685 L
          lowest water  75.0 m
          ran dry for   8 s
        """,
    )
  })
}

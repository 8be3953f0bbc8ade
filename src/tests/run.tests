// The `run` command: its options, and what it prints.
import server/scenarios { run_command }
import ../main { blank_record, expect_output, printed_by, with_tool }

test "it fills the tank, and says why it stopped" with scenarios {
  with_tool(() => {
    expect_output(
      "run v --for 1h --tank 1000",
      """
        day 1 00:02:00  started
        day 1 00:04:00  learned the normal power: 173/359/645/991/1427 W at 30/35/40/45/50 Hz
        day 1 00:11:16  stopped: the tank is full (498 L in 9 min 16 s, water at 46.3 m)

        The controller's record, from all runs
          pumped        about 498 L
          normal power  173/359/645/991/1427 W at 30/35/40/45/50 Hz
          refills       not learned yet
          check valve   no leak seen
          stopped       1 time: the tank is full

        The simulated site, after 1 h
          delivered     500 L
          demand unmet  0 L
          lowest water  44.7 m
          ran dry for   0 s
        """,
    )
  })
}

test "it prints the README's example, in which a leak is found and mended" with scenarios {
  with_tool(() => {
    expect_output(
      "run village --for 3h --tank 50000 --fault leak@30m+70m",
      """
        day 1 00:02:00  started
        day 1 00:04:00  learned the normal power: 173/359/645/991/1427 W at 30/35/40/45/50 Hz
        day 1 00:58:24  stopped: the water is low (2,445 L in 56 min 24 s, water at 56.0 m)
        day 1 00:58:24  resting for 30 min
        day 1 01:28:24  started
        day 1 01:29:20  the well refills halfway to 41.3 m in 38 min
        day 1 01:29:20  warning: the check valve leaks, since the pipe had drained
        day 1 02:00:00  stopped: the water is low (1,244 L in 31 min 36 s, water at 56.1 m)
        day 1 02:00:00  resting for 38 min 3 s
        day 1 02:38:03  started
        day 1 02:38:59  the well refills halfway to 41.7 m in 38 min
        day 1 02:38:59  the check valve holds again
        day 1 03:00:00  stopped: the controller was switched off (884 L in 21 min 56 s, water at 53.9 m)

        The controller's record, from all runs
          pumped        about 4,574 L
          normal power  173/359/645/991/1427 W at 30/35/40/45/50 Hz
          refills       halfway to 41.7 m in 38 min
          check valve   no leak seen
          stopped       2 times: the water is low
          stopped       1 time: the controller was switched off

        The simulated site, after 3 h
          delivered     4,572 L
          demand unmet  0 L
          lowest water  56.0 m
          ran dry for   0 s
        """,
    )
  })
}

test "a survey that makes no sense and a weak supply each stop the pump, and earn a rest"
    with scenarios {
  with_tool(() => {
    expect_output(
      "run v --for 30m --fault closed-valve@195s+1m --fault weak-supply@20m",
      """
        day 1 00:02:00  started
        day 1 00:04:00  stopped: the load doesn't fit the pump's data sheet (68 L in 2 min)
        day 1 00:04:00  resting for 10 min
        day 1 00:14:00  started
        day 1 00:16:00  learned the normal power: 173/354/643/991/1422 W at 30/35/40/45/50 Hz
        day 1 00:20:02  stopped: the motor can't hold its speed (309 L in 6 min 2 s, water at 44.2 m)
        day 1 00:20:02  resting for 5 min
        day 1 00:25:02  started
        day 1 00:25:05  stopped: the motor can't hold its speed (0 L in 3 s)
        day 1 00:25:05  resting for 10 min

        The controller's record, from all runs
          pumped        about 377 L
          normal power  173/354/643/991/1422 W at 30/35/40/45/50 Hz
          refills       not learned yet
          check valve   no leak seen
          resting       5 min 6 s more: the motor can't hold its speed
          stopped       1 time: the load doesn't fit the pump's data sheet
          stopped       2 times: the motor can't hold its speed

        The simulated site, after 30 min
          delivered     380 L
          demand unmet  0 L
          lowest water  43.5 m
          ran dry for   0 s
        """,
    )
  })
}

test "a heavier motor is surveyed in its first run, and checked after a reset" with scenarios {
  with_tool(() => {
    _ = printed_by("run v --for 1h --tank 1000")
    expect_output(
      "run v --for 20m --load 110 --reset 12m",
      """
        day 1 00:02:00  started
        day 1 00:04:32  learned the normal power: 190/395/711/1093/1566 W at 30/35/40/45/50 Hz
        day 1 00:12:00  the controller was reset
        day 1 00:14:03  started
        day 1 00:20:00  stopped: the controller was switched off (300 L in 5 min 56 s, water at 47.4 m)

        The controller's record, from all runs
          pumped        about 1,106 L
          normal power  190/395/711/1093/1566 W at 30/35/40/45/50 Hz
          refills       not learned yet
          check valve   no leak seen
          stopped       1 time: the tank is full
          stopped       1 time: the controller was switched off

        The simulated site, after 20 min
          delivered     819 L
          demand unmet  0 L
          lowest water  47.2 m
          ran dry for   0 s
        """,
    )
  })
}

test "a well that's reset after a dry spell is fitted again within eight days" with scenarios {
  with_tool(() => {
    expect_output(
      "run v --for 8d -q --water-table 47 --refill 20m --fault dry-season@0s+6h --reset 20h --reset 44h",
      """
        The controller's record, from all runs
          pumped        about 85,658 L
          normal power  172/274/576/933/1369 W at 30/35/40/45/50 Hz
          refills       halfway to 48.1 m in 19 min
          check valve   no leak seen
          stopped       4 times: the tank is full
          stopped       86 times: the water is low

        The simulated site, after 8 d
          delivered     86,009 L
          demand unmet  76,491 L
          lowest water  55.5 m
          ran dry for   0 s
        """,
    )
  })
}

test "a setting that's out of range is refused" with scenarios {
  with_tool(() => {
    option = each("--for 0s", "--water-table 34", "--refill 13h", "--tank 499", "--load 116")
    refused = run_command("run well {option}")
    expect refused.exit_code == 2 and refused.stdout == ""
  })
}

test "each setting reaches the simulated site" with scenarios {
  with_tool(() => {
    (option, line) = each(
      ("--load 115", "  normal power  "),
      ("--seed 2", "  normal power  "),
      ("--refill 5m", "  lowest water  "),
      ("--demand 900000", "  demand unmet  "),
    )

    usual = printed_by("run usual --for 6h -q").filter(each => each.starts_with(line))
    changed = printed_by("run changed --for 6h -q {option}").filter(each => each.starts_with(line))
    expect usual.size == 1 and changed.size == 1 and changed != usual
  })
}

test "faults and resets happen when the command line says" with scenarios {
  with_tool(() => {
    lines = printed_by("run well --for 1h --reset 5m --fault silent-drive@10m+1m")
    expect lines[2] == "day 1 00:05:00  the controller was reset"
    expect lines[4].starts_with("day 1 00:10:00  stopped: the drive doesn't answer")
    expect run_command("run well --fault fire@1h").exit_code == 2
  })
}

test "power cuts may overlap, and come in any order" with scenarios {
  with_tool(() => {
    expect_output(
      "run v --for 5h --water-table 65 --fault power-cut@2h+30m --fault power-cut@30m+20m --fault power-cut@40m+20m --fault power-cut@130m+5m",
      """
        day 1 00:02:00  started
        day 1 00:02:02  stopped: the pump is drawing air (0 L in 2 s)
        day 1 00:02:02  resting for 1 h
        day 1 01:00:00  the controller was reset
        day 1 01:46:02  started
        day 1 01:46:04  stopped: the pump is drawing air (0 L in 2 s)
        day 1 01:46:04  resting for 2 h
        day 1 02:30:00  the controller was reset
        day 1 04:29:59  started
        day 1 04:30:01  stopped: the pump is drawing air (0 L in 2 s)
        day 1 04:30:01  resting for 4 h

        {blank_record}
          resting       3 h 30 min more: the pump is drawing air
          stopped       3 times: the pump is drawing air

        The simulated site, after 5 h
          delivered     0 L
          demand unmet  0 L
          lowest water  65.0 m
          ran dry for   6 s
        """,
    )
  })
}

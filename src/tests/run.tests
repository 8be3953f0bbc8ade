// The `run` command: its options, and what it prints.
import server/scenarios { run_command }
import ../main { blank_record, expect_output, printed_by, with_tool }

test "it fills the tank, and says why it stopped" with scenarios {
  with_tool(() => {
    lines = printed_by("run well --for 1h --tank 1000")
    expect lines[0] == "day 1 00:02:00  started"
    expect lines[1].starts_with("day 1 00:04:00  learned the normal power: 173/359/645/991/1427 W")
    expect lines[2]
      == "day 1 00:11:16  stopped: the tank is full (498 L in 9 min 16 s, water at 46.3 m)"
    expect lines.has("  stopped       1 time: the tank is full")
    expect lines.has("  delivered     500 L")
  })
}

test "it prints the lines that the README shows" with scenarios {
  with_tool(() => {
    lines = printed_by("run trial --for 9h --fault leak@1h --fault closed-valve@7h+15m")
    for line in [
      "day 1 00:58:24  stopped: the water is low (2,445 L in 56 min 24 s, water at 56.0 m)",
      "day 1 00:58:24  resting for 30 min",
      "day 1 01:28:24  started",
      "day 1 01:29:20  warning: the check valve leaks, since the pipe had drained",
      "day 1 01:29:20  the well refills halfway to 41.3 m in 38 min",
    ] {
      expect lines.has(line)
    }
  })
}

test "a setting that's out of range is refused" with scenarios {
  with_tool(() => {
    option = each("--for 0s", "--water-table 34", "--refill 13h", "--tank 499", "--load 116")
    refused = run_command("run well {option}")
    expect refused.exit_code == 2 and refused.stdout == ""
  })
}

test "each setting reaches the simulated site" with scenarios {
  with_tool(() => {
    (option, line) = each(
      ("--load 115", "  normal power  "),
      ("--seed 2", "  normal power  "),
      ("--refill 5m", "  lowest water  "),
      ("--demand 900000", "  demand unmet  "),
    )

    usual = printed_by("run usual --for 6h -q").filter(each => each.starts_with(line))
    changed = printed_by("run changed --for 6h -q {option}").filter(each => each.starts_with(line))
    expect usual.size == 1 and changed.size == 1 and changed != usual
  })
}

test "faults and resets happen when the command line says" with scenarios {
  with_tool(() => {
    lines = printed_by("run well --for 1h --reset 5m --fault silent-drive@10m+1m")
    expect lines[2] == "day 1 00:05:00  the controller was reset"
    expect lines[4].starts_with("day 1 00:10:00  stopped: the drive doesn't answer")
    expect run_command("run well --fault fire@1h").exit_code == 2
  })
}

test "power cuts may overlap, and come in any order" with scenarios {
  with_tool(() => {
    expect_output(
      "run v --for 5h --water-table 65 --fault power-cut@2h+30m --fault power-cut@30m+20m --fault power-cut@40m+20m --fault power-cut@130m+5m",
      """
        day 1 00:02:00  started
        day 1 00:02:02  stopped: the pump is drawing air (0 L in 2 s)
        day 1 00:02:02  resting for 1 h
        day 1 01:00:00  the controller was reset
        day 1 01:46:02  started
        day 1 01:46:04  stopped: the pump is drawing air (0 L in 2 s)
        day 1 01:46:04  resting for 2 h
        day 1 02:30:00  the controller was reset
        day 1 04:29:59  started
        day 1 04:30:01  stopped: the pump is drawing air (0 L in 2 s)
        day 1 04:30:01  resting for 4 h

        {blank_record}
          resting       3 h 30 min more: the pump is drawing air
          stopped       3 times: the pump is drawing air

        The simulated site, after 5 h
          delivered     0 L
          demand unmet  0 L
          lowest water  65.0 m
          ran dry for   6 s
        """,
    )
  })
}

// The `setup` command, and what the others make of its settings.
import server/scenarios {
  check_all_or_nothing, check_concurrent, read_file_bytes, remove_file, run_command, set_disk_fault,
  write_file,
}
import ../main {
  all_four, all_four_block, blank_record, expect_output, expect_output_begins, printed_by,
  settings_block, with_tool,
}

test "a setup takes each option up to the ends of its range" with scenarios {
  with_tool(() => {
    expect_output(
      "setup well --pump-depth 45 --margin 10 --starts 2 --backspin 1m",
      settings_block(pump_at: 45, rests_at: 35, starts: 2, backspin: "1 min"),
    )

    expect_output(
      "setup well --pump-depth 70 --margin 3 --starts 20 --backspin 30m",
      settings_block(pump_at: 70, rests_at: 67, starts: 20, backspin: "30 min"),
    )
  })
}

test "a wrong option is named, and changes nothing" with scenarios {
  with_tool(() => {
    _ = printed_by("setup well {all_four}")
    for (option, values) in [
      ("--pump-depth", ["44", "71", "60.5"]),
      ("--margin", ["2", "11", "3.5"]),
      ("--starts", ["1", "21", "many"]),
      ("--backspin", ["59s", "30m1s", "90500ms"]),
    ] {
      for value in values {
        refused = run_command("setup well {option} {value}")
        expect refused.exit_code == 2 and refused.stdout == "" and refused.stderr.contains(option)
      }
    }

    expect_output("show well", all_four_block)
  })
}

test "an option that's left out keeps its value" with scenarios {
  with_tool(() => {
    for option in ["--margin 5", "--backspin 90s", "--pump-depth 70", "--starts 4"] {
      _ = printed_by("setup well {option}")
    }

    expect_output("setup well", all_four_block)
  })
}

test "the settings hold from one command to the next, and outlast a damaged record" with scenarios {
  with_tool(() => {
    raised = settings_block(pump_at: 45, rests_at: 41, backspin: "5 min")
    expect_output("setup v --pump-depth 45 --backspin 5m", raised)
    expect_output(
      "run v --for 10m --water-table 50",
      """
        day 1 00:05:00  started
        day 1 00:05:02  stopped: the pump is drawing air (0 L in 2 s)
        day 1 00:05:02  resting for 1 h

        {raised}

        {blank_record}
          resting       55 min 3 s more: the pump is drawing air
          stopped       1 time: the pump is drawing air

        The simulated site, after 10 min
          delivered     0 L
          demand unmet  0 L
          lowest water  50.0 m
          ran dry for   2 s
        """,
    )

    changed = settings_block(pump_at: 45, rests_at: 42, starts: 12, backspin: "5 min")
    expect_output("setup v --starts 12 --margin 3", changed)
    refused = run_command("setup v --starts 3 --pump-depth 71")
    expect refused.exit_code == 2
      and refused.stdout == ""
      and refused.stderr.contains("--pump-depth")
    expect_output(
      "show v",
      """
        {changed}

        {blank_record}
          resting       55 min 3 s more: the pump is drawing air
          stopped       1 time: the pump is drawing air
        """,
    )

    write_file("v/record", "junk\n")
    expect_output(
      "run v --for 59m",
      """
        day 1 00:00:00  the saved record is damaged, so a new one begins
        day 1 00:05:00  waiting 55 min: 12 starts in the last hour

        {changed}

        {blank_record}

        The simulated site, after 59 min
          delivered     0 L
          demand unmet  0 L
          lowest water  40.0 m
          ran dry for   0 s
        """,
    )
  })
}

test "a run keeps to the start limit that was set" with scenarios {
  with_tool(() => {
    two_starts = settings_block(starts: 2)
    expect_output("setup w --starts 2", two_starts)
    expect_output(
      "run w --for 10m --fault silent-drive@125s+1s --fault silent-drive@255s+1s",
      """
        day 1 00:02:00  started
        day 1 00:02:05  stopped: the drive doesn't answer (3 L in 4 s)
        day 1 00:04:08  started
        day 1 00:04:15  stopped: the drive doesn't answer (5 L in 6 s)
        day 1 00:06:18  waiting 55 min 43 s: 2 starts in the last hour

        {two_starts}

        The controller's record, from all runs
          pumped        about 7 L
          normal power  not learned yet
          refills       not learned yet
          check valve   no leak seen
          stopped       2 times: the drive doesn't answer

        The simulated site, after 10 min
          delivered     9 L
          demand unmet  0 L
          lowest water  40.1 m
          ran dry for   0 s
        """,
    )
  })
}

test "a limit that's raised from the usual six counts the starts made before it" with scenarios {
  with_tool(() => {
    for _ in 0..6 { _ = printed_by("run well --for 3m") }
    _ = printed_by("setup well --starts 7")
    expect printed_by("run well --for 3m")[0] == "day 1 00:02:00  started"
    expect printed_by("run well --for 3m")[0]
      == "day 1 00:02:00  waiting 39 min 1 s: 7 starts in the last hour"
  })
}

test "a quiet run prints the settings too, even if it saved no record" with scenarios {
  with_tool(() => {
    _ = printed_by("setup well {all_four}")
    expect_output_begins(
      "run well --for 1m -q --fault power-cut@0s",
      "{all_four_block}\n\nThe controller saved no record",
    )

    expect_output_begins("run well --for 1m -q", "{all_four_block}\n\n{blank_record}")
  })
}

test "a setup leaves the record alone, and a run leaves the settings alone" with scenarios {
  with_tool(() => {
    _ = printed_by("run well --for 1h")
    record = read_file_bytes("well/record")
    _ = printed_by("setup well {all_four}")
    expect record is not none and read_file_bytes("well/record") == record

    remove_file("well/record")
    expect_output("show well", all_four_block)
    _ = simulate(() => run_command("run well --for 3m"))
    expect_output_begins("show well", all_four_block)
  })
}

test "damaged settings stop everything, until a setup gives all four" with scenarios {
  with_tool(() => {
    _ = printed_by("run well --for 5m")
    record = read_file_bytes("well/record")
    write_file("well/settings", each("", "not settings"))
    for command in [
      "run well",
      "show well",
      "setup well",
      "setup well --margin 5 --starts 4 --backspin 90s",
      "setup well --pump-depth 70 --starts 4 --backspin 90s",
      "setup well --pump-depth 70 --margin 5 --backspin 90s",
      "setup well --pump-depth 70 --margin 5 --starts 4",
    ] {
      refused = run_command(command)
      expect refused.exit_code == 1 and refused.stdout == ""
      expect refused.stderr.contains("the settings are damaged")
    }

    expect_output("setup well {all_four}", all_four_block)
    expect read_file_bytes("well/record") == record
    expect printed_by("run well --for 5m")[0] == "day 1 00:01:30  started"
  })
}

test "a setup that can't be saved says so, and prints no settings" with scenarios {
  with_tool(() => {
    _ = printed_by("setup well {all_four}")
    set_disk_fault(:full)
    refused = run_command("setup well --starts 9")
    expect refused.exit_code == 1
      and refused.stdout == ""
      and refused.stderr.contains("well/settings")
    expect_output("show well", all_four_block)
  })
}

test "whatever kills a setup or fails its disk, it takes effect whole or not at all"
    with scenarios {
  with_tool(() => {
    _ = printed_by(each("run well --for 3m", "setup well --starts 9"))
    check_all_or_nothing("setup well {all_four}", reads: ["show well"])
  })
}

test "a setup can't share a folder with a run, or with another setup" with scenarios {
  with_tool(() => {
    (first, second) = each(
      ("run well --for 3m", "setup well --backspin 1m"),
      ("setup well --backspin 1m", "run well --for 3m"),
      ("setup well --backspin 1m", "setup well --starts 9"),
    )

    check_concurrent(first, second, busy: ["busy"])
  })
}

// The `clear` command.
import server/scenarios {
  CommandResult, check_all_or_nothing, check_concurrent, main_host, read_file_bytes, run_command,
  set_disk_fault, write_file,
}
import ../main {
  all_four, all_four_block, blank_record, expect_cleared, expect_output, printed_by, settings_block,
  with_tool,
}

test "a clear forgets the old pump, and keeps the settings and the well's rest" with scenarios {
  with_tool(() => {
    eight_starts = settings_block(starts: 8)
    expect_output("setup v --starts 8", eight_starts)
    expect_output(
      "run v --for 130m --tank 50000 --fault leak@30m -q",
      """
        {eight_starts}

        The controller's record, from all runs
          pumped        about 3,689 L
          normal power  173/359/645/991/1427 W at 30/35/40/45/50 Hz
          refills       halfway to 41.3 m in 38 min
          check valve   leaking
          resting       28 min 4 s more: the water is low
          stopped       2 times: the water is low

        The simulated site, after 2 h 10 min
          delivered     3,681 L
          demand unmet  0 L
          lowest water  56.0 m
          ran dry for   0 s
        """,
    )

    expect_cleared("v")
    expect_output(
      "show v",
      """
        {eight_starts}

        {blank_record}
          resting       28 min 4 s more: the water is low
        """,
    )
  })
}

test "a clear ends the rest for a closed valve, and the next run is a survey" with scenarios {
  with_tool(() => {
    expect_output(
      "run w --for 4h --fault closed-valve@0s -q",
      """
        {blank_record}
          resting       1 h 12 min more: no water is moving, so a valve is closed
          stopped       6 times: no water is moving, so a valve is closed

        The simulated site, after 4 h
          delivered     0 L
          demand unmet  0 L
          lowest water  40.0 m
          ran dry for   0 s
        """,
    )

    expect_cleared("w")
    expect_output(
      "run w --for 10m",
      """
        day 1 00:02:00  started
        day 1 00:04:00  learned the normal power: 173/359/645/991/1427 W at 30/35/40/45/50 Hz
        day 1 00:10:00  stopped: the controller was switched off (425 L in 7 min 59 s, water at 44.8 m)

        The controller's record, from all runs
          pumped        about 425 L
          normal power  173/359/645/991/1427 W at 30/35/40/45/50 Hz
          refills       not learned yet
          check valve   no leak seen
          stopped       1 time: the controller was switched off

        The simulated site, after 10 min
          delivered     428 L
          demand unmet  0 L
          lowest water  44.0 m
          ran dry for   0 s
        """,
    )
  })
}

test "a clear ends the rest after a senseless survey or a weak supply" with scenarios {
  with_tool(() => {
    (fault, resting) = each(
      ("closed-valve@195s+1m", "9 min 1 s more: the load doesn't fit the pump's data sheet"),
      ("weak-supply@4m", "4 min 2 s more: the motor can't hold its speed"),
    )

    expect printed_by("run well --for 5m --fault {fault}").has("  resting       {resting}")
    expect_cleared("well")
    expect_output("show well", blank_record)
    expect printed_by("run well --for 3m")[0] == "day 1 00:02:00  started"
  })
}

test "a rest for air goes on after a clear, but the next one isn't doubled" with scenarios {
  with_tool(() => {
    _ = printed_by("run well --for 10m --water-table 65")
    expect_cleared("well")
    expect printed_by("run well --for 1h --water-table 65")[..3] == [
      "day 1 00:52:02  started",
      "day 1 00:52:04  stopped: the pump is drawing air (0 L in 2 s)",
      "day 1 00:52:04  resting for 1 h",
    ]
  })
}

test "starts before a clear still count toward the limit" with scenarios {
  with_tool(() => {
    for _ in 0..6 {
      expect printed_by("run well --for 3m")[0] == "day 1 00:02:00  started"
      expect_cleared("well")
    }

    expect printed_by("run well --for 1h")[..2] == [
      "day 1 00:02:00  waiting 42 min 1 s: 6 starts in the last hour",
      "day 1 00:44:01  started",
    ]
  })
}

test "after a clear, a new pump is learned just as it would be in a new folder" with scenarios {
  with_tool(() => {
    // The old pump's last start is over an hour ago when this ends.
    _ = printed_by("run old --for 9h --refill 2h --fault leak@0s --fault silent-drive@5h")
    expect_cleared("old")
    site = "--for 6h --load 110 --refill 20m"
    expect printed_by("run old {site}") == printed_by("run new {site}")
  })
}

test "a clear mends a damaged record, and the pump still stays off for an hour" with scenarios {
  with_tool(() => {
    write_file("well/record", each("", "not a record"))
    for _ in 0..each(1, 2) { expect_cleared("well") }
    expect_output("show well", blank_record)

    _ = printed_by("setup well --starts 20")
    expect printed_by("run well --for 2h")[..2]
      == ["day 1 00:02:00  waiting 58 min: 20 starts in the last hour", "day 1 01:00:00  started"]
  })
}

test "a clear works on sound, damaged or missing settings, and leaves them so" with scenarios {
  with_tool(() => {
    _ = printed_by("run well --for 5m")
    match each(0..3) {
      0 => { _ = printed_by("setup well {all_four}") }
      1 => write_file("well/settings", "not settings")
      else => {}
    }

    settings = read_file_bytes("well/settings")
    expect_cleared("well")
    expect read_file_bytes("well/settings") == settings
    _ = printed_by("setup well {all_four}")
    expect_output("show well", "{all_four_block}\n\n{blank_record}")
  })
}

test "with no record, a clear says so and creates nothing" with scenarios {
  with_tool(() => {
    no_record = CommandResult {
      exit_code: 1,
      stderr: "wellpump: there's no record in that folder\n",
    }

    expect run_command("clear nowhere") == no_record
    expect not main_host().edit_disk(disk => disk.is_folder("nowhere"))

    _ = printed_by("setup well")
    expect main_host().edit_disk(disk => disk.is_folder("well"))
    expect run_command("clear well") == no_record
    expect read_file_bytes("well/record") is none
  })
}

test "a clear takes no options" with scenarios {
  with_tool(() => {
    totals = printed_by("run well --for 5m -q")
    expect run_command(each("clear", "clear well --quiet", "clear well other")).exit_code == 2
    expect printed_by("show well")[1] == totals[1]
  })
}

test "a clear that can't read or save the record says so, and changes nothing" with scenarios {
  with_tool(() => {
    _ = printed_by("run well --for 5m")
    record = read_file_bytes("well/record")
    if each(true, false) {
      set_disk_fault(:full)
    } else {
      main_host().edit_disk(disk => disk.denied.push("well/record"))
    }

    refused = run_command("clear well")
    expect refused.exit_code == 1 and refused.stdout == ""
    expect refused.stderr.contains("well/record")
    expect read_file_bytes("well/record") == record
  })
}

test "whatever kills a clear or fails its disk, it takes effect whole or not at all"
    with scenarios {
  with_tool(() => {
    _ = printed_by("setup well {all_four}")
    _ = printed_by("run well --for 10m --fault closed-valve@5m")
    if each(false, true) { write_file("well/record", "not a record") }
    check_all_or_nothing("clear well", reads: ["show well"])
  })
}

test "a clear can't share a folder with a run, a setup or another clear" with scenarios {
  with_tool(() => {
    _ = printed_by("run well --for 5m")
    (first, second) = each(
      ("run well --for 3m", "clear well"),
      ("clear well", "run well --for 3m"),
      ("setup well --starts 9", "clear well"),
      ("clear well", "setup well --starts 9"),
      ("clear well", "clear well"),
    )

    check_concurrent(first, second, busy: ["busy"])
  })
}

// The `run` command: what it keeps in the record, and what it does if it can't.
import server/scenarios { check_concurrent, run_command, set_disk_fault, write_file }
import ../main { expect_output, printed_by, with_tool }
import ../sim/fault { Kind }

type Minute = Int where 0 <= it <= 30

fn starts_in(output: Str) -> Int { output.count("  started\n") }

test "starts are counted from one run to the next" with scenarios {
  with_tool(() => {
    for _ in 0..6 {
      expect printed_by("run well --for 3m")[0] == "day 1 00:02:00  started"
    }

    lines = printed_by("run well --for 1h")
    expect lines[0] == "day 1 00:02:00  waiting 42 min 1 s: 6 starts in the last hour"
    expect lines[1] == "day 1 00:44:01  started"
  })
}

test "a rest goes on in the next run, from where the last one left it" with scenarios {
  with_tool(() => {
    lines = printed_by("run well --for 10m --water-table 65")
    expect lines[1] == "day 1 00:02:02  stopped: the pump is drawing air (0 L in 2 s)"
    expect lines.has("  ran dry for   2 s")
    expect printed_by("show well").has("  resting       52 min 3 s more: the pump is drawing air")
    expect printed_by("run well --for 1h")[0] == "day 1 00:52:02  started"
  })
}

test "whatever kills a run or fails its disk, the starts that it made are counted" with scenarios {
  with_tool(() => {
    for _ in 0..5 { _ = printed_by("run well --for 3m") }
    troubled = simulate(() => run_command("run well --for 3m"))
    next = run_command("run well --for 3m")
    expect next.exit_code == 0 and not next.stdout.contains("damaged")
    expect starts_in(troubled.stdout) + starts_in(next.stdout) <= 1
  })
}

test "two runs can't share a record" with scenarios {
  with_tool(() => check_concurrent("run well --for 3m", "run well --for 4m", busy: ["busy"]))
}

test "the pump doesn't start if the start can't be saved" with scenarios {
  with_tool(() => {
    _ = printed_by("run well --for 1s")
    set_disk_fault(:full)
    finished = run_command("run well --for 10m")
    expect finished.exit_code == 1 and finished.stderr.contains("well/record")
    expect finished.stdout.starts_with("day 1 00:02:00  not started: the record can't be saved")
    expect finished.stdout.contains("delivered     0 L")
  })
}

test "a damaged record keeps the pump off for an hour" with scenarios {
  with_tool(() => {
    _ = printed_by("run well --for 1s")
    write_file("well/record", each("", "not a record"))
    lines = printed_by("run well --for 2h")
    expect lines[0] == "day 1 00:00:00  the saved record is damaged, so a new one begins"
    expect lines[2] == "day 1 01:00:00  started"
  })
}

test "a quiet run still says that the record was damaged" with scenarios {
  with_tool(() => {
    write_file("well/record", "not a record")
    expect printed_by("run well --for 1m --quiet")[0].contains("damaged")
  })
}

test "a run that ends in a power cut prints the record that was kept" with scenarios {
  with_tool(() => {
    totals = printed_by("run well --for 20m --quiet --fault power-cut@15m")
    expect totals[1] == printed_by("show well")[1]
  })
}

test "a run that never had power says that it saved no record" with scenarios {
  with_tool(() => {
    expect_output(
      "run v --for 1h -q --fault power-cut@0s",
      """
        The controller saved no record

        The simulated site, after 1 h
          delivered     0 L
          demand unmet  0 L
          lowest water  40.0 m
          ran dry for   0 s
        """,
    )
  })
}

test "however a run ends, the record that it prints is the one on the disk" (
  kind: Kind,
  start: Minute,
  reset: Minute,
  is_disk_full: Bool,
) with scenarios {
  with_tool(() => {
    _ = printed_by("run well --for 1s")
    if is_disk_full { set_disk_fault(:full) }
    trouble = "--fault {kind.word}@{start}m --reset {reset}m"
    finished = run_command("run well --for 30m --quiet {trouble}")
    expect finished.stdout.starts_with(run_command("show well").stdout + "\n")
  })
}

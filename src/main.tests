// These tests run the real main on a simulated machine.
import server/scenarios { check_concurrent, run_command, set_disk_fault, write_file }

fn with_tool(scene: fn()) { scenarios.run(main, autostart: false, scene) }

fn printed_by(arguments: Str) -> List<Text> {
  finished = run_command(arguments)
  expect finished.exit_code == 0
  finished.stdout.lines().map(line => copy line)
}

fn starts_in(output: Str) -> Int { output.count("  started\n") }

test "it fills the tank, and says why it stopped" with scenarios {
  with_tool(() => {
    lines = printed_by("well --for 1h --tank 1000")
    expect lines[0] == "day 1 00:02:00  started"
    expect lines[1].starts_with("day 1 00:04:00  learned the normal power: 173/359/645/991/1427 W")
    expect lines[2] == "day 1 00:11:16  stopped: the tank is full (water at 46.3 m)"
    expect lines.has("  delivered     500 L")
  })
}

test "a setting that's out of range is refused" with scenarios {
  with_tool(() => {
    option = each("--for 0s", "--water-table 34", "--refill 13h", "--tank 499", "--load 116")
    refused = run_command("well {option}")
    expect refused.exit_code == 2 and refused.stdout == ""
  })
}

test "starts are counted from one run to the next" with scenarios {
  with_tool(() => {
    for _ in 0..6 {
      expect printed_by("well --for 3m")[0] == "day 1 00:02:00  started"
    }

    lines = printed_by("well --for 1h")
    expect lines[0] == "day 1 00:02:00  waiting 42 min 1 s: 6 starts in the last hour"
    expect lines[1] == "day 1 00:44:01  started"
  })
}

test "whatever kills a run or fails its disk, the starts that it made are counted" with scenarios {
  with_tool(() => {
    for _ in 0..5 { _ = printed_by("well --for 3m") }
    troubled = simulate(() => run_command("well --for 3m"))
    next = run_command("well --for 3m")
    expect next.exit_code == 0 and not next.stdout.contains("damaged")
    expect starts_in(troubled.stdout) + starts_in(next.stdout) <= 1
  })
}

test "two runs can't share a record" with scenarios {
  with_tool(() => check_concurrent("well --for 3m", "well --for 4m", busy: ["busy"]))
}

test "a damaged record keeps the pump off for an hour" with scenarios {
  with_tool(() => {
    _ = printed_by("well --for 1s")
    write_file("well/record", each("", "not a record"))
    lines = printed_by("well --for 2h")
    expect lines[0] == "day 1 00:00:00  the saved record is damaged, so a new one begins"
    expect lines[2] == "day 1 01:00:00  started"
  })
}

test "the pump doesn't start if the start can't be saved" with scenarios {
  with_tool(() => {
    _ = printed_by("well --for 1s")
    set_disk_fault(:full)
    finished = run_command("well --for 10m")
    expect finished.exit_code == 1 and finished.stderr.contains("well/record")
    expect finished.stdout.starts_with("day 1 00:02:00  not started: the record can't be saved")
    expect finished.stdout.contains("delivered     0 L")
  })
}

test "faults and resets happen when the command line says" with scenarios {
  with_tool(() => {
    lines = printed_by("well --for 1h --reset 5m --fault silent-drive@10m+1m")
    expect lines[2] == "day 1 00:05:00  the controller was reset"
    expect lines[4].starts_with("day 1 00:10:00  stopped: the drive doesn't answer")
    expect run_command("well --fault fire@1h").exit_code == 2
  })
}

// Runs the real main on a simulated machine. The tests that use this are in tests/, by command.
import server/scenarios { CommandResult, check_concurrent, run_command, set_disk_fault, write_file }
import ./sim/fault { Kind }

pub fn with_tool(scene: fn()) { scenarios.run(main, autostart: false, scene) }

pub fn printed_by(arguments: Str) -> List<Text> {
  finished = run_command(arguments)
  expect finished.exit_code == 0
  finished.stdout.lines().map(line => copy line)
}

pub fn expect_output(arguments: Str, lines: Str) {
  expect run_command(arguments) == CommandResult { stdout: "{lines}\n" }
}

pub fn expect_output_begins(arguments: Str, lines: Str) {
  finished = run_command(arguments)
  expect finished.exit_code == 0 and finished.stdout.starts_with("{lines}\n")
}

pub fn expect_cleared(folder: Str) { expect_output("clear {folder}", "The record was cleared") }

pub fn settings_block(
  pump_at: Int = 60,
  rests_at: Int = 56,
  starts: Int = 6,
  backspin: Str = "2 min",
) -> Text {
  """
    The controller's settings
      pump at       {pump_at} m
      rests at      {rests_at} m
      starts        at most {starts} an hour
      backspin      {backspin}
    """
}

// A record that has pumped and learned nothing. Any rest or stops are printed after this.
pub const blank_record = """
  The controller's record, from all runs
    pumped        about 0 L
    normal power  not learned yet
    refills       not learned yet
    check valve   no leak seen
  """

// Options for a setup that changes every setting, and what it prints.
pub const all_four = "--pump-depth 70 --margin 5 --starts 4 --backspin 90s"

pub const all_four_block =
  settings_block(pump_at: 70, rests_at: 65, starts: 4, backspin: "1 min 30 s")

fn starts_in(output: Str) -> Int { output.count("  started\n") }

test "it fills the tank, and says why it stopped" with scenarios {
  with_tool(() => {
    lines = printed_by("run well --for 1h --tank 1000")
    expect lines[0] == "day 1 00:02:00  started"
    expect lines[1].starts_with("day 1 00:04:00  learned the normal power: 173/359/645/991/1427 W")
    expect lines[2]
      == "day 1 00:11:16  stopped: the tank is full (498 L in 9 min 16 s, water at 46.3 m)"
    expect lines.has("  stopped       1 time: the tank is full")
    expect lines.has("  delivered     500 L")
  })
}

test "it prints the lines that the README shows" with scenarios {
  with_tool(() => {
    lines = printed_by("run trial --for 9h --fault leak@1h --fault closed-valve@7h+15m")
    for line in [
      "day 1 00:58:24  stopped: the water is low (2,445 L in 56 min 24 s, water at 56.0 m)",
      "day 1 00:58:24  resting for 30 min",
      "day 1 01:28:24  started",
      "day 1 01:29:20  warning: the check valve leaks, since the pipe had drained",
      "day 1 01:29:20  the well refills halfway to 41.3 m in 38 min",
    ] {
      expect lines.has(line)
    }
  })
}

test "a setting that's out of range is refused" with scenarios {
  with_tool(() => {
    option = each("--for 0s", "--water-table 34", "--refill 13h", "--tank 499", "--load 116")
    refused = run_command("run well {option}")
    expect refused.exit_code == 2 and refused.stdout == ""
  })
}

test "each setting reaches the simulated site" with scenarios {
  with_tool(() => {
    (option, line) = each(
      ("--load 115", "  normal power  "),
      ("--seed 2", "  normal power  "),
      ("--refill 5m", "  lowest water  "),
      ("--demand 900000", "  demand unmet  "),
    )

    usual = printed_by("run usual --for 6h -q").filter(each => each.starts_with(line))
    changed = printed_by("run changed --for 6h -q {option}").filter(each => each.starts_with(line))
    expect usual.size == 1 and changed.size == 1 and changed != usual
  })
}

test "starts are counted from one run to the next" with scenarios {
  with_tool(() => {
    for _ in 0..6 {
      expect printed_by("run well --for 3m")[0] == "day 1 00:02:00  started"
    }

    lines = printed_by("run well --for 1h")
    expect lines[0] == "day 1 00:02:00  waiting 42 min 1 s: 6 starts in the last hour"
    expect lines[1] == "day 1 00:44:01  started"
  })
}

test "whatever kills a run or fails its disk, the starts that it made are counted" with scenarios {
  with_tool(() => {
    for _ in 0..5 { _ = printed_by("run well --for 3m") }
    troubled = simulate(() => run_command("run well --for 3m"))
    next = run_command("run well --for 3m")
    expect next.exit_code == 0 and not next.stdout.contains("damaged")
    expect starts_in(troubled.stdout) + starts_in(next.stdout) <= 1
  })
}

test "two runs can't share a record" with scenarios {
  with_tool(() => check_concurrent("run well --for 3m", "run well --for 4m", busy: ["busy"]))
}

test "a damaged record keeps the pump off for an hour" with scenarios {
  with_tool(() => {
    _ = printed_by("run well --for 1s")
    write_file("well/record", each("", "not a record"))
    lines = printed_by("run well --for 2h")
    expect lines[0] == "day 1 00:00:00  the saved record is damaged, so a new one begins"
    expect lines[2] == "day 1 01:00:00  started"
  })
}

test "the pump doesn't start if the start can't be saved" with scenarios {
  with_tool(() => {
    _ = printed_by("run well --for 1s")
    set_disk_fault(:full)
    finished = run_command("run well --for 10m")
    expect finished.exit_code == 1 and finished.stderr.contains("well/record")
    expect finished.stdout.starts_with("day 1 00:02:00  not started: the record can't be saved")
    expect finished.stdout.contains("delivered     0 L")
  })
}

test "faults and resets happen when the command line says" with scenarios {
  with_tool(() => {
    lines = printed_by("run well --for 1h --reset 5m --fault silent-drive@10m+1m")
    expect lines[2] == "day 1 00:05:00  the controller was reset"
    expect lines[4].starts_with("day 1 00:10:00  stopped: the drive doesn't answer")
    expect run_command("run well --fault fire@1h").exit_code == 2
  })
}

test "a run that ends in a power cut prints the record that was kept" with scenarios {
  with_tool(() => {
    totals = printed_by("run well --for 20m --quiet --fault power-cut@15m")
    expect totals[1] == printed_by("show well")[1]
  })
}

test "a run that never had power says that it saved no record" with scenarios {
  with_tool(() => {
    expect printed_by("run well --for 1h -q --fault power-cut@0s")[0]
      == "The controller saved no record"
  })
}

type Minute = Int where 0 <= it <= 30

test "however a run ends, the record that it prints is the one on the disk" (
  kind: Kind,
  start: Minute,
  reset: Minute,
  is_disk_full: Bool,
) with scenarios {
  with_tool(() => {
    _ = printed_by("run well --for 1s")
    if is_disk_full { set_disk_fault(:full) }
    trouble = "--fault {kind.word}@{start}m --reset {reset}m"
    finished = run_command("run well --for 30m --quiet {trouble}")
    expect finished.stdout.starts_with(run_command("show well").stdout + "\n")
  })
}

test "a rest goes on in the next run, from where the last one left it" with scenarios {
  with_tool(() => {
    lines = printed_by("run well --for 10m --water-table 65")
    expect lines[1] == "day 1 00:02:02  stopped: the pump is drawing air (0 L in 2 s)"
    expect lines.has("  ran dry for   2 s")
    expect printed_by("show well").has("  resting       52 min 3 s more: the pump is drawing air")
    expect printed_by("run well --for 1h")[0] == "day 1 00:52:02  started"
  })
}

test "a quiet run still says that the record was damaged" with scenarios {
  with_tool(() => {
    write_file("well/record", "not a record")
    expect printed_by("run well --for 1m --quiet")[0].contains("damaged")
  })
}

// A run that draws air at once: when it starts, when it stops, and the rest that it earns.
fn dry_try(started: Str, stopped: Str, rest: Str) -> Text {
  """
    day 1 {started}  started
    day 1 {stopped}  stopped: the pump is drawing air (0 L in 2 s)
    day 1 {stopped}  resting for {rest}
    """
}

// A well whose water is below the pump, and what a run there should print. With no depth for the
// pump, the folder isn't set up.
data DryWell {
  pump_metres: Int?,
  water_table: Int,
  hours: Int,
  tries: List<Text>,
  rest_left: Text,
  unmet: Text,
}

fn expect_only_air(well: DryWell) {
  var heading = well.tries.join("\n")
  if well.pump_metres is some(pump_at) {
    settings = settings_block(pump_at: pump_at, rests_at: pump_at - 4)
    expect_output("setup v --pump-depth {pump_at}", settings)
    heading.add("\n\n{settings}")
  }

  expect_output(
    "run v --for {well.hours}h --water-table {well.water_table}",
    """
      {heading}

      {blank_record}
        resting       {well.rest_left} more: the pump is drawing air
        stopped       {well.tries.size} times: the pump is drawing air

      The simulated site, after {well.hours} h
        delivered     0 L
        demand unmet  {well.unmet} L
        lowest water  {well.water_table}.0 m
        ran dry for   {2 * well.tries.size} s
      """,
  )
}

test "a dry well's rests double up to six hours" with scenarios {
  with_tool(() => expect_only_air(DryWell {
    pump_metres: none,
    water_table: 65,
    hours: 14,
    tries: [
      dry_try("00:02:00", "00:02:02", "1 h"),
      dry_try("01:02:02", "01:02:04", "2 h"),
      dry_try("03:02:04", "03:02:06", "4 h"),
      dry_try("07:02:06", "07:02:08", "6 h"),
      dry_try("13:02:08", "13:02:10", "6 h"),
    ],
    rest_left: "5 h 2 min",
    unmet: "8,900",
  }))
}

test "air under a pump that's raised a little earns twice the lengthened rest" with scenarios {
  with_tool(() => expect_only_air(DryWell {
    pump_metres: 54,
    water_table: 60,
    hours: 12,
    tries: [
      dry_try("00:02:00", "00:02:02", "1 h"),
      dry_try("01:02:02", "01:02:04", "2 h 48 min"),
      dry_try("03:50:04", "03:50:06", "5 h 36 min"),
      dry_try("09:26:06", "09:26:08", "6 h"),
    ],
    rest_left: "3 h 26 min",
    unmet: "7,100",
  }))
}

test "air under the highest pump earns twice the lengthened rest" with scenarios {
  with_tool(() => expect_only_air(DryWell {
    pump_metres: 45,
    water_table: 50,
    hours: 12,
    tries: [
      dry_try("00:02:00", "00:02:02", "1 h"),
      dry_try("01:02:02", "01:02:04", "4 h"),
      dry_try("05:02:04", "05:02:06", "6 h"),
      dry_try("11:02:06", "11:02:08", "6 h"),
    ],
    rest_left: "5 h 2 min",
    unmet: "7,100",
  }))
}

test "air in a quick well earns twice the four-hour least, up to six hours" with scenarios {
  with_tool(() => {
    expect_output(
      "run v --for 14h --refill 8m --water-table 52 --demand 100000 --fault drought@52m",
      """
        day 1 00:02:00  started
        day 1 00:04:00  learned the normal power: 173/275/565/924/1362 W at 30/35/40/45/50 Hz
        day 1 00:18:24  stopped: the water is low (618 L in 16 min 24 s, water at 56.0 m)
        day 1 00:18:24  resting for 30 min
        day 1 00:48:24  started
        day 1 00:49:20  the well refills halfway to 52.7 m in 16 min
        day 1 00:53:20  stopped: the water is low (192 L in 4 min 56 s, water at 56.5 m)
        day 1 00:53:20  resting for 16 min
        day 1 01:09:20  started
        day 1 01:09:22  stopped: the pump is drawing air (0 L in 2 s)
        day 1 01:09:22  resting for 1 h 4 min
        day 1 02:13:22  started
        day 1 02:13:24  stopped: the pump is drawing air (0 L in 2 s)
        day 1 02:13:24  resting for 2 h 8 min
        day 1 04:21:24  started
        day 1 04:21:26  stopped: the pump is drawing air (0 L in 2 s)
        day 1 04:21:26  resting for 6 h
        day 1 10:21:26  started
        day 1 10:21:28  stopped: the pump is drawing air (0 L in 2 s)
        day 1 10:21:28  resting for 6 h

        The controller's record, from all runs
          pumped        about 810 L
          normal power  173/275/565/924/1362 W at 30/35/40/45/50 Hz
          refills       halfway to 52.7 m in 16 min
          check valve   no leak seen
          resting       2 h 21 min more: the pump is drawing air
          stopped       2 times: the water is low
          stopped       4 times: the pump is drawing air

        The simulated site, after 14 h
          delivered     815 L
          demand unmet  53,685 L
          lowest water  75.0 m
          ran dry for   8 s
        """,
    )
  })
}

test "power cuts may overlap, and come in any order" with scenarios {
  with_tool(() => {
    expect_output(
      "run v --for 5h --water-table 65 --fault power-cut@2h+30m --fault power-cut@30m+20m --fault power-cut@40m+20m --fault power-cut@130m+5m",
      """
        day 1 00:02:00  started
        day 1 00:02:02  stopped: the pump is drawing air (0 L in 2 s)
        day 1 00:02:02  resting for 1 h
        day 1 01:00:00  the controller was reset
        day 1 01:46:02  started
        day 1 01:46:04  stopped: the pump is drawing air (0 L in 2 s)
        day 1 01:46:04  resting for 2 h
        day 1 02:30:00  the controller was reset
        day 1 04:29:59  started
        day 1 04:30:01  stopped: the pump is drawing air (0 L in 2 s)
        day 1 04:30:01  resting for 4 h

        {blank_record}
          resting       3 h 30 min more: the pump is drawing air
          stopped       3 times: the pump is drawing air

        The simulated site, after 5 h
          delivered     0 L
          demand unmet  0 L
          lowest water  65.0 m
          ran dry for   6 s
        """,
    )
  })
}

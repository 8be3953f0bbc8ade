// Runs the real main on a simulated machine. The tests that use this are in tests/, by command.
import server/scenarios { CommandResult, run_command }

pub fn with_tool(scene: fn()) { scenarios.run(main, autostart: false, scene) }

pub fn printed_by(arguments: Str) -> List<Text> {
  finished = run_command(arguments)
  expect finished.exit_code == 0
  finished.stdout.lines().map(line => copy line)
}

pub fn expect_output(arguments: Str, lines: Str) {
  expect run_command(arguments) == CommandResult { stdout: "{lines}\n" }
}

pub fn expect_output_begins(arguments: Str, lines: Str) {
  finished = run_command(arguments)
  expect finished.exit_code == 0 and finished.stdout.starts_with("{lines}\n")
}

pub fn expect_cleared(folder: Str) { expect_output("clear {folder}", "The record was cleared") }

pub fn settings_block(
  pump_at: Int = 60,
  rests_at: Int = 56,
  starts: Int = 6,
  backspin: Str = "2 min",
) -> Text {
  """
    The controller's settings
      pump at       {pump_at} m
      rests at      {rests_at} m
      starts        at most {starts} an hour
      backspin      {backspin}
    """
}

// A record that has pumped and learned nothing. Any rest or stops are printed after this.
pub const blank_record = """
  The controller's record, from all runs
    pumped        about 0 L
    normal power  not learned yet
    refills       not learned yet
    check valve   no leak seen
  """

// Options for a setup that changes every setting, and what it prints.
pub const all_four = "--pump-depth 70 --margin 5 --starts 4 --backspin 90s"

pub const all_four_block =
  settings_block(pump_at: 70, rests_at: 65, starts: 4, backspin: "1 min 30 s")

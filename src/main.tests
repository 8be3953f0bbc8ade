// These tests run the real main on a simulated machine.
import server/scenarios { run_command }

fn with_tool(scene: fn()) { scenarios.run(main, autostart: false, scene) }

test "it fills the tank, and says why it stopped" with scenarios {
  with_tool(() => {
    lines = run_command("--for 1h --tank 1000").stdout.lines().map(line => copy line)
    expect lines[0] == "day 1 00:02:00  started"
    expect lines[1] == "day 1 00:10:39  stopped: the tank is full"
    expect lines.has("  delivered     501 L")
  })
}

test "a setting that's out of range is refused" with scenarios {
  with_tool(() => {
    option = each("--for 0s", "--water-table 34", "--refill 13h", "--tank 499", "--load 116")
    refused = run_command(option)
    expect refused.exit_code == 2 and refused.stdout == ""
  })
}

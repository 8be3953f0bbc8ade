// wellpump: runs a pump controller against a simulated well, and prints what it does.
import cli
import io
import ./options { Run }
import ./panel { Event }
import ./record { Memory }
import ./record_file { RecordFile }
import ./report
import ./sim/simulation { Simulation }
import ./sim/site { Site }

fn print_event(site: Site, event: Event) { Console.print(report.event_line(site.now, event)) }

fn simulate_site(options: Run) {
  var simulation = Simulation.new(options.setup())
  simulation.run_until(options.time.seconds(), print_event)
  simulation.switch_off(print_event)

  Console.print("")
  for line in report.site_summary(simulation.site) { Console.print(line) }
}

fn run(options: Run) {
  var file = RecordFile.open(options.folder.path())
  with Memory = edit file { simulate_site(options) }
  if file.first_failure is some(failure) { fail failure }
}

fn main() -> u8 {
  options = cli.read<Run>("wellpump") catch e { return cli.report(e) }
  run(options) catch e { return io.report(1, "wellpump: {e}") }
  0
}

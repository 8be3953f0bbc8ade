// wellpump: runs a pump controller against a simulated well, and prints what it does.
import cli
import ./options { Run }
import ./panel { Event }
import ./report
import ./sim/simulation { Simulation }
import ./sim/site { Site }

fn print_event(site: Site, event: Event) { Console.print(report.event_line(site.now, event)) }

fn run(options: Run) {
  var simulation = Simulation.new(options.setup())
  simulation.run_until(options.time.seconds(), print_event)
  simulation.switch_off(print_event)

  Console.print("")
  for line in report.site_summary(simulation.site) { Console.print(line) }
}

fn main() -> u8 {
  options = cli.read<Run>("wellpump") catch e { return cli.report(e) }
  run(options)
  0
}

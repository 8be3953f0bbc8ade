// wellpump: runs a pump controller against a simulated well, and prints what it does.
import cli
import error
import io
import ./options { Command, Run }
import ./panel { Event }
import ./record { Memory }
import ./record_file { RecordFile }
import ./report
import ./sim/simulation { Simulation }

fn print_lines(lines: [Text]) {
  for line in lines { Console.print(line) }
}

fn log_event(options: Run, now: Int, event: Event) {
  // The totals alone wouldn't show that the record was lost.
  if not options.quiet or event is :record_damaged { Console.print(report.event_line(now, event)) }
}

fn simulate_site(options: Run) {
  var simulation = Simulation.new(options.setup())
  simulation.run_until(options.time.seconds(), (site, event) => log_event(options, site.now, event))
  simulation.switch_off((site, event) => log_event(options, site.now, event))

  if not options.quiet { Console.print("") }
  match Memory.load() {
    :found(saved) => print_lines(report.record_summary(saved))
    :blank | :damaged => Console.print("The controller saved no record")
  }

  Console.print("")
  print_lines(report.site_summary(simulation.site))
}

fn run(folder: Path, options: Run) {
  var file = RecordFile.open(folder)
  with Memory = edit file { simulate_site(options) }
  if file.first_failure is some(failure) { fail failure }
}

fn show(folder: Path) {
  match record_file.read(folder) {
    :found(saved) => print_lines(report.record_summary(saved))
    :blank => fail error.other("there's no record in that folder")
    :damaged => fail error.other("the record is damaged")
  }
}

fn main() -> u8 {
  command = cli.read<Command>("wellpump") catch e { return cli.report(e) }
  match command {
    :run(folder, options) => run(folder.path(), options)
    :show(folder) => show(folder.path())
  } catch e {
    return io.report(1, "wellpump: {e}")
  }

  0
}

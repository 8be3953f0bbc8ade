// wellpump: runs a pump controller against a simulated well, and prints what it does.
import cli
import error
import io
import ./options { Changes, Command, Run }
import ./panel { Event }
import ./record { Memory }
import ./record_file { RecordFile }
import ./report
import ./settings { Settings }
import ./settings_file
import ./sim/simulation { Simulation }

// A command opens its folder once, and reaches files only through that. So it keeps to the folder
// that it began with, whatever that name comes to mean.
claim never uses files except [
  io.Folder.open_to_read,
  io.Folder.open_to_edit,
  io.Folder.open_or_create,
  io.Folder.lock,
  io.Folder.read,
  io.Folder.save,
]

const no_record = "there's no record in that folder"

fn print_lines(lines: [Text]) {
  for line in lines { Console.print(line) }
}

fn log_event(options: Run, now: Int, event: Event) {
  // The totals alone wouldn't show that the record was lost.
  if not options.quiet or event is :record_damaged { Console.print(report.event_line(now, event)) }
}

// Prints the lines that come before the record's summary, if the folder has been set up.
fn print_settings_first(saved: Settings?) {
  if saved is some(settings) { print_lines(report.settings_summary(settings) + [""]) }
}

fn simulate_site(options: Run, settings: Settings?) {
  var simulation = Simulation.new(options.setup(settings else Settings {}))
  simulation.run_until(options.time.seconds(), (site, event) => log_event(options, site.now, event))
  simulation.switch_off((site, event) => log_event(options, site.now, event))

  if not options.quiet { Console.print("") }
  print_settings_first(settings)
  match Memory.load() {
    :found(saved) => print_lines(report.record_summary(saved))
    :blank | :damaged => Console.print("The controller saved no record")
  }

  Console.print("")
  print_lines(report.site_summary(simulation.site))
}

fn run(folder: Path, options: Run) {
  var file = RecordFile.open(folder)

  // The folder is locked by now, so no setup can change these during the run.
  settings = settings_file.read(folder)
  with Memory = edit file { simulate_site(options, settings) }
  if file.first_failure is some(failure) { fail failure }
}

fn show(folder: Path) {
  stored = record_file.read(folder)
  settings = settings_file.read(folder)
  match stored {
    :found(saved) => {
      print_settings_first(settings)
      print_lines(report.record_summary(saved))
    }
    :blank => {
      found = settings else fail error.other(no_record)
      print_lines(report.settings_summary(found))
    }
    :damaged => fail error.other("the record is damaged")
  }
}

fn set_up(folder: Path, changes: Changes) {
  print_lines(report.settings_summary(settings_file.change(folder, changes)))
}

fn clear(folder: Path) {
  if not record_file.clear(folder) { fail error.other(no_record) }
  Console.print("The record was cleared")
}

fn main() -> u8 {
  claim io.Folder.open_to_edit.calls.size + io.Folder.open_or_create.calls.size <= 1

  command = cli.read<Command>("wellpump") catch e { return cli.report(e) }
  match command {
    :run(folder, options) => run(folder.path(), options)
    :show(folder) => show(folder.path())
    :setup(folder, changes) => set_up(folder.path(), changes)
    :clear(folder) => clear(folder.path())
  } catch e {
    return io.report(1, "wellpump: {e}")
  }

  0
}

// wellpump: runs a pump controller against a simulated well, and prints what it does.
import cli
import error
import file_details
import io
import ./options { Command, RunOptions, SetupOptions }
import ./panel { Event }
import ./record { Memory }
import ./record_file { RecordFile }
import ./report
import ./settings { Settings }
import ./settings_file
import ./sim/simulation { Simulation }
import ./well_folder { WellFolder }

// A command opens its folder once, and reaches files only through that. So it keeps to the folder
// that it began with, whatever that name comes to mean.
claim never uses files except [
  io.Folder.open_to_read,
  io.Folder.open_to_edit,
  io.Folder.open_or_create,
  io.Folder.lock,
  io.Folder.read,
  io.Folder.save,
  io.Folder.stat,
  file_details.link_target_in,
]

claim before io.Folder.open_to_edit(_) { has_opened_no_folder() }
claim before io.Folder.open_or_create(_) { has_opened_no_folder() }

spec fn has_opened_no_folder() -> Bool {
  not io.Folder.open_to_edit returned _ and not io.Folder.open_or_create returned _
}

const no_record = "there's no record in that folder"

fn print_lines(lines: [Text]) {
  for line in lines { Console.print(line) }
}

fn log_event(options: RunOptions, now: Int, event: Event) {
  // The totals alone wouldn't show that the record was lost.
  if not options.quiet or event is :record_damaged { Console.print(report.event_line(now, event)) }
}

// Prints the lines that come before the record's summary, if the folder has been set up.
fn print_settings_first(saved: Settings?) {
  if saved is some(settings) { print_lines(report.settings_summary(settings) + [""]) }
}

fn simulate_site(options: RunOptions, settings: Settings?) {
  var simulation = Simulation.new(options.site_plan(settings else Settings {}))
  simulation.run_until(options.time.seconds(), (site, event) => log_event(options, site.now, event))
  simulation.switch_off((site, event) => log_event(options, site.now, event))

  if not options.quiet { Console.print("") }
  print_settings_first(settings)
  match Memory.load() {
    :found(saved) => print_lines(report.record_summary(saved))
    :blank | :damaged => Console.print("The controller saved no record")
  }

  Console.print("")
  print_lines(report.site_summary(simulation.site))
}

fn run(folder: Path, options: RunOptions) {
  var file = RecordFile.open(folder)

  // The folder is locked by now, so no setup can change these during the run.
  settings = settings_file.read(file.folder)
  with Memory = edit file { simulate_site(options, settings) }
  if file.first_failure is some(failure) { fail failure }
}

fn show(path: Path) {
  folder = WellFolder.open_to_read(path) else fail error.other(no_record)
  stored = record_file.read(folder)
  settings = settings_file.read(folder)
  match stored {
    :found(saved) => {
      print_settings_first(settings)
      print_lines(report.record_summary(saved))
    }
    :blank => {
      found = settings else fail error.other(no_record)
      print_lines(report.settings_summary(found))
    }
    :damaged => fail error.other("the record is damaged")
  }
}

fn set_up(folder: Path, options: SetupOptions) {
  print_lines(report.settings_summary(settings_file.change(folder, options)))
}

fn clear(folder: Path) {
  if not record_file.clear(folder) { fail error.other(no_record) }
  Console.print("The record was cleared")
}

fn main() -> u8 {
  command = cli.read<Command>("wellpump") catch e { return cli.report(e) }
  match command {
    :run(folder, options) => run(folder.path(), options)
    :show(folder) => show(folder.path())
    :setup(folder, options) => set_up(folder.path(), options)
    :clear(folder) => clear(folder.path())
  } catch e {
    return io.report(1, "wellpump: {e}")
  }

  0
}

// These tests run the real controller on the simulated site, whose referee checks every second.
import ../reason { Reason }
import ../record { Memory, Record, Stored }
import ./fault { Fault, Offset }

type FakeMemory { stored: Stored = :blank }

FakeMemory is Memory {
  fn load(self) -> Stored { @stored }

  fn save(edit self, latest: Record) -> Memory.save {
    @stored = :found(latest)
    :saved
  }
}

// An event, with the time and the true depth of the water.
data Entry { time: Duration, depth: F64, event: Event }
data Outcome { entries: List<Entry>, site: Site, record: Record }

fn run_site(setup: Setup, time: Duration) -> Outcome {
  with Memory = (FakeMemory {}) {
    var simulation = Simulation.new(setup), entries = List<Entry>()
    simulation.run_until(time.seconds(), (site, event) => {
      entries.push(Entry { time: Duration.from_seconds(site.now), depth: site.well.depth, event })
    })

    Outcome { entries, site: simulation.site, record: simulation.controller.record() }
  }
}

fn Outcome.starts(self) -> List<Duration> {
  @entries.filter(entry => entry.event is :started).map(entry => entry.time)
}

fn Outcome.stops(self) -> List<(Duration, Reason)> {
  @entries.filter_map(entry => if entry.event is :stopped(why) { (entry.time, why) } else { none })
}

// A well that keeps up with the pump, and a tank that takes days to fill.
const ample = Setup { half_life: 5m, tank_litres: 1_000_000.0 }

fn with_fault(fault: Fault) -> Setup { Setup { ..ample, faults: [fault] } }

test "a weak supply stops the motor as soon as it drops below its minimum speed" {
  outcome = run_site(with_fault(Fault { kind: :weak_supply, start: 10m }), 1h)
  expect outcome.stops()[0] == (10m + 2s, :too_slow)
  expect outcome.stops()[1] == (outcome.starts()[1] + 3s, :too_slow)
}

test "the pump waits out the backspin once a silent drive answers again" {
  outcome = run_site(with_fault(Fault { kind: :silent_drive, start: 10m, length: 30m }), 1h)
  expect outcome.stops() == [(10m, :no_answer)]
  expect outcome.starts() == [2m, 42m]
}

test "the pump waits out the backspin after a power cut" {
  outcome = run_site(with_fault(Fault { kind: :power_cut, start: 10m, length: 5s }), 1h)
  expect outcome.starts() == [2m, 12m + 5s]
}

test "a reset every three minutes neither beats the start limit nor stops the water for good" {
  resets: List<Offset> = List.filled_by(60, i => 3m * (i + 1))
  starts = run_site(Setup { ..ample, resets }, 3h).starts()

  // Two of every three minutes are saved, so an hour's wait takes about an hour and a half.
  expect starts.size == 12 and starts[6] < 95m
  for at in 6..starts.size { expect starts[at] - starts[at - 6] > 1h }
}

test "a closed valve is told from air, and is tried less and less often until it's opened" {
  setup = with_fault(Fault { kind: :closed_valve, start: 10m, length: 1h })
  outcome = run_site(Setup { ..setup, load: each(0.85, 1.0, 1.15) }, 3h)
  expect outcome.stops()[0] == (10m + 5s, :closed_valve)
  expect outcome.stops().map(stop => stop.1) == [:closed_valve, :closed_valve, :closed_valve]
  expect outcome.starts().map(start => start.seconds() / 60) == [2, 20, 40, 80]
}

test "a well that has gone dry is told from a closed valve, and a reset doesn't cut its rest" {
  setup = Setup { ..ample, water_table: 65.0, load: each(0.85, 1.0, 1.15), resets: [30m] }
  outcome = run_site(setup, 4h)
  expect outcome.stops().map(stop => stop.1) == [:air, :air, :air]
  expect outcome.starts()[1] > 1h
  expect outcome.site.seconds_dry == 6
}

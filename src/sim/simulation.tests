// Runs the real controller on the simulated site, whose referee checks every second. The tests that
// use this are in tests/, by subject.
import ../reason { Reason }
import ../record { Memory, Record, Stored }
import ./fault { Fault, Kind, Offset }
import ./tests/plans { regular_times }

type FakeMemory { stored: Stored }

FakeMemory is Memory {
  fn load(self) -> Stored { @stored }

  fn save(edit self, latest: Record) -> Memory.save {
    @stored = :found(latest)
    :saved
  }
}

// An event, with the time and the true depth of the water.
pub data Entry { time: Duration, depth: F64, event: Event }

// A simulation, with the controller's memory and all that has happened so far.
pub type Trial { simulation: Simulation, memory: FakeMemory, pub entries: List<Entry> = [] }

pub fn Trial.new(plan: SitePlan, stored: Stored) -> Trial {
  var memory = FakeMemory { stored }
  simulation = with Memory = edit memory { Simulation.new(plan) }
  Trial { simulation, memory }
}

pub fn Trial.run_for(edit self, time: Duration) {
  end = @simulation.site.now + time.seconds()
  with Memory = edit @memory {
    @simulation.run_until(end, (site, event) => {
      @entries.push(Entry { time: Duration.from_seconds(site.now), depth: site.well.depth, event })
    })
  }
}

// Ends the trial as the command would, and returns what the next one would find.
pub fn Trial.switch_off(edit self) -> Stored {
  with Memory = edit @memory {
    @simulation.switch_off((_, _) => {})
  }

  @memory.stored
}

pub fn run_site(plan: SitePlan, time: Duration, stored: Stored = :blank) -> Trial {
  var trial = Trial.new(plan, stored)
  trial.run_for(time)
  trial
}

pub fn Trial.site(self) -> read Site { @simulation.site }

// What the controller knows now, whether or not it has been saved.
pub fn Trial.record(self) -> Record { @simulation.controller.record() }

// The length in seconds of each rest.
pub fn Trial.rests(self) -> List<Int> {
  @entries.filter_map(entry => if entry.event is :resting(seconds) { seconds } else { none })
}

pub fn Trial.starts(self) -> List<Duration> {
  @entries.filter(entry => entry.event is :started).map(entry => entry.time)
}

pub fn Trial.stops(self) -> List<(Duration, Reason)> {
  @entries.filter_map(entry => {
    :stopped(run) = entry.event else return none
    (entry.time, run.reason)
  })
}

pub fn Trial.reasons(self) -> List<Reason> { @stops().map(stop => stop.1) }

pub fn Trial.surveys(self) -> Int { @entries.count(entry => entry.event is :surveyed(_)) }

pub fn Trial.times_of(self, event: Event) -> List<Duration> {
  @entries.filter(entry => entry.event == event).map(entry => entry.time)
}

// The simulated pump is a little weaker than its data sheet, which makes the water seem about a
// metre deeper than it is. The meter's noise adds up to two metres either way.
pub fn is_near(centimetres: Int, true_depth: F64) -> Bool {
  -1.0 < F64(centimetres) / 100.0 - true_depth < 3.0
}

// This runs out of steps if each second looks through them all.
test "a day with 50,000 faults of any kind, or resets, is quick to simulate" {
  times = [Offset(0s)] + regular_times(3s, 49_999)
  plan = match each(Kind.all.map(kind => some(kind)) + [none]) {
    some(kind) => SitePlan { faults: times.map(start => Fault { kind, start, length: 1s }) }
    none => SitePlan { resets: times }
  }

  expect run_site(plan, 24h).site().now == 86_400
}

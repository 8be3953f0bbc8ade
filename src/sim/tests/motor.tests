// The motor's rules hold on the simulated site, whose referee checks them every second.
import ../../settings { Settings }
import ../fault { Fault }
import ../simulation { run_site }
import ../site { SitePlan }
import ./plans { Metres, Mishap, Second, Village, add_mishaps, ample, regular_times, with_fault }

test "a weak supply stops the motor as soon as it drops below its minimum speed" {
  trial = run_site(with_fault(Fault { kind: :weak_supply, start: 10m }), 1h)
  expect trial.stops()[0] == (10m + 2s, :too_slow)
  expect trial.stops()[1] == (trial.starts()[1] + 3s, :too_slow)
}

test "the pump waits out the backspin once a silent drive answers again" {
  trial = run_site(with_fault(Fault { kind: :silent_drive, start: 10m, length: 30m }), 1h)
  expect trial.stops() == [(10m, :no_answer)]
  expect trial.starts() == [2m, 42m]
}

test "the pump waits out the backspin after a power cut" {
  trial = run_site(with_fault(Fault { kind: :power_cut, start: 10m, length: 5s }), 1h)
  expect trial.starts() == [2m, 12m + 5s]
}

test "a reset every three minutes neither beats the start limit nor stops the water for good" {
  resets = regular_times(3m, 60)
  starts = run_site(SitePlan { ..ample, resets }, 3h).starts()

  // Two of every three minutes are saved, so an hour's wait takes about an hour and a half.
  expect starts.size == 12 and starts[6] < 95m
  for at in 6..starts.size { expect starts[at] - starts[at - 6] > 1h }
}

test "whatever goes wrong, the motor's rules hold and no fault is mistaken for another" (
  village: Village,
  settings: Settings,
  water_table: Metres,
  mishaps: List<Mishap>,
  resets: List<Second>,
) {
  var plan = village.installed(water_table, settings)
  add_mishaps(edit plan, mishaps, resets)
  trial = run_site(plan, 6h)
  kinds = mishaps.map(mishap => mishap.kind)
  reasons = trial.reasons()
  expect trial.site().seconds_dry > 0 or not reasons.has(:air)
  expect kinds.has(:closed_valve) or not reasons.has(:closed_valve)
  expect kinds.has(:weak_supply) or not reasons.has(:too_slow)
  expect kinds.has(:leak) or trial.times_of(:check_valve_leaks) == []
}

// Judges the check valve by how a run begins. A pipe that has drained through a leak is easier to
// pump into, so the flow and the power start out high.
import ./panel { Panel }
import ./pump { Shutoff }
import ./run { Opening }

// Noise and the falling water account for a surge of at most 2.5%.
const leak_surge_percent = 3

// After a shorter stop, a full pipe doesn't show that the check valve is sound.
const seconds_for_leak_to_show = 10 * 60

// A leak wastes power but doesn't harm the pump, so it's reported and the village keeps its water.
pub fn judge(edit is_leaking: Bool, opening: Opening, shutoff: Shutoff, seconds_off: Int) {
  if not is_leaking and shows_drained_pipe(opening, shutoff) {
    is_leaking = true
    Panel.show(:check_valve_leaks)
  } else if is_leaking and not has_surge(opening) and seconds_off >= seconds_for_leak_to_show {
    is_leaking = false
    Panel.show(:check_valve_holds)
  }
}

fn has_surge(opening: Opening) -> Bool {
  100 * opening.early > (100 + leak_surge_percent) * opening.settled
}

// Water that falls quickly gives a surge too. But the well's water is always too deep to lift at
// 30 Hz, so only a drained pipe makes the first lift easier than that.
fn shows_drained_pipe(opening: Opening, shutoff: Shutoff) -> Bool {
  has_surge(opening) and pump.depth(opening.speed, opening.early, shutoff) < pump.reach(:hz30)
}

test "a run that begins over 3% above its settled power has a surge" {
  (early, is_surge) = each((14_420, false), (14_430, true))
  expect has_surge(Opening { speed: :hz50, early, settled: 14_000 }) == is_surge
}

test "a surge only shows a drained pipe if the water couldn't have stood that high" {
  // At 45 Hz, the data sheet's pump takes 1,050 W with the water at 31.6 m.
  (early, is_drained) = each((10_400, false), (10_600, true))
  expect shows_drained_pipe(Opening { speed: :hz45, early, settled: 9500 }, 800) == is_drained
}

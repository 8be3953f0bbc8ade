// Proves a rule that compares two rests, which no claim on one call can. The program doesn't use
// this module.
import ./refill { Refill }
import ./rest { Pause, Rest }
import ./settings { Settings }

pub fn air_earns_twice_low_water(before: Rest, refill: Refill, settings: Settings) -> Bool {
  claim result

  var low = copy before, dry = copy before
  low.begin(:low_water, refill, settings)
  dry.begin(:air, refill, settings)
  low.pause is some(for_low)
    and dry.pause == Pause { reason: :air, seconds_left: min(2 * for_low.seconds_left, 6 * 3600) }
}

// How long the pump is left off after it stops.
import bytes { Bytes }
import ./reason { Reason }

const longest_rest = 6 * 3600

type RestSeconds = Int where 1 <= it <= longest_rest
type Doublings = Int where 0 <= it <= 3

pub data Pause { reason: Reason, seconds_left: RestSeconds }

pub type Rest {
  pub readonly pause: Pause? = none,

  // Each try that gets nowhere doubles the next rest, so that a lasting fault costs few starts.
  doublings: Doublings = 0,
}

pub Rest is Bytes

pub fn Rest.new() -> Rest { Rest {} }

table usual_seconds(reason: Reason) -> Int? {
  :low_water                                => 30 * 60
  :air                                      => 60 * 60
  :closed_valve or :odd_load                => 10 * 60
  :too_slow                                 => 5 * 60
  :tank_full or :no_answer or :switched_off => none
}

pub fn Rest.begin(edit self, reason: Reason, was_useful: Bool) {
  if was_useful { @doublings = 0 }
  usual = usual_seconds(reason) else return
  @pause = Pause { reason, seconds_left: min(usual << @doublings, longest_rest) }
  @doublings = min(@doublings + 1, 3)
}

pub fn Rest.pass_second(edit self) {
  pause = @pause else return
  @pause = RestSeconds.of(pause.seconds_left - 1).map(left => Pause { ..pause, seconds_left: left })
}

test "rests double while runs get nowhere, and a useful run starts them over" {
  var rest = Rest.new(), minutes = List<Int>()
  for was_useful in [true, false, false, false, false, true] {
    rest.begin(:closed_valve, was_useful)
    minutes.push((rest.pause?.seconds_left else 0) / 60)
  }

  expect minutes == [10, 20, 40, 80, 80, 10]
}

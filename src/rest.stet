// How long the pump is left off after it stops.
import bytes { Bytes }
import ./reason { Reason }

const longest_rest = 6 * 3600

// A run that ends sooner than this got nowhere.
const shortest_useful_run = 90

type RestSeconds = Int where 1 <= it <= longest_rest
type Doublings = Int where 0 <= it <= 3

pub data Pause { reason: Reason, seconds_left: RestSeconds }

pub type Rest {
  pub readonly pause: Pause? = none,

  // Each try that gets nowhere doubles the next rest, so that a lasting fault costs few starts.
  doublings: Doublings = 0,
}

pub Rest is Bytes

pub fn Rest.new() -> Rest { Rest {} }

table usual_seconds(reason: Reason) -> Int? {
  :air                                      => 60 * 60
  :closed_valve                             => 10 * 60
  :too_slow                                 => 5 * 60
  :tank_full or :no_answer or :switched_off => none
}

pub fn Rest.begin(edit self, reason: Reason, run_seconds: Int) {
  if run_seconds >= shortest_useful_run { @doublings = 0 }
  usual = usual_seconds(reason) else return
  @pause = Pause { reason, seconds_left: min(usual << @doublings, longest_rest) }
  @doublings = min(@doublings + 1, 3)
}

pub fn Rest.pass_second(edit self) {
  pause = @pause else return
  @pause = RestSeconds.of(pause.seconds_left - 1).map(left => Pause { ..pause, seconds_left: left })
}

test "rests double while runs get nowhere, and a useful run starts them over" {
  var rest = Rest.new(), minutes = List<Int>()
  for run_seconds in [600, 7, 7, 7, 7, 600] {
    rest.begin(:closed_valve, run_seconds)
    minutes.push((rest.pause?.seconds_left else 0) / 60)
  }

  expect minutes == [10, 20, 40, 80, 80, 10]
}

// How long the pump is left off after it stops.
import bytes { Bytes }
import ./reason { Reason }
import ./refill { Refill }
import ./settings { Settings }

const shortest_refill = 10 * 60
const longest_rest = 6 * 3600
const rest_for_valve_or_survey = 10 * 60
const rest_for_slow_motor = 5 * 60

// Each try that gets nowhere doubles the next rest, so that a lasting fault costs few starts.
const most_doublings = 3

// Each try draws about 60 L before it knows the depth. If the last doubling comes and the water is
// still low, the fit may be wrong, so the rest is long enough for a slow well to make that up.
const rest_when_still_low = 4 * 3600

// Rests of one length can't tell a slow well from a low water table. So after this many short ones
// the fit gets a long one, if a full tank hasn't given it one.
const short_rests_per_long = 19
const half_lives_in_long_rest = 3
const half_lives_to_count_as_long = 2

// Each try by a raised pump draws more, so a well that it finds still low needs longer to make that
// up. It gets twice as long under the highest pump, which is raised by this much.
const metres_raised_to_double_rest = 15

type RestSeconds = Int where 1 <= it <= longest_rest
type Doublings = Int where 0 <= it <= most_doublings
type ShortRests = Int where 0 <= it <= short_rests_per_long

pub data Pause { reason: Reason, seconds_left: RestSeconds }

pub type Rest {
  pub readonly pause: Pause? = none,

  // How many times the next rest is doubled.
  pub readonly doublings: Doublings = 0,

  // How many in a row have been short. They're counted as they begin, since one that has a reset in
  // it is never fitted.
  short_rests: ShortRests = 0,
}

pub Rest is Bytes

pub fn Rest.new() -> Rest { Rest {} }

pub spec fn Rest.seconds_left(self) -> Int { @pause?.seconds_left else 0 }

// The well refills fastest at first, so waiting for more than half would cost the village water.
fn Rest.refill_seconds(self, refill: Refill) -> Int {
  is_long_rest_due = @short_rests == short_rests_per_long and refill.fit is not none
  half_lives = if is_long_rest_due { half_lives_in_long_rest } else { 1 }
  max(half_lives * refill.half_life(), shortest_refill)
}

fn is_short(seconds: Int, refill: Refill) -> Bool {
  seconds < min(half_lives_to_count_as_long * refill.half_life(), longest_rest)
}

fn stretched(seconds: Int, settings: Settings) -> Int {
  seconds + seconds * settings.metres_raised() / metres_raised_to_double_rest
}

fn Rest.seconds_for_low_water(self, refill: Refill, settings: Settings) -> Int {
  if @doublings == 0 { return @refill_seconds(refill) }
  var seconds = @refill_seconds(refill) << @doublings
  if @doublings == most_doublings { seconds = max(seconds, rest_when_still_low) }
  stretched(seconds, settings)
}

pub fn Rest.begin(edit self, reason: Reason, refill: Refill, settings: Settings) {
  // The well and the motor get their rest, but the village never waits for a stop that did no harm.
  claim match reason {
    :air => @seconds_left() >= 20 * 60
    :low_water => @seconds_left() >= 10 * 60
    :closed_valve | :odd_load => 10 * 60 <= @seconds_left() <= 80 * 60
    :too_slow => 5 * 60 <= @seconds_left() <= 40 * 60
    :tank_full | :no_answer | :switched_off => @pause == old @pause
  }

  // A run that found water earns a low well one half-life, except once after 19 short rests.
  claim @short_rests <= old @short_rests + 1
  claim if reason is :low_water and old @doublings == 0 {
    if old @short_rests == 19 and refill.fit is some(fit) {
      @seconds_left() == (3 * fit.half_life).clamp(10 * 60, 6 * 3600) and @short_rests == 0
    } else {
      @seconds_left() == refill.half_life().clamp(10 * 60, 6 * 3600)
    }
  }

  seconds = match reason {
    :low_water => @seconds_for_low_water(refill, settings)
    :air => 2 * @seconds_for_low_water(refill, settings)
    :closed_valve | :odd_load => rest_for_valve_or_survey << @doublings
    :too_slow => rest_for_slow_motor << @doublings
    :tank_full | :no_answer | :switched_off => return
  }

  @pause = Pause { reason, seconds_left: min(seconds, longest_rest) }
  @doublings = min(@doublings + 1, most_doublings)
  if reason is :low_water | :air {
    @short_rests = if is_short(seconds, refill) {
      min(@short_rests + 1, short_rests_per_long)
    } else {
      0
    }
  }
}

pub fn Rest.note_water_found(edit self) { @doublings = 0 }

// A long stop that's fitted, as on a night with a full tank, does the job of a long rest.
pub fn Rest.note_recovery(edit self, seconds: Int, refill: Refill) {
  if not is_short(seconds, refill) { @short_rests = 0 }
}

// A repair can mend a valve or a motor, but it doesn't bring the water back any sooner.
pub fn Rest.cleared(self) -> Rest {
  is_mended = @pause?.reason is some(:closed_valve | :odd_load | :too_slow)
  Rest { pause: if is_mended { none } else { @pause }, doublings: 0, short_rests: 0 }
}

pub fn Rest.pass_second(edit self) {
  claim @seconds_left() == max((old self).seconds_left() - 1, 0)

  pause = @pause else return
  @pause = RestSeconds.of(pause.seconds_left - 1).map(left => Pause { ..pause, seconds_left: left })
}

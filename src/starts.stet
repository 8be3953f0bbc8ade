// The limit on starts in a rolling hour.
//
// The controller has no calendar clock. It keeps the age of each recent start, and ages them only
// for the seconds that it's awake. So an age can be too low, after a reset, but never too high.
import bytes { Bytes }

pub const max_per_hour = 6

// A start this old can't share an hour with a new one, so its age is counted no further.
const expired = 3600 + 1

type Age = Int where 0 <= it <= expired

// The ages in seconds of the latest starts, with the newest first.
pub type Starts { pub readonly ages: [Age; max_per_hour] }

pub Starts is Bytes

// The history of a pump that has never run.
pub fn Starts.never_started() -> Starts { Starts { ages: [expired; max_per_hour] } }

// The only safe guess when the history has been lost: every start was used up a moment ago.
pub fn Starts.used_up() -> Starts { Starts { ages: [0; max_per_hour] } }

pub fn Starts.pass_second(edit self) {
  for edit age in @ages { age = min(age + 1, expired) }
}

pub fn Starts.seconds_until_allowed(self) -> Int { expired - @ages[max_per_hour - 1] }

pub fn Starts.count_start(edit self) {
  for at in reverse 1..max_per_hour { @ages[at] = @ages[at - 1] }
  @ages[0] = 0
}

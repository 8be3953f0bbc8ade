// The limit on starts in a rolling hour.
//
// The controller has no calendar clock. It keeps the age of each recent start, and ages them only
// for the seconds that it's awake. So an age can be too low, after a reset, but never too high.
import bytes { Bytes }
import ./settings { StartLimit }

// Enough for the highest limit, so that one that's raised still counts the earlier starts.
const kept = 20

// A start this old can't share an hour with a new one, so its age is counted no further.
const expired = 3600 + 1

type Age = Int where 0 <= it <= expired

// The ages in seconds of the latest starts, with the newest first.
pub type Starts { pub readonly ages: [Age; kept] }

pub Starts is Bytes {
  version = 2

  // The limit was then always 6, so any earlier start had expired. But the ages are only all the
  // same if they have all expired or the history was lost, and that wait has to hold at any limit.
  fn upgrade(take old: StartsV1) -> Starts {
    earlier = if old.ages[0] == old.ages[5] { old.ages[5] } else { expired }
    var ages: [Age; kept] = [earlier; kept]
    for at, age in old.ages { ages[at] = age }
    Starts { ages }
  }
}

type StartsV1 { ages: [Age; 6] }
pub StartsV1 is Bytes

// The history of a pump that has never run.
pub fn Starts.never_started() -> Starts { Starts { ages: [expired; kept] } }

// The only safe guess when the history has been lost: every start was used up a moment ago.
pub fn Starts.used_up() -> Starts { Starts { ages: [0; kept] } }

pub fn Starts.pass_second(edit self) {
  for edit age in @ages { age = min(age + 1, expired) }
}

pub fn Starts.seconds_until_allowed(self, limit: StartLimit) -> Int { expired - @ages[limit - 1] }

pub fn Starts.count_start(edit self) {
  for at in reverse 1..kept { @ages[at] = @ages[at - 1] }
  @ages[0] = 0
}

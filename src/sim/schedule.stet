// Which faults and resets fall in the current second. Each is only looked at as its time comes, so
// a long list doesn't slow the simulation down.
import ./fault { Fault, Kind, Offset }

pub type Schedule {
  now: Int = 0,

  // What's still to come, with the soonest last.
  faults: List<Fault>,
  resets: List<Offset>,

  // The second at which each kind's faults so far are all over, in the order of `Kind.all`.
  ends: [Int; Kind.all.size] = [0; Kind.all.size],
  pub readonly is_reset_due: Bool = false,
}

pub fn Schedule.new(faults: [Fault], resets: [Offset]) -> Schedule {
  var schedule = Schedule {
    faults: faults.sorted_by(fault => fault.start).reversed(),
    resets: resets.sorted().reversed(),
  }

  schedule.take_what_is_due()
  schedule
}

pub fn Schedule.has(self, kind: Kind) -> Bool { @now < @ends[Int(kind)] }

pub fn Schedule.pass_second(edit self) {
  @now += 1
  @take_what_is_due()
}

fn Schedule.take_what_is_due(edit self) {
  while @faults.last() is some(fault) and fault.start.seconds() == @now {
    end = fault.length.map(length => @now + length.seconds()) else Int.max_value()
    @ends[Int(fault.kind)] = max(@ends[Int(fault.kind)], end)
    _ = @faults.pop()
  }

  @is_reset_due = false
  while @resets.last()?.seconds() == @now {
    @is_reset_due = true
    _ = @resets.pop()
  }
}

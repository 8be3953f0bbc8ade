// Things that go wrong at the simulated site, and when.
import time

pub table Kind | word: Str {
  closed_valve | "closed-valve"
  leak         | "leak"
  dry_season   | "dry-season"
  drought      | "drought"
  weak_supply  | "weak-supply"
  silent_drive | "silent-drive"
  power_cut    | "power-cut"
}

pub type Offset = Duration where it >= 0s, "can't be negative"

// With no length, a fault lasts to the end of the run.
pub data Fault { kind: Kind, start: Offset, length: Offset? = none }

pub Fault is Shown {
  fn text(self) -> Text {
    ending = if @length is some(length) { "+{time.format_duration(length)}" } else { "" }
    "{@kind.word}@{time.format_duration(@start)}{ending}"
  }
}

pub Fault is FromText {
  misfit = "has to be KIND@START or KIND@START+LENGTH, such as power-cut@2h+10m"

  fn read(text: Str) -> Fault? {
    (word, some(times)) = text.cut('@') else return none
    (start, length) = times.cut('+')
    Fault {
      kind: try Kind.all.first_where(kind => kind.word == word),
      start: try read_offset(start),
      length: if length is some(given) { try read_offset(given) } else { none },
    }
  }
}

fn read_offset(text: Str) -> Offset? { Offset.of(try time.parse_duration(text)) }

test "a fault reads back from its text" (fault: Fault) { expect Fault.read("{fault}") == fault }

test "a malformed fault is refused" {
  text = each("", "power-cut", "fire@1h", "power-cut@", "power-cut@1h+", "power-cut@-1h")
  expect Fault.read(text) is none
}

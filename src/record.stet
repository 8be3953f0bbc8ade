// All that the controller remembers across a reset.
import bytes { Bytes }
import ./checksum
import ./curve { Curve }
import ./refill { Refill }
import ./rest { Rest }
import ./starts { Starts }

pub data Record { starts: Starts, knowledge: Knowledge = Knowledge {} }

// What has been learned about the pump and the well. The start limit doesn't depend on it.
pub data Knowledge {
  curve: Curve? = none,
  runs_until_survey: RunsUntilSurvey = 0,
  is_check_valve_leaking: Bool = false,
  refill: Refill = Refill.new(),
  rest: Rest = Rest.new(),
  millilitres: Size = 0,

  // How many runs have ended for each reason, in the order of `Reason.all`.
  stops: [Size; 8] = [0; 8],
}

// The curve is measured again this often, to follow the pump as it wears.
pub const runs_per_survey = 50

type RunsUntilSurvey = Int where 0 <= it <= runs_per_survey

// A curve that's due to be surveyed again isn't used, since a wrong one could misjudge the very run
// that would mend it.
pub fn Knowledge.trusted_curve(self) -> Curve? {
  if @runs_until_survey > 0 { @curve } else { none }
}

pub Record is Bytes { is_saved = true }

pub type Stored = blank | found(Record) | damaged

// The record to go on with after a repair, or none if there's no record to clear. The starts are
// kept, since the limit on them holds whatever is done to the record.
pub fn Stored.cleared(self) -> Record? {
  claim (result is none) == (self is :blank)

  // Nothing of the old pump is left, and a survey is due.
  claim if result?.knowledge is some(known) {
    known.curve is none
      and known.runs_until_survey == 0
      and known.refill == Refill.new()
      and known.refill.fit is none
      and not known.is_check_valve_leaking
      and known.millilitres == 0
      and known.stops == [0; 8]
      and known.rest.doublings == 0
  }

  match self {
    :found(saved) => Record {
      starts: saved.starts,
      knowledge: Knowledge { rest: saved.knowledge.rest.cleared() },
    }
    :damaged => Record { starts: Starts.used_up() }
    :blank => none
  }
}

// The controller's non-volatile memory. A save that fails leaves either the old record or the new.
pub port Memory {
  load() readonly -> Stored
  save(record: Record) keeps within forever -> saved | failed
}

pub fn encode(record: Record) -> List<u8> { checksum.seal(bytes.encode(record)) }

pub fn decode(encoded: [u8]) -> Record? { bytes.try_decode<Record>(try checksum.unseal(encoded)) }

test "a record reads back" (record: Record) { expect decode(encode(record)) == record }

test "a record fits in a kilobyte" (record: Record) { expect encode(record).size <= 1024 }

test "a record with a changed byte is refused" (record: Record, position: u16, byte: u8) {
  var encoded = encode(record)
  at = Int(position) % encoded.size
  encoded[at] = if byte == encoded[at] { ~byte } else { byte }
  expect decode(encoded) is none
}

test "a record that's cut short is refused" (record: Record) {
  encoded = encode(record)
  for size in 0..encoded.size { expect decode(encoded[..size]) is none }
}

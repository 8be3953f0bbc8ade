import codec
import ./refill { Fit }
import ./rest { Pause }

test "a clear keeps the starts and a rest for the well, and nothing else" (record: Record) {
  cleared = Stored.found(record).cleared() else panic("there was a record")
  expect cleared.starts == record.starts
  expect cleared.knowledge == Knowledge { rest: cleared.knowledge.rest }
  expect cleared.knowledge.rest.doublings == 0
  if record.knowledge.rest.pause is some(pause) and pause.reason is :low_water | :air {
    expect cleared.knowledge.rest.pause == pause
  }
}

test "a damaged record is cleared with every start used up, and a blank one isn't cleared" {
  expect Stored.damaged.cleared() == Record { starts: Starts.used_up() }
  expect Stored.blank.cleared() is none
}

// These records were saved by the last build that kept only six starts.
fn old_record(base64: Str) -> Record {
  decode(codec.from_base64(base64) else panic("not base64")) else panic("it doesn't open")
}

test "an old record keeps its starts and its rest" {
  record = old_record("""
    gny0XsCB+vrpBjsA7wAbAkcDcwSfBYdzMxqJLJ/Oo4vIKte97gCCCwTI0nTg4ODg4ODg4ODg4ODg4ODg4ODg4OCD
    mxqfYNl6GSADGSgQ6QXABgkOMhm0JsE3SAAAAQAAAAAFGhWLCYKjJAmjAYK6pgz5wCV5GdcNAF4Ncfk=
    """)

  expect record.starts.ages[..6] == [59, 239, 539, 839, 1139, 1439]
  expect record.starts.ages[6..].all(age => age > 3600)
  expect record.knowledge.rest.pause == Pause { reason: :air, seconds_left: 59 * 60 + 3 }
}

test "an old record keeps its learning" {
  known = old_record("""
    gny0XsCB+vrpBlUEEQ4RDhEOEQ4RDodzMxqJLJ/Oo4vIKte97hgvggsEyNJ0g2EKuBVcqxnvEhniFRm6CYNhCrgV
    XKsZohMZ5RUZCAfg4ODg4ODg4ODg4ODg4ODg4OCCZYLGhBkSEBm6CYObGp9g2XoZIAMZIRDpBcAGEA40GbYmxjdI
    AAIAAAAAAAEa9vtDgqMkCaMA4AEGkQ+J
    """).knowledge

  expect known.curve?.shutoff == 800 and known.is_check_valve_leaking
  expect known.refill.fit == Fit { half_life: 2490, water_table: 4114 }
  expect known.millilitres / 1000 == 4455 and known.stops == [0, 2, 0, 0, 0, 0, 0, 1]
}

test "an old record that was begun ten minutes after damage has every start used up then" {
  record = old_record("""
    gny0XsCB+vrpBlgCWAJYAlgCWAJYAodzMxqJLJ/Oo4vIKte97gCCCwTI0nTg4ODg4ODg4ODg4ODg4ODg4ODg4ODg
    SAAAAAAAAAAAAIKjJAmjAOAAJUboiQ==
    """)

  expect record.starts.ages == [600; 20]
}

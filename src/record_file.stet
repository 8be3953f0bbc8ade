// Keeps the controller's record in a file.
import io
import ./record { Memory, Record, Stored }
import ./well_folder { WellFolder }

pub type RecordFile {
  pub readonly folder: WellFolder,
  stored: Stored,
  pub readonly first_failure: io.Error? = none,
}

pub fn RecordFile.open(path: Path) -> RecordFile {
  folder = WellFolder.lock_or_create(path)
  stored = read(folder)
  RecordFile { folder, stored }
}

pub fn read(folder: WellFolder) -> Stored {
  encoded = folder.read("record") else return :blank
  if record.decode(encoded) is some(found) { :found(found) } else { :damaged }
}

fn write(folder: WellFolder, latest: Record) { folder.save("record", record.encode(latest)) }

// Returns false, and creates nothing, if there's no record.
pub fn clear(path: Path) -> Bool {
  folder = WellFolder.lock_existing(path) else return false
  cleared = read(folder).cleared() else return false
  write(folder, cleared)
  true
}

pub RecordFile is Memory {
  fn load(self) -> Stored { @stored }

  fn save(edit self, latest: Record) -> Memory.save {
    write(@folder, latest) catch e {
      if @first_failure is none { @first_failure = e }
      return :failed
    }

    @stored = :found(latest)
    :saved
  }
}

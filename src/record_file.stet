// Keeps the controller's record in a file.
import io
import ./record { Memory, Record, Stored }

pub type RecordFile {
  folder: Path,
  stored: Stored,

  // Two controllers on one record would each count only their own starts.
  lock: io.Lock,
  pub readonly first_failure: io.Error? = none,
}

// Fails with :busy if a run, a setup or a clear is using the folder.
fn lock_existing(folder: Path) -> io.Lock { io.lock("{folder}/", wait: 0s) }

// The same, but makes the folder if it's missing.
pub fn lock_folder(folder: Path) -> io.Lock {
  io.make_folders(folder)
  lock_existing(folder)
}

pub fn RecordFile.open(folder: Path) -> RecordFile {
  lock = lock_folder(folder)
  RecordFile { folder, stored: read(folder), lock }
}

pub fn read(folder: Path) -> Stored {
  encoded = io.read("{folder}/record") catch io.Error { reason: :missing, .. } { return :blank }
  if record.decode(encoded) is some(found) { :found(found) } else { :damaged }
}

fn write(folder: Path, latest: Record) { io.save("{folder}/record", record.encode(latest)) }

// Returns false, and creates nothing, if there's no record.
pub fn clear(folder: Path) -> Bool {
  _lock = lock_existing(folder) catch io.Error { reason: :missing, .. } { return false }
  cleared = read(folder).cleared() else return false
  write(folder, cleared)
  true
}

pub RecordFile is Memory {
  fn load(self) -> Stored { @stored }

  fn save(edit self, latest: Record) -> Memory.save {
    write(@folder, latest) catch e {
      if @first_failure is none { @first_failure = e }
      return :failed
    }

    @stored = :found(latest)
    :saved
  }
}

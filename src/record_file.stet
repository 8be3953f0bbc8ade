// Keeps the controller's record in a file.
import io
import ./record { Memory, Record, Stored }

pub type RecordFile {
  folder: Path,
  stored: Stored,

  // Two controllers on one record would each count only their own starts.
  lock: io.Lock,
  pub readonly first_failure: io.Error? = none,
}

// Makes the folder if it's missing. Fails with :busy if a run or a setup is using it.
pub fn lock_folder(folder: Path) -> io.Lock {
  io.make_folders(folder)
  io.lock("{folder}/", wait: 0s)
}

pub fn RecordFile.open(folder: Path) -> RecordFile {
  lock = lock_folder(folder)
  RecordFile { folder, stored: read(folder), lock }
}

pub fn read(folder: Path) -> Stored {
  encoded = io.read("{folder}/record") catch io.Error { reason: :missing, .. } { return :blank }
  if record.decode(encoded) is some(found) { :found(found) } else { :damaged }
}

pub RecordFile is Memory {
  fn load(self) -> Stored { @stored }

  fn save(edit self, latest: Record) -> Memory.save {
    io.save("{@folder}/record", record.encode(latest)) catch e {
      if @first_failure is none { @first_failure = e }
      return :failed
    }

    @stored = :found(latest)
    :saved
  }
}

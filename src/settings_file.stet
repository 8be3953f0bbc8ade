// Keeps the settings in a file of their own, so that nothing that happens to the record affects
// them, and a setup never has to write the record.
import error
import io
import ./options { Changes }
import ./record_file
import ./settings { Settings }

// Returns none if the folder has never been set up. Fails if the settings are damaged.
pub fn read(folder: Path) -> Settings? {
  encoded = io.read("{folder}/settings") catch io.Error { reason: :missing, .. } { return none }
  found = settings.decode(encoded)
    else fail error.other("the settings are damaged; only a setup with all four options mends them")

  found
}

// Returns the new settings. Fails with :busy if a run or a clear is using the folder.
pub fn change(folder: Path, changes: Changes) -> Settings {
  _lock = record_file.lock_folder(folder)
  earlier = if changes.is_complete() { none } else { read(folder) }
  changed = changes.applied_to(earlier else Settings {})
  io.save("{folder}/settings", settings.encode(changed))
  changed
}

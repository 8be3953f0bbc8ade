// The folder that has a well's record and settings. It's held open, so a command keeps to it even
// if it's moved, or if its name comes to lead elsewhere. If it's deleted, saves fail.
import file_details
import io
import system

pub type WellFolder {
  opened: io.Folder,

  // Two controllers on one record would each count only their own starts.
  lock: io.Lock? = none,
}

// Returns none if the folder is missing.
pub fn WellFolder.open_to_read(path: Path) -> WellFolder? {
  opened = io.Folder.open_to_read(path) catch io.Error { reason: :missing, .. } { return none }
  WellFolder { opened }
}

// Returns none if the folder is missing. Fails with :busy if a run, a setup or a clear is using it.
pub fn WellFolder.lock_existing(path: Path) -> WellFolder? {
  locked(io.Folder.open_to_edit(path) catch io.Error { reason: :missing, .. } { return none })
}

// The same, but makes the folder if it's missing.
pub fn WellFolder.lock_or_create(path: Path) -> WellFolder {
  locked(io.Folder.open_or_create(path))
}

fn locked(take opened: io.Folder) -> WellFolder {
  lock = opened.lock(wait: 0s)
  WellFolder { opened, lock }
}

// Returns none if the file is missing.
pub fn WellFolder.read(self, name: Str) -> List<u8>? {
  @opened.read(@followed(name)) catch io.Error { reason: :missing, .. } { return none }
}

pub fn WellFolder.save(self, name: Str, contents: [u8]) { @opened.save(@followed(name), contents) }

// An open folder follows no links, but a file may be a link to another that's in the folder.
fn WellFolder.followed(self, name: Str) -> Text {
  if @opened.stat(name)?.kind is not some(:link) { return name }
  system.decode_file_name(file_details.link_target_in(@opened, name))
}

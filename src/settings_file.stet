// Keeps the settings in a file of their own, so that nothing that happens to the record affects
// them, and a setup never has to write the record.
import error
import ./options { SetupOptions }
import ./settings { Settings }
import ./well_folder { WellFolder }

// Returns none if the folder has never been set up. Fails if the settings are damaged.
pub fn read(folder: WellFolder) -> Settings? {
  encoded = folder.read("settings") else return none
  found = settings.decode(encoded)
    else fail error.other("the settings are damaged; only a setup with all four options mends them")

  found
}

// Returns the new settings. Fails with :busy if a run or a clear is using the folder.
pub fn change(path: Path, options: SetupOptions) -> Settings {
  folder = WellFolder.lock_or_create(path)
  earlier = if options.is_complete() { none } else { read(folder) }
  changed = options.applied_to(earlier else Settings {})
  folder.save("settings", settings.encode(changed))
  changed
}

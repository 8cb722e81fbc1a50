// A stand-in for the old firmware, for trying a downgrade. Like the real one, it knows only the
// companion, takes no lock and writes in place.
import file_changes
import io
import ./bank { Name }
import ./commands { NoPreset }
import ./notation
import ./patch { Patch }

pub fn load(folder: Path, name: Name) -> Text {
  notation.write_patch(read_after_restart(folder, name) else fail NoPreset { name })
}

// This starts from a blank patch if there's none to load.
pub fn change(folder: Path, name: Name, lines: [Text]) {
  var edited = read_after_restart(folder, name) else Patch {}
  for line in lines { notation.edit_patch(edit edited, line) }

  file = file_changes.create(bank.companion_path(folder, name))
  file.add(edited.encode())
  file.sync()
}

// A real downgrade takes a restart, after which nothing is still on its way to the disk.
fn read_after_restart(folder: Path, name: Name) -> Patch? {
  io.sync(folder)
  bank.read_companion(folder, name).loaded()
}

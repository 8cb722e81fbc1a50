// A stand-in for the old firmware, for trying a downgrade. Like the real one, it knows only the
// companion, takes no lock and writes in place.
import file_changes
import ./bank { Name }
import ./commands { NoPreset }
import ./notation
import ./patch { Patch }

pub fn load(folder: Path, name: Name) -> Text {
  notation.write_patch(bank.read_companion(folder, name) else fail NoPreset { name })
}

// This starts from a blank patch if there's none to load.
pub fn change(folder: Path, name: Name, lines: [Text]) {
  var edited = bank.read_companion(folder, name) else Patch {}
  for line in lines { notation.edit_patch(edit edited, line) }

  file = file_changes.create(bank.companion_path(folder, name))
  file.add(edited.encode())
  file.sync()
}

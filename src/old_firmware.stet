// A stand-in for the old firmware, for trying a downgrade. Like the real one, it knows only the
// companion, takes no lock, goes by paths and writes in place.
import file_changes
import io
import ./bank { Name }
import ./commands { NoPreset }
import ./notation
import ./patch { Patch }

pub fn load(folder: Path, name: Name) -> Text {
  notation.write_patch(read_after_restart(folder, name) else fail NoPreset { name })
}

// This starts from a blank patch if there's none to load.
pub fn change(folder: Path, name: Name, lines: [Text]) {
  var edited = read_after_restart(folder, name) else Patch {}
  for line in lines { notation.edit_patch(edit edited, line) }
  write(folder, name, edited)
}

pub fn duplicate(folder: Path, from: Name, to: Name) {
  write(folder, to, read_after_restart(folder, from) else fail NoPreset { name: from })
}

pub fn rename(folder: Path, from: Name, to: Name) {
  if read_after_restart(folder, from) is none { fail NoPreset { name: from } }
  io.rename(companion_path(folder, from), companion_path(folder, to))
}

fn write(folder: Path, name: Name, companion: Patch) {
  file = file_changes.create(companion_path(folder, name))
  file.add(companion.encode())
  file.sync()
}

// A real downgrade takes a restart, after which nothing is still on its way to the disk.
fn read_after_restart(folder: Path, name: Name) -> Patch? {
  io.sync(folder)
  file = io.read(companion_path(folder, name), patch.file_size) catch e {
    if e.reason is :missing | :too_large { return none }
    fail e
  }

  patch.decode(file)
}

// The real old firmware can't follow a change to bank.stet, so this spells out the ending itself.
fn companion_path(folder: Path, name: Name) -> Path { "{folder}/{name}.pat" }

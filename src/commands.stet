// What the new firmware does with one preset.
import io
import printf
import ./bank { Bank, Name }
import ./hold_ups { held_up }
import ./intake { Intake }
import ./lookup { look_up }
import ./notation
import ./preset { Preset, max_earlier }
import ./recovery { Files }
import ./sound { Sound }

pub data NoPreset { name: Name }
pub data TooFewEarlier { name: Name, count: Size }

// Picks one of a preset's earlier sounds, of which 1 is the newest.
pub type Age = Int where 1 <= it <= max_earlier

// The sound may be slow to come, so the bank is opened first. It's locked only afterward, since
// another command may be printing that sound.
pub fn save(folder: Path, name: Name) {
  opened = open_if_there(folder)
  sound = notation.read_sound(io.read_stdin().utf8_lossy())
  presets = open_to_change(opened else io.Folder.open_or_create(folder), name)
  files = presets.read(name)
  replaced = files.recover()?.preset else Preset { sound }
  presets.save(name, files, Preset { ..replaced, sound })
}

// This writes nothing, so it works on a disk that's full. It returns its output, so that the bank
// isn't locked while that waits for a reader.
pub fn load(folder: Path, name: Name) -> Text {
  claim never uses files except [files.read, io.Folder.lock, io.Folder.sync]

  found = look_up(bank.lock_to_read(io.Folder.open_to_read(folder)), name)
    else fail NoPreset { name }
  notation.write_sound(found.sound) + notation.write_ambiguities(found.ambiguities, "# ")
}

// Like `load`, this writes nothing, and counts an edit that's still waiting to be folded in.
pub fn earlier(folder: Path, name: Name, age: Age) -> Text {
  claim never uses files except [files.read, io.Folder.lock, io.Folder.sync]

  // If the preset has that many earlier sounds, this gives just the one that was asked for.
  claim every look_up(_, _) returned now { succeeds == (age <= (now?.earlier.size else 0)) }

  claim if succeeds {
    any look_up(_, read_name) returned loaded {
      read_name == name
        and loaded is some(now)
        and result == notation.write_sound(now.earlier[age - 1])
    }
  }

  found = look_up(bank.lock_to_read(io.Folder.open_to_read(folder)), name)
    else fail NoPreset { name }
  sounds = found.earlier
  notation.write_sound(sounds.get(age - 1) else fail TooFewEarlier { name, count: sounds.size })
}

pub fn change(folder: Path, name: Name, lines: [Text]) {
  update(open_to_change(io.Folder.open_to_edit(folder), name), name, (edit changed) => {
    for line in lines { notation.edit_sound(edit changed.sound, line) }
  })
}

pub fn dismiss(folder: Path, name: Name) {
  clear_list(open_to_change(io.Folder.open_to_edit(folder), name), name)
}

// Prints the list first, since an edit may have added to it after it was last shown.
fn clear_list(presets: Bank, name: Name) {
  claim before Bank.save(_, dismissed_name, files, saved) {
    dismissed_name == name and saved.sound == files.recover()?.preset.sound
  }

  // A route leaves the list only once both of its versions have been printed.
  claim before Bank.save(_, _, files, _) {
    listed = files.recover()?.preset.ambiguities else []
    any io.write_stdout(printed) returned _ {
      printed == notation.write_ambiguities(listed, "dismissing: ").bytes
    }
  }

  update(presets, name, (edit changed) => {
    io.write_stdout(notation.write_ambiguities(changed.ambiguities, "dismissing: "))
    changed.ambiguities.clear()
  })
}

// Returns its report, so that the bank isn't locked while that waits for a reader.
pub fn inherit(folder: Path, name: Name, source: Name) -> Text {
  // The source's sound is the one that `load` would print.
  claim before save_heir(_, heir_name, sound) {
    heir_name == name and any look_up(_, parent_name) returned parent {
      parent_name == source and parent?.sound == sound
    }
  }

  presets = open_to_change(io.Folder.open_to_edit(folder), name)
  parent = look_up(presets, source) else fail NoPreset { name: source }
  heir = save_heir(presets, name, parent.sound)
  printf.replace_control_chars("{name}: inherited from {source}")
    + "\n"
    + notation.write_changes(parent.sound, heir.sound)
    + notation.write_ambiguities(heir.ambiguities, "  ")
}

fn save_heir(presets: Bank, name: Name, source: Sound) -> Preset {
  // Any edits that were waiting are folded in first.
  claim before Bank.save(_, saved_name, files, saved) {
    saved_name == name and files.recover() is some(had) and saved == had.preset.inherited(source)
  }

  claim if succeeds { Bank.save(saved: result) returned _ }

  files = presets.read(name)
  found = files.recover() else fail NoPreset { name }
  heir = found.preset.inherited(source)
  presets.save(name, files, heir)
  heir
}

// Returns its report, so that the bank isn't locked while that waits for a reader.
pub fn delete(folder: Path, name: Name) -> Text {
  presets = open_to_delete(open_if_there(folder) else fail NoPreset { name }, name)
  save_waiting_edits(presets, name)
  files = presets.read(name)
  if files.recover() is none { fail NoPreset { name } }
  presets.delete(name, files)
  printf.replace_control_chars("{name}: deleted") + "\n"
}

// Opens a bank to delete one preset, and takes in every new name. A copy that failed can itself be
// deleted, which may be how the musician makes room.
fn open_to_delete(take folder: io.Folder, name: Name) -> Bank {
  claim if succeeds { has_no_waiting_copy(name) }

  presets = bank.lock_to_edit(folder)
  taken = intake.run(presets)
  check_not_just_renamed(taken, name)
  hold_ups.check_command_may_change(taken, name, presets.read(name))
  presets
}

// A rename is only a guess, so `delete` warns of one and deletes nothing. One that failed may have
// taken effect, so the former name is given either way.
fn check_not_just_renamed(taken: Intake, name: Name) {
  some(:renamed(former)) = taken.origins.get(name) else return
  if taken.failures.get(name) is some(reason) { fail held_up(name, :rename_from(former), reason) }
  fail bank.Trouble.just_renamed(name, former)
}

// A delete that stops may have removed only the companion, which is all that holds these edits.
fn save_waiting_edits(presets: Bank, name: Name) {
  claim before Bank.save(_, saved_name, files, saved) {
    saved_name == name and saved == files.recover()?.preset
  }

  files = presets.read(name)
  folded = files.unsaved_fold() else return

  // A preset that can't be saved can still be deleted, which may be how the musician makes room.
  presets.save(name, files, folded) catch io.Error { reason: :full | :too_large | :denied, .. } {}
}

fn open_if_there(folder: Path) -> io.Folder? {
  io.Folder.open_to_edit(folder) catch io.Error { reason: :missing, .. } { none }
}

fn update<E>(presets: Bank, name: Name, apply: fn(edit Preset) fails E) {
  files = presets.read(name)
  var found = files.recover() else fail NoPreset { name }
  apply(edit found.preset)
  presets.save(name, files, found.preset)
}

// Opens a bank to change one preset, and takes in every new name.
fn open_to_change(take folder: io.Folder, name: Name) -> Bank {
  claim if succeeds { has_no_waiting_copy(name) }

  presets = bank.lock_to_edit(folder)
  taken = intake.run(presets)
  files = presets.read(name)
  if files == Files {} { return presets }

  // The change would be made to a coarse import.
  if taken.failures.get(name) is some(reason) { fail held_up(name, :new_name(name), reason) }

  hold_ups.check_command_may_change(taken, name, files)
  presets
}

spec fn has_no_waiting_copy(name: Name) -> Bool {
  last intake.run(_) returned taken
    and last Bank.read(_, name) returned files
    and taken.spares(name, files)
}
